// The game's colors. Everything that matters to the rules also has a shape of its own.
import extra/tui { Color }
import ./space { Direction }

pub const sky = Color.numbered(233)
pub const star = Color.numbered(240)
pub const stone = Color.numbered(253)
pub const brass = Color.numbered(220)
pub const apprentice = Color.numbered(231)
pub const sand = Color.numbered(187)
pub const spyglass = Color.numbered(241)
pub const passable = Color.numbered(121)
pub const impassable = Color.numbered(217)

// Faces that look the same way have the same color.
pub table ground(out: Direction) -> Color {
  :plus_x  => :numbered(24)
  :minus_x => :numbered(94)
  :plus_y  => :numbered(60)
  :minus_y => :numbered(52)
  :plus_z  => :numbered(22)
  :minus_z => :numbered(58)
}

// A lighter shade of the same color.
pub table sunlit(out: Direction) -> Color {
  :plus_x  => :numbered(31)
  :minus_x => :numbered(130)
  :plus_y  => :numbered(103)
  :minus_y => :numbered(88)
  :plus_z  => :numbered(28)
  :minus_z => :numbered(100)
}

const gate_colors: [Color; 4] = [:numbered(51), :numbered(219), :numbered(191), :numbered(215)]

// A gate and its pegs match.
pub fn gate(number: Size) -> Color { gate_colors[number % gate_colors.size] }
