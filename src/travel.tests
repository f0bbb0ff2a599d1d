// Going from world to world, and what each one keeps meanwhile.
import ./game { Game }
import ./planet { Move }
import ./samples { shortest_keys, sitting_with }
import ./screens { Display, map_shows, question, says, screen_after }

test "Enter goes on only from a finished world, and n and p at any time" {
  expect screen_after("\r").contains("World 1: The Die")
  expect screen_after("{shortest_keys}\r").contains("World 2")
  expect screen_after("nnnp").contains("World 3")
}

test "she comes back to a world as she left it, and can finish it" {
  left = screen_after("dddsaass")
  expect says(left, "Gates 1/1 Steps 8") and says(left, "Clack, clack, clack!")
  expect says(screen_after("dddsaassn"), "World 2: The Knot Garden Gates 0/1 Steps 0")
  expect screen_after("dddsaassnp") == left
  expect says(screen_after("dddsaassnpds"), "That took 10 steps")
}

test "she can retrace all the way home after a walk in another world, which is kept too" {
  back = screen_after("dddsaandddp")
  expect says(back, "World 1: The Die Gates 0/1 Steps 6")
  expect map_shows(back, "┅1┅")

  home = screen_after("dddsaandddpuuuuuu")
  expect says(home, "Steps 12") and home == screen_after("dddsaauuuuuu")
  expect map_shows(home, "┇1┇")
  expect says(screen_after("dddsaandddpuuuuuun"), "World 2: The Knot Garden Gates 0/1 Steps 3")
}

test "a finished world stays finished until it's started again" {
  back = screen_after("{shortest_keys}\rp")
  expect says(back, "World 1") and says(back, "That took 8 steps, and there's no shorter way")
  expect says(screen_after("{shortest_keys}\rpr"), "Gates 0/1 Steps 0")
  expect screen_after("{shortest_keys}\rpr") == screen_after("")
}

test "Enter leads back to the next world's walk" {
  expect screen_after("ndddp{shortest_keys}\r") == screen_after("nddd")
}

test "she arrives with the spyglass put away and the guide hidden" {
  expect screen_after("dddg dnp") == screen_after("dddgg")
  expect screen_after("ndddpg dn") == screen_after("nddd")
}

test "a world keeps its message even if she hasn't taken a step there" {
  expect says(screen_after("anp"), "Steps 0") and says(screen_after("anp"), "Gate 1 is shut")
}

type Typed =
  | up
  | down
  | left
  | right
  | retrace
  | spyglass
  | guide
  | next
  | previous
  | enter
  | restart
  | stray

table bytes_for(typed: Typed) -> Str {
  :up       => "w"
  :down     => "s"
  :left     => "a"
  :right    => "d"
  :retrace  => "u"
  :spyglass => " "
  :guide    => "g"
  :next     => "n"
  :previous => "p"
  :enter    => "\r"
  :restart  => "r"
  :stray    => "x"
}

// The plain version has a separate game for each world, and remembers the key before. Random steps
// seldom finish a world, so she follows the first one's tour for a while first.
test "any keys leave each world as if she had played it alone" (head_start: u8, keys: List<Typed>) {
  set_time_limit(120s)
  var games: List<Game> = [Game.new(1, 1)], at = 0, asked = false
  for move in copy games[0].stage.offer.tour.first_items(head_start % 10) { games[0].steer(move) }
  var display = Display(sitting_with(games[0]))
  for key in keys {
    edit game = games[at]
    asked = key is :restart and not asked and game.steps >= 1 and not game.is_finished()
    goes_on = key is :next or (key is :enter and game.is_finished())
    goes_back = key is :previous and at > 0
    if Move.from_name(key.name) is some(move) { game.steer(move) }
    if key is :retrace { game.retrace() }
    if key is :restart and not asked { game = Game.new(1, at + 1) }
    leaves = goes_on or goes_back
    if key is :spyglass or (leaves and game.spyglass is not none) { game.toggle_spyglass() }
    if key is :guide or (leaves and game.guide is not none) { game.toggle_guide() }
    at += Int(goes_on) - Int(goes_back)
    if at == games.size { games.push(Game.new(1, at + 1)) }

    expect says(display.press(bytes_for(key)), question) == asked
    expect display.sitting.game() == games[at]
  }
}
