import ./game { Diary }
import ./model
import ./entry { Saved }
import ./samples { diary_of, kinds_of_world }
import ./screens {
  Display, display_after, first_world, game_after, map_shows, question, says, screen_after,
  single_spaced,
}

// The keys that finish the first world, given those for up, down, left and right.
fn winning_keys(keys: [Str]) -> Text {
  Game.new(1, 1).stage.offer.tour.map(move => keys[Int(move)]).join("")
}

const letters = ["w", "s", "a", "d"]

test "the arrows and both sets of letters can finish a world" {
  keys = winning_keys(each(letters, ["k", "j", "h", "l"], ["\x1b[A", "\x1b[B", "\x1b[D", "\x1b[C"]))
  expect says(screen_after(keys), "The clock begins to tick. That took 8 steps")
}

test "Enter goes on only from a finished world, and n and p at any time" {
  expect screen_after("\r").contains("World 1: The Die")
  expect screen_after("{winning_keys(letters)}\r").contains("World 2")
  expect screen_after("nnnp").contains("World 3")
}

test "r starts the same world again" {
  expect screen_after("{winning_keys(letters)}r") == screen_after("")
}

test "the pendulum swings by itself" {
  var display = first_world()
  expect display.text().contains("●@─")
  display.session.advance(beat)
  expect display.text().contains("─@●")
}

test "a loop around a corner brings her back across her own sand" {
  expect screen_after("d").contains(" -  ●@─")
  turned = screen_after("dddsa")
  expect turned.contains("your sand lay the other way")
  expect turned.contains("¦")
}

test "u and Backspace retrace" {
  expect screen_after("dduu") == screen_after("dd\x7f\x7f")
    and screen_after("dduuu").contains("Steps 4")
}

test "Backspace retraces on a terminal that sends it as Ctrl-H" {
  expect screen_after("dd\x08\x08") == screen_after("dduu")
}

test "each named key does its job, whichever way the terminal sends it" {
  (before, forms, same_as) = each(
    ("", ["\x1b[A", "\x1bOA"], "w"),
    ("", ["\x1b[B", "\x1bOB"], "s"),
    ("", ["\x1b[C", "\x1bOC"], "d"),
    ("", ["\x1b[D", "\x1bOD"], "a"),
    ("d", ["\x7f", "\x08"], "u"),
  )
  expect screen_after("{before}{same_as}") != screen_after(before)
  for form in forms {
    expect screen_after("{before}{form}") == screen_after("{before}{same_as}")
  }
}

test "the spyglass sees her turned after going around a corner, until it's put away" {
  expect screen_after(" dddsa").contains("@↕") and screen_after(" dddsa").contains("[ ]")
  expect screen_after(" dddsa ") == screen_after("")
}

test "g shows the guide and hides it again, and leaves just its mark in the title bar" {
  expect screen_after("g").contains("(8 steps to go)")
  expect screen_after("gg").replace("Guided", "      ") == screen_after("")
}

test "a walk is guided from when the guide is shown until the world is started again" {
  expect says(screen_after("wggnp"), "World 1: The Die Guided Gates 0/1 Steps 1")
  expect says(screen_after("wggawwddds"), "Guided Gates 1/1 Steps 8")
  for keys in ["wggn", "wggrr", "ggr", "wggawwdddsr"] {
    expect not says(screen_after(keys), "Guided")
  }
}

test "the spyglass is free, and so is the guide after the finish" {
  expect not says(screen_after(" dd wawwdddsg"), "Guided")
}

test "the screen can be drawn at any size, and has a side panel when there's room" {
  size = (each(0, 1, 20, 72, 300), each(0, 1, 5, 12, 13, 100))
  var display = Display(Journey(Game.new(1, 8)), size)
  screen = display.text()
  expect screen.contains("narrow passages") == (size.0 >= 72 and size.1 >= 12)
}

test "u walks back through the gates and passages of a largest world, all the way home" {
  var game = Game.new(1, 18)
  (tour, home) = (copy game.stage.offer.tour, game.state.pose)
  var way_home = List<model.Walker>()
  for move in tour[..tour.size - 1] {
    way_home.push(model.walker(game.state))
    game.steer(move)
    way_home = model.without_loop(way_home, model.walker(game.state))
  }

  barriers = game.path.filter_map(stride => game.world().barrier(stride.from, stride.move))
  expect barriers.has(:narrow) and barriers.has(:gate(2))

  var display = Display(Journey(game))
  steps = tour.size - 1 + way_home.size
  expect display.press("u".repeat(tour.size)).contains("Gates 4/4  Steps {steps} ")
  expect display.journey.game.state.pose == home
}

test "it says that there's no shorter way only if she took a shortest one" {
  (detour, verdict) =
    each(("", "and there's no shorter way"), ("du", "and the shortest way takes 8"))
  expect says(screen_after("{detour}{winning_keys(letters)}"), verdict)
}

test "once she has turned, the first world's advice doesn't just send her around again" {
  screen = screen_after("dddsaa")
  expect map_shows(screen, "┅1┅")
  expect screen.lines()[21..23].any(line => line.contains("┅1┅"))
}

// Random steps seldom turn the swing, so she follows the tour for a while first.
test "a message that shows some pegs shows them as the map does" (
  seed: u32,
  head_start: u8,
  moves: List<Move>,
) {
  set_time_limit(120s)
  for number in kinds_of_world {
    var game = Game.new(seed, number)
    tour = copy game.stage.offer.tour
    for move in tour.first_items(head_start % tour.size) + moves { game.steer(move) }
    var display = Display(Journey(game))
    (screen, said) = (display.text(), message(display.journey))
    for row in 1..=game.world().pegs.size {
      looks = ["┅{row}┅", "┇{row}┇"]
      if not looks.any(look => said.contains(look)) { continue }
      for look in looks {
        if map_shows(screen, look) { expect said.contains(look) }
      }
    }
  }
}

test "she comes back to a world as she left it, and can finish it" {
  left = screen_after("dddsaass")
  expect says(left, "Gates 1/1 Steps 8") and says(left, "Clack, clack, clack!")
  expect says(screen_after("dddsaassn"), "World 2: The Knot Garden Gates 0/1 Steps 0")
  expect screen_after("dddsaassnp") == left
  expect says(screen_after("dddsaassnpds"), "That took 10 steps")
}

test "she can retrace all the way home after a walk in another world, which is kept too" {
  back = screen_after("dddsaandddp")
  expect says(back, "World 1: The Die Gates 0/1 Steps 6")
  expect map_shows(back, "┅1┅")

  home = screen_after("dddsaandddpuuuuuu")
  expect says(home, "Steps 12") and home == screen_after("dddsaauuuuuu")
  expect map_shows(home, "┇1┇")
  expect says(screen_after("dddsaandddpuuuuuun"), "World 2: The Knot Garden Gates 0/1 Steps 3")
}

test "a finished world stays finished until it's started again" {
  back = screen_after("wawwddds\rp")
  expect says(back, "World 1") and says(back, "That took 8 steps, and there's no shorter way")
  expect says(screen_after("wawwddds\rpr"), "Gates 0/1 Steps 0")
  expect screen_after("wawwddds\rpr") == screen_after("")
}

test "Enter leads back to the next world's walk" {
  expect screen_after("ndddpwawwddds\r") == screen_after("nddd")
}

test "she arrives with the spyglass put away and the guide hidden" {
  expect screen_after("dddg dnp") == screen_after("dddgg")
  expect screen_after("ndddpg dn") == screen_after("nddd")
}

test "a world keeps its message even if she hasn't taken a step there" {
  expect says(screen_after("anp"), "Steps 0") and says(screen_after("anp"), "Gate 1 is shut")
}

test "the finish says what it earned and what the record is, which a restart keeps" {
  expect says(screen_after("dddsaassds"), "You earn ★★☆. Record: ★★☆ in 10.")
  expect says(screen_after("dddsaassdsrggwawwddds"), "That took 8 steps")
  expect says(screen_after("dddsaassdsrggwawwddds"), "You earn ★☆☆. Record: ★★☆ in 10.")
  expect says(screen_after("dddsaassdsrggwawwdddsrwawwddds"), "You earn ★★★. Record: ★★★ in 8.")
  expect says(screen_after(" dd wawwdddsg"), "You earn ★★★. Record: ★★★ in 8.")
}

test "the message fits 80 by 24 even after a very long walk" {
  var game = Game.new(1, 18)
  tour = copy game.stage.offer.tour
  for _ in 0..50_000 {
    game.steer(tour[0])
    game.retrace()
  }

  for move in tour { game.steer(move) }
  var display = Display(Journey(game), (80, 24))
  expect says(display.text(), "in {100_000 + tour.size}. Press Enter to go on.")
}

// The steps, and where she is, as the keys that lead straight there from home.
fn expect_at(keys: Str, steps: Size, straight: Str) {
  expect says(screen_after(keys), "Steps {steps} ")
  expect game_after(keys).state.pose == game_after(straight).state.pose
}

test "u skips a loop, whose steps and sand stay, and which has no message" {
  expect_at("ddwas", 5, "d")
  expect game_after("ddwas").event is :walked
  expect_at("ddwasu", 6, "")
  for keys in ["d", "dd", "ddw", "ddwa"] {
    expect game_after("ddwasu").sand.has(game_after(keys).state.pose.tile)
  }

  expect screen_after("ddwasuu") == screen_after("ddwasu")
}

test "a step back by hand is a loop" { expect_at("dda\x7f", 4, "") }

test "a loop that ends at home leaves nothing to retrace, but r still asks" {
  expect_at("dwas", 4, "")
  expect screen_after("dwasu") == screen_after("dwas")
  expect says(screen_after("dwasur"), question)
  expect_at("dwasurdu", 6, "")
}

test "u skips a loop over an edge" {
  expect_at("dddwas", 6, "dd")
  expect_at("dddwasu", 7, "d")
  expect_at("dddwasuu", 8, "")
}

test "a tile of a dropped loop closes no loop" {
  expect_at("ddwasw", 6, "dw")
  expect_at("ddwaswu", 7, "d")
  expect_at("ddwaswuu", 8, "")
}

test "a gate stays open when the step that opened it is dropped" {
  expect says(screen_after("ssaaww"), "Clack, clack, clack!")
  expect_at("ssaawwsuuuuu", 12, "")
  expect says(screen_after("ssaawwsuuuuu"), "Gates 1/1")
  expect screen_after("ssaawwsuuuuuu") == screen_after("ssaawwsuuuuu")
}

test "the spyglass and a refused step drop nothing" {
  expect_at("dd aa uu", 4, "")
  expect says(screen_after("wasu"), "Steps 3 ")
  expect_at("wasuu", 4, "")
}

test "u goes back around a loop that turned the swing, and so restores it" {
  expect game_after("dddsa").state.pose.tile == game_after("dd").state.pose.tile
  expect_at("dddsauuu", 8, "dd")
  expect_at("dddsauuuuu", 10, "")
}

test "a second loop around a corner restores the swing, so u skips both" {
  expect_at("dddsadwauu", 10, "")

  // Going the same way around twice turns the map upside down, and u still heads for home.
  (she, home) = (game_after("dddsawdsuu"), game_after("").state.pose)
  expect she.steps == 10 and she.state.pose.tile == home.tile
  expect she.state.pose.right == home.right.opposite()
}

test "r asks before it drops a walk, and changes nothing else" {
  (before, asked) = (screen_after("dddsaass"), screen_after("dddsaassr"))
  expect says(asked, question) and says(asked, "Gates 1/1 Steps 8")
  expect asked.lines()[..21] == before.lines()[..21]
  expect screen_after("dddsaassrr") == screen_after("")
  expect screen_after("dddsaassrrnp") == screen_after("")
}

test "a later r asks anew" {
  expect screen_after("ddrd") == screen_after("ddd") and says(screen_after("ddrd"), "Steps 3")
  expect says(screen_after("ddrdr"), question) and says(screen_after("ddrdr"), "Steps 3")
  expect screen_after("ddrdrx") == screen_after("ddd")
  expect screen_after("ddrdrxr") == screen_after("ddrdr")
}

test "the question comes before the spyglass's message, and doesn't wait for her to come back" {
  asked = screen_after("dddg r")
  expect says(asked, question) and says(asked, "Guide:") and not says(asked, "Spyglass")
  expect screen_after("dddg rnp") == screen_after("dddgg")
  expect says(screen_after("dddg rnpr"), question) and says(screen_after("dddg rnpr"), "Steps 3")
}

test "starting a world again leaves the other worlds' walks" {
  expect says(screen_after("dddndddwrr"), "World 2: The Knot Garden Gates 0/1 Steps 0")
  expect says(screen_after("dddndddwrrp"), "World 1: The Die Gates 0/1 Steps 3")
}

test "r asks even at home, and waiting or resizing doesn't withdraw the question" {
  var display = first_world()
  asked = display.press("dur")
  expect says(asked, question) and says(asked, "Steps 2")

  display.session.advance(2s)
  expect says(display.text(), question)
  display.session.resize((100, 30))
  expect says(display.text(), question)
  expect says(display.press("r"), "Steps 0")
}

test "r acts at once if she has taken no steps" { expect screen_after("ag dr") == screen_after("") }

test "any other key withdraws the question, and then does its usual job" {
  walk = each("ddd", "dddg ", "nddd", "daa")
  key = each(
    "w",
    "a",
    "\x1b[A",
    "u",
    "\x7f",
    "\x08",
    " ",
    "g",
    "n",
    "p",
    "b",
    "\r",
    "\x1b",
    "x",
    "R",
    "é",
    "\t",
    "\x1b[Z",
    "\x1bOP",
    "\x1b[5~",
    "\x1b[1;5A",
    "\x1br",
    "\x12",
    "\x0c",
    "\x1a",
    "\x1b[200~r\x1b[201~",
  )
  expect says(screen_after("{walk}r"), question)
  expect screen_after("{walk}r{key}") == screen_after("{walk}{key}")
}

test "q quits at once while the question shows" { expect display_after("drq").session.has_quit() }

// The rows of the page, with single spaces between their words.
fn rows(screen: Str) -> List<Text> {
  screen.lines()[5..23].filter(line => not line.is_blank()).map(single_spaced)
}

fn chosen_row(screen: Str) -> Text {
  [row] = rows(screen).filter(each => each.starts_with(">")) else panic("one row is chosen")
  row
}

test "the line of keys has b, and fits 80 columns" {
  expect says(screen_after("", (80, 24)), "n/p world b logbook q quit")
}

test "the page has each world's walk and record, the total of stars and its own keys" {
  screen = screen_after("wawwddds\rdddb", (80, 24))
  expect rows(screen) == [
    "1 The Die finished ★★★ in 8 (shortest 8)",
    "> 2 The Knot Garden 0 of 1 gates, 3 steps",
    "3 The Domino not begun",
    "4 The Needle's Eye not begun",
    "5 The Elbow not begun",
    "6 The Tripod not begun",
    "7 The Stairs not begun",
    "8 The Great Wheel not begun",
  ]
  expect says(screen, "3 stars in all") and says(screen, "Enter go there b/Esc close q quit")
  expect not screen.contains("@") and not says(screen, "retrace")
  expect chosen_row(screen_after("dddsaassdsrb", (80, 24)))
    == "> 1 The Die not begun ★★☆ in 10 (shortest 8)"
}

test "Enter goes to the chosen world as n would, and b or Esc just closes the page" {
  expect screen_after("wawwddds\rdddbrrs\r") == screen_after("nn")
  expect screen_after("dddg b\r") == screen_after("dddgg")
  expect screen_after("dddg bs{each("b", "\x1b")}") == screen_after("dddg ")
}

test "Esc leaves her where she is, whichever world is chosen" {
  var display = first_world((80, 24))
  expect says(display.press("wawwddds\rdddbrrs\rbw\x1b"), "World 3: The Domino Gates 0/2 Steps 0")
  expect says(display.press("p"), "World 2: The Knot Garden Gates 0/1 Steps 3")
}

test "the keys that walk up and down move the choice, and stop at the ends" {
  (up, down) = each(("w", "s"), ("k", "j"), ("\x1b[A", "\x1b[B"))
  expect chosen_row(screen_after("b{up}{up}{down}")).starts_with("> 2 ")
  expect chosen_row(screen_after("b{down.repeat(12)}{up}")).starts_with("> 7 ")
}

test "other keys do nothing on the page" {
  key = each(
    "a",
    "d",
    "u",
    "\x7f",
    "\x08",
    " ",
    "g",
    "n",
    "p",
    "rr",
    "\x1b[F",
    "\x1bs",
    "\x1b[1;5B",
  )
  expect screen_after("ndddb{key}") == screen_after("ndddb")
  expect screen_after("ndddb{key}b") == screen_after("nddd")
}

test "q quits from the page" { expect display_after("bq").session.has_quit() }

test "a later world is listed if she's in it, or it has a step or a record" {
  var journey = Journey(Game.new(1, 12))
  journey.obey(:toggle_guide)
  for move in copy journey.game.stage.offer.tour { journey.obey(:steer(move)) }
  for command in [Command.restart, :travel(-1), :toggle_guide, :travel(-1)] {
    journey.obey(command)
  }

  journey.obey(:steer(journey.game.stage.offer.tour[0]))
  journey.obey(:travel(Int.max_value() - 10))
  var display = Display(journey, (80, 24))
  screen = display.press("b")
  [walked, started_again, present] = rows(screen)[8..] else panic("it lists {rows(screen)}")
  expect walked == "10 Uncharted 0 of 3 gates, 1 step" and says(screen, "1 star in all")
  expect started_again.starts_with("12 Uncharted not begun ★☆☆ in ")
  expect present == "> {Int.max_value()} Uncharted not begun"
}

// She's in world 9. Of the later ones, 10 has no step, 11 is impossible and 12 has a step.
fn unread_voyage() -> Journey {
  step = Diary { steps: [:walk(Game.new(1, 12).stage.offer.tour[0])] }
  walks = [(1, diary_of("ULUURRRD")), (10, Diary {}), (11, Diary { steps: [:retrace] }), (12, step)]
  Journey.resume(1, 9, Map.of(walks, ((number, walk)) => {
    (WorldNumber(number), Frozen.of(Saved { walk, record: none }))
  }))
}

test "the page appears once every walk has been played back, and keeps what she chose meanwhile" {
  (keys, chosen) = each(("b", "> 9 "), ("bs", "> 11 Uncharted not begun"), ("bss", "> 12 "))
  var display = Display(unread_voyage(), (80, 24))
  waiting = display.press(keys)
  expect says(waiting, "Reading the logbook") and not says(waiting, "in all")

  while display.journey.has_unread() {
    display.session.advance(read_interval)
    _ = display.text()
  }

  screen = display.text()
  expect says(screen, "3 stars in all") and chosen_row(screen).starts_with(chosen)
}

test "keys don't wait for the page" {
  (keys, title) = each(("bb", "World 9:"), ("bss\r", "World 12:"))
  var display = Display(unread_voyage(), (80, 24))
  screen = display.press(keys)
  expect says(screen, title) and not says(screen, "Reading") and display.journey.has_unread()
}

test "the page scrolls to keep the choice in sight" {
  var journey = Journey(Game.new(1, 30))
  for _ in 1..30 {
    journey.obey(:steer(journey.game.stage.offer.tour[0]))
    journey.obey(:travel(-1))
  }

  var display = Display(journey, (80, 24))
  for number in 1..=32 {
    screen = display.press(if number == 1 { "b" } else { "s" })
    expect rows(screen).size == 18 and chosen_row(screen).starts_with("> {min(number, 30)} ")
  }
}

test "the page can be drawn at any size, and shows the choice when there's room for a row" {
  size = (each(0, 1, 80), each(0, 1, 6, 7))
  var display = Display(Journey(Game.new(1, 8)), size)
  expect says(display.press("b"), "> 8 The Great Wheel") == (size == (80, 7))
}

type Typed =
  | up
  | down
  | left
  | right
  | retrace
  | spyglass
  | guide
  | next
  | previous
  | enter
  | restart
  | stray

table bytes_for(typed: Typed) -> Str {
  :up       => "w"
  :down     => "s"
  :left     => "a"
  :right    => "d"
  :retrace  => "u"
  :spyglass => " "
  :guide    => "g"
  :next     => "n"
  :previous => "p"
  :enter    => "\r"
  :restart  => "r"
  :stray    => "x"
}

// The plain version has a separate game for each world, and remembers the key before. Random steps
// seldom finish a world, so she follows the first one's tour for a while first.
test "any keys leave each world as if she had played it alone" (head_start: u8, keys: List<Typed>) {
  set_time_limit(120s)
  var games: List<Game> = [Game.new(1, 1)], at = 0, asked = false
  for move in copy games[0].stage.offer.tour.first_items(head_start % 10) { games[0].steer(move) }
  var display = Display(Journey(games[0]))
  for key in keys {
    edit game = games[at]
    asked = key is :restart and not asked and game.steps >= 1 and not game.is_finished()
    goes_on = key is :next or (key is :enter and game.is_finished())
    goes_back = key is :previous and at > 0
    if Move.from_name(key.name) is some(move) { game.steer(move) }
    if key is :retrace { game.retrace() }
    if key is :restart and not asked { game = Game.new(1, at + 1) }
    leaves = goes_on or goes_back
    if key is :spyglass or (leaves and game.spyglass is not none) { game.toggle_spyglass() }
    if key is :guide or (leaves and game.guide is not none) { game.toggle_guide() }
    at += Int(goes_on) - Int(goes_back)
    if at == games.size { games.push(Game.new(1, at + 1)) }

    expect says(display.press(bytes_for(key)), question) == asked
    expect display.journey.game == games[at]
  }
}
