// The logbook's page: what it lists, and its keys.
import ./entry { Saved }
import ./game { Diary }
import ./sitting { Command }
import ./samples { diary_of, shortest_keys, shortest_moves, sitting_in }
import ./screens { Display, display_after, first_world, says, screen_after, single_spaced }
import ./reader

// The rows of the page, with single spaces between their words.
fn rows(screen: Str) -> List<Text> {
  screen.lines()[5..23].filter(line => not line.is_blank()).map(single_spaced)
}

fn chosen_row(screen: Str) -> Text {
  [row] = rows(screen).filter(each => each.starts_with(">")) else panic("one row is chosen")
  row
}

test "the page has each world's walk and record, the total of stars and its own keys" {
  screen = screen_after("{shortest_keys}\rdddb", (80, 24))
  expect rows(screen) == [
    "1 The Die finished ★★★ in 8 (shortest 8)",
    "> 2 The Knot Garden 0 of 1 gates, 3 steps",
    "3 The Domino not begun",
    "4 The Needle's Eye not begun",
    "5 The Elbow not begun",
    "6 The Tripod not begun",
    "7 The Stairs not begun",
    "8 The Great Wheel not begun",
  ]
  expect says(screen, "3 stars in all") and says(screen, "Enter go there b/Esc close q quit")
  expect not screen.contains("@") and not says(screen, "retrace")
  expect chosen_row(screen_after("dddsaassdsrb", (80, 24)))
    == "> 1 The Die not begun ★★☆ in 10 (shortest 8)"
}

test "a later world is listed if she's in it, or it has a step or a record" {
  var sitting = sitting_in(1, 12)
  sitting.obey(:play(:toggle_guide))
  for move in copy sitting.game().stage.offer.tour { sitting.obey(:play(:steer(move))) }
  for command in [Command.play(:restart), :travel(-1), :play(:toggle_guide), :travel(-1)] {
    sitting.obey(command)
  }

  sitting.obey(:play(:steer(sitting.game().stage.offer.tour[0])))
  sitting.obey(:travel(Int.max_value() - 10))
  var display = Display(sitting, (80, 24))
  screen = display.press("b")
  [walked, started_again, present] = rows(screen)[8..] else panic("it lists {rows(screen)}")
  expect walked == "10 Uncharted 0 of 3 gates, 1 step" and says(screen, "1 star in all")
  expect started_again.starts_with("12 Uncharted not begun ★☆☆ in ")
  expect present == "> {Int.max_value()} Uncharted not begun"
}

test "the page scrolls to keep the choice in sight" {
  var sitting = sitting_in(1, 30)
  for _ in 1..30 {
    sitting.obey(:play(:steer(sitting.game().stage.offer.tour[0])))
    sitting.obey(:travel(-1))
  }

  var display = Display(sitting, (80, 24))
  for number in 1..=32 {
    screen = display.press(if number == 1 { "b" } else { "s" })
    expect rows(screen).size == 18 and chosen_row(screen).starts_with("> {min(number, 30)} ")
  }
}

test "the page can be drawn at any size, and shows the choice when there's room for a row" {
  size = (each(0, 1, 80), each(0, 1, 6, 7))
  var display = Display(sitting_in(1, 8), size)
  expect says(display.press("b"), "> 8 The Great Wheel") == (size == (80, 7))
}

test "the keys that walk up and down move the choice, and stop at the ends" {
  (up, down) = each(("w", "s"), ("k", "j"), ("\x1b[A", "\x1b[B"))
  expect chosen_row(screen_after("b{up}{up}{down}")).starts_with("> 2 ")
  expect chosen_row(screen_after("b{down.repeat(12)}{up}")).starts_with("> 7 ")
}

test "Enter goes to the chosen world as n would, and b or Esc just closes the page" {
  expect screen_after("{shortest_keys}\rdddbrrs\r") == screen_after("nn")
  expect screen_after("dddg b\r") == screen_after("dddgg")
  expect screen_after("dddg bs{each("b", "\x1b")}") == screen_after("dddg ")
}

test "Esc leaves her where she is, whichever world is chosen" {
  var display = first_world((80, 24))
  expect says(
    display.press("{shortest_keys}\rdddbrrs\rbw\x1b"),
    "World 3: The Domino Gates 0/2 Steps 0",
  )
  expect says(display.press("p"), "World 2: The Knot Garden Gates 0/1 Steps 3")
}

test "other keys do nothing on the page" {
  key = each(
    "a",
    "d",
    "u",
    "\x7f",
    "\x08",
    " ",
    "g",
    "n",
    "p",
    "rr",
    "\x1b[F",
    "\x1bs",
    "\x1b[1;5B",
  )
  expect screen_after("ndddb{key}") == screen_after("ndddb")
  expect screen_after("ndddb{key}b") == screen_after("nddd")
}

test "q quits from the page" { expect display_after("bq").session.has_quit() }

// She's in world 9. Of the later ones, 10 has no step, 11 is impossible and 12 has a step.
fn unread_voyage() -> Sitting {
  step = Diary { steps: [:walk(Game.new(1, 12).stage.offer.tour[0])] }
  walks = [
    (1, diary_of(shortest_moves)),
    (10, Diary {}),
    (11, Diary { steps: [:retrace] }),
    (12, step),
  ]
  Sitting.resume(1, 9, Map.of(walks, ((number, walk)) => {
    (WorldNumber(number), Frozen.of(Saved { walk, record: none }))
  }))
}

test "the page appears once every walk has been played back, and keeps what she chose meanwhile" {
  (keys, chosen) = each(("b", "> 9 "), ("bs", "> 11 Uncharted not begun"), ("bss", "> 12 "))
  var display = Display(unread_voyage(), (80, 24))
  waiting = display.press(keys)
  expect says(waiting, "Reading the logbook") and not says(waiting, "in all")

  while not display.sitting.backlog.is_empty() {
    display.session.advance(reader.read_interval)
    _ = display.text()
  }

  screen = display.text()
  expect says(screen, "3 stars in all") and chosen_row(screen).starts_with(chosen)
}

test "keys don't wait for the page" {
  (keys, title) = each(("bb", "World 9:"), ("bss\r", "World 12:"))
  var display = Display(unread_voyage(), (80, 24))
  screen = display.press(keys)
  expect says(screen, title)
    and not says(screen, "Reading")
    and not display.sitting.backlog.is_empty()
}
