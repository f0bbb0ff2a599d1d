// Starting a world again with r, and the question that comes first.
import ./samples { shortest_keys }
import ./screens { display_after, first_world, question, says, screen_after }

test "r starts the same world again" { expect screen_after("{shortest_keys}r") == screen_after("") }

test "r acts at once if she has taken no steps" { expect screen_after("ag dr") == screen_after("") }

test "r asks before it drops a walk, and changes nothing else" {
  (before, asked) = (screen_after("dddsaass"), screen_after("dddsaassr"))
  expect says(asked, question) and says(asked, "Gates 1/1 Steps 8")
  expect asked.lines()[..21] == before.lines()[..21]
  expect screen_after("dddsaassrr") == screen_after("")
  expect screen_after("dddsaassrrnp") == screen_after("")
}

test "r asks even at home, and waiting or resizing doesn't withdraw the question" {
  var display = first_world()
  asked = display.press("dur")
  expect says(asked, question) and says(asked, "Steps 2")

  display.session.advance(2s)
  expect says(display.text(), question)
  display.session.resize((100, 30))
  expect says(display.text(), question)
  expect says(display.press("r"), "Steps 0")
}

test "a later r asks anew" {
  expect screen_after("ddrd") == screen_after("ddd") and says(screen_after("ddrd"), "Steps 3")
  expect says(screen_after("ddrdr"), question) and says(screen_after("ddrdr"), "Steps 3")
  expect screen_after("ddrdrx") == screen_after("ddd")
  expect screen_after("ddrdrxr") == screen_after("ddrdr")
}

test "the question comes before the spyglass's message, and doesn't wait for her to come back" {
  asked = screen_after("dddg r")
  expect says(asked, question) and says(asked, "Guide:") and not says(asked, "Spyglass")
  expect screen_after("dddg rnp") == screen_after("dddgg")
  expect says(screen_after("dddg rnpr"), question) and says(screen_after("dddg rnpr"), "Steps 3")
}

test "any other key withdraws the question, and then does its usual job" {
  walk = each("ddd", "dddg ", "nddd", "daa")
  key = each(
    "w",
    "a",
    "\x1b[A",
    "u",
    "\x7f",
    "\x08",
    " ",
    "g",
    "n",
    "p",
    "b",
    "\r",
    "\x1b",
    "x",
    "R",
    "é",
    "\t",
    "\x1b[Z",
    "\x1bOP",
    "\x1b[5~",
    "\x1b[1;5A",
    "\x1br",
    "\x12",
    "\x0c",
    "\x1a",
    "\x1b[200~r\x1b[201~",
  )
  expect says(screen_after("{walk}r"), question)
  expect screen_after("{walk}r{key}") == screen_after("{walk}{key}")
}

test "q quits at once while the question shows" { expect display_after("drq").session.has_quit() }

test "starting a world again leaves the other worlds' walks" {
  expect says(screen_after("dddndddwrr"), "World 2: The Knot Garden Gates 0/1 Steps 0")
  expect says(screen_after("dddndddwrrp"), "World 1: The Die Gates 0/1 Steps 3")
}
