# Carry the Pendulum

Carry the Pendulum is a puzzle game for the terminal. You're a clockmaker's apprentice, carrying a
swinging pendulum over small planets made of cubes. You can't twist it, but a walk around one of a
planet's corners brings it home swinging a quarter turn differently. Knock down each row of pegs by
swinging along it, go through the gate that it opens, and hang the pendulum in the clock.

## Building it, and a first game

You need the Stet toolchain, and a terminal of 80 by 24 or more, with UTF-8 and 256 colors. A larger
terminal shows more of the planet. In this folder, run:

    stet build
    tmp/main --seed 1

The first time, you're at home in "World 1: The Die". Type `wawwddds`. Those eight steps take you around
a corner, over the pegs and through the gate, and the screen then says:

    The clock begins to tick. That took 8 steps, and there's no shorter way. You
    earn ★★★. Record: ★★★ in 8. Press Enter to go on.

Press `q` to quit. A seed is a number that always gives the same series of worlds, which is called a
voyage. The game saves as you play, and there are three ways to start it:

    tmp/main                        # Carry on the last voyage, or begin the first.
    tmp/main --new                  # Begin another, with an unused seed.
    tmp/main --seed 42 --world 5    # Carry on or begin that seed's voyage, in that world.

## Playing

The map is the planet unfolded around you, like a paper model, and it unfolds afresh on each face. It's
carried along with the pendulum, so **the swing is always left to right**. Walk around a corner `◆`, and
the ground comes back turned: pegs that lay across the swing, `┇1┇`, now lie along it, `┅1┅`. A narrow
passage lets you through when it's drawn `═`, and not when it's `║`. Two corners cancel out, so look for
loops around an odd number. A point where six tiles meet looks like a corner, but it isn't one and has
no mark: a walk around it leaves the swing as it was. Where the map is cut, you can walk on, and the
edge has the color of the face beyond. The pendulum leaks sand, `-` or `¦`, which shows how it was
swinging on the tiles that you've left.

| Key | |
|-|-|
| arrows, `wasd` or `hjkl` | walk |
| `u` or Backspace | retrace a step toward home, skipping loops |
| Space | take out the spyglass, which looks around without walking, or put it away |
| `g` | show or hide the next steps of a shortest way to finish |
| `r` | start this world again. If that would drop an unfinished walk, it asks first, and a second `r` says yes. Holding `r` down counts as a yes |
| Enter | go on from a finished world |
| `n`, `p` | go to the next or the previous world |
| `b` | open the logbook's page. Up and down choose a world, Enter goes there, and `b` or Esc closes it |
| `q` | quit |

Retracing skips your loops. When a step brings you to a tile that's on your way home, with the swing
that you had there, the loop is dropped from the way home. So is a step that you take back by hand.
Your steps, sand and open gates stay. **A loop that turned your swing isn't skipped:** `u` takes you
back around it, so that every passage lets you through, and you come home with the swing that you
left with.

Each world keeps its walk, so if you're stuck you can try another and come back.

| Finishing earns | |
|-|-|
| ★★★ | without the guide, and by a shortest way |
| ★★☆ | without the guide |
| ★☆☆ | if you've shown the guide since the world was last started. The title bar then says "Guided" |

The spyglass is free. A world's record is its finish with the most stars, and among those the fewest
steps. Starting again keeps it.

## The logbook

The logbook keeps every seed's voyage: the world that you're in, each world's walk, and the records.
It's saved as you play, so quitting, Ctrl-C or closing the terminal loses nothing, and a kill loses at
most the last two seconds.

Two games can run at once, and the better record always stays. If another game has saved a different
walk since this one last read or saved that world, this one replaces it only once you take a step
there, by hand or by retracing. Until then it goes on showing its own walk, unsaved. **One real step in a
forgotten game does replace the other's walk.** You come back to the seed and the world where you last
started a game, changed a walk or changed worlds. Ending a game only saves what it hadn't saved yet.

The logbook is the folder `pendulum` in `$XDG_STATE_HOME`, or else in `~/.local/state`. **To erase it,**
quit the game and remove that folder. To erase one voyage, remove just its folder in there, such as
`seed-42`.

    rm -r "${XDG_STATE_HOME:-$HOME/.local/state}/pendulum"

If the title bar says "Not saved", you can play on, and quitting prints the reason and the place and
exits with 1. A save that fails, as on a full disk, is tried again. A file that's damaged or has an
impossible walk or record, whenever that's found, is left untouched, and that game saves nothing more.
The same goes for one that can't be read at the start. Remove the file that it names, and the next game
saves again, with the rest of the voyage intact. **But first make sure that you aren't running an older
version of the game.** An older version takes a newer one's sound files for damaged, and removing them
would lose those walks and records.

If the file that names the last seed is missing or can't be read, a game with no options resumes the
voyage that has walks saved in the most worlds, and among those the lowest seed. It picks a seed only if
there's no voyage.

## What's proved, and what's only tested

`stet prove` checks the proofs, and `stet test --scripts` runs the tests. A proof covers every planet,
walk and command, provided that the game doesn't crash or hang.

**These things are proved:**
- Walking a path backward restores your place and your swing, and a walk on one flat face never changes
  the swing. A loop turns it exactly if it goes around an odd number of corners. That leaves out a loop
  with no inside and outside, such as one through a planet's hole.
- Only a wall, a shut gate or a passage that's crosswise to the swing blocks a step. The next gate opens
  exactly when you step on its pegs swinging along them.
- You can't get stuck. Until you finish, retracing takes you home with the swing that you left with, in
  no more presses than you took steps, and the world can be finished from there. Skipping a loop costs
  you no steps, sand or open gates.
- The guide's way is a shortest one, and a finish earns its stars as the table above says.
- Visiting other worlds leaves this one's walk as it was. Once a game has loaded a world, no command
  worsens its record, and only a restart that you've confirmed drops an unfinished walk there.
- A saved walk plays back to the same game, and playing back refuses an impossible walk or record.
- When a game saves over another's world, the better record stays. The other's walk stays too, unless
  this game remembers seeing it or taking a step there. That it remembers correctly is only tested.
- A file of the logbook is only ever replaced whole, and by one game at a time.

**One thing is checked each time that a world is made.** A way through every gate in order is played by
the game's own rules before the world is offered. It's proved that this check is right, and can't be
skipped.

**These things are only tested:**
- Each key does its job, and the map, the messages and the logbook's page show what's really there.
- Making a world succeeds, and a seed keeps its worlds. Every gate needs a turn, and from world 4 on the
  narrow passages matter.
- Your walks and records reach the disk in time and are all read again, even from an older version's
  logbook. You come back to the right voyage and world.
- A damaged file is left alone, and nothing is written once the game has reported it.

The tests compare whole games with a separate, plain version of the rules. They also run the program on
a simulated machine, with two games at once, kills, power cuts and a full or slow disk. The scripts in
test/ play the built game on a real terminal, with voyages of up to 3,000 worlds.
