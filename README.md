# Carry the Pendulum

A puzzle for the terminal. A clockmaker's apprentice carries a swinging pendulum over small planets
made of cubes. She can't twist it, but a walk around one of a planet's corners brings it home
swinging a quarter turn differently. Knock down each row of pegs by swinging along it, go through
the gate that it opens, and hang the pendulum in the clock.

    stet build
    tmp/main                        # carry on the last voyage, or begin the first
    tmp/main --new                  # begin another, with an unused seed
    tmp/main --seed 42 --world 5    # carry on or begin that seed's voyage, in that world

The same seed always gives the same worlds. The game wants a terminal of 80 by 24 or more, with UTF-8
and 256 colors. A larger one shows more faces.

## Playing

The map is the planet unfolded around you, like a paper model, and it unfolds afresh on each face.
It's carried along with the pendulum, so **the swing is always left to right**. Walk around a corner
`◆`, and the ground comes back turned: pegs that lay across the swing, `┇1┇`, now lie along it,
`┅1┅`. A narrow passage lets you through when it's drawn `═`, and not when it's `║`. Two corners
cancel out, so look for loops around an odd number. A point where six tiles meet looks like a corner,
but it isn't one and has no mark: a walk around it leaves the swing as it was. Where the map is cut,
you can walk on, and the edge has the color of the face beyond.

| Key | |
|-|-|
| arrows, `wasd` or `hjkl` | walk |
| `u` or Backspace | retrace a step toward home, skipping loops |
| Space | take out the spyglass, which looks around without walking, or put it away |
| `g` | show or hide the next steps of a shortest way to finish |
| `r` | start this world again. If that would drop an unfinished walk, it asks first, and a second `r` says yes. Holding `r` down counts as a yes |
| Enter | go on from a finished world |
| `n`, `p` | go to the next or the previous world |
| `b` | open the logbook's page. Up and down choose a world, Enter goes there, and `b` or Esc closes it |
| `q` | quit |

Retracing skips your loops. When a step brings you to a tile that's on your way home, with the swing
that you had there, the loop is dropped from the way home. So is a step that you take back by hand.
Your steps, sand and open gates stay. **A loop that turned your swing isn't skipped:** `u` takes you
back around it, so that every passage lets you through, and you come home with the swing that you
left with.

Each world keeps its walk, so if you're stuck you can try another and come back.

| Finishing earns | |
|-|-|
| ★★★ | without the guide, and by a shortest way |
| ★★☆ | without the guide |
| ★☆☆ | if you've shown the guide since the world was last started. The title bar then says "Guided" |

The spyglass is free. A world's record is its finish with the most stars, and among those the fewest
steps. Starting again keeps it.

## The logbook

The logbook keeps every seed's voyage: the world that you're in, each world's walk, and the records.
It's saved as you play, so quitting, Ctrl-C or closing the terminal loses nothing, and a kill loses at
most the last two seconds.

Two games can run at once, and the better record always stays. If another game has saved a different
walk since this one last read or saved that world, this one replaces it only once you take a step
there, by hand or by retracing. Until then it goes on showing its own walk, unsaved. **One real step in a
forgotten game does replace the other's walk.** A game's seed and world become the ones last played when
it starts, and when you change a walk or go to another world. Ending it only saves what it hadn't saved
yet.

It's the folder `pendulum` in `$XDG_STATE_HOME`, or else in `~/.local/state`. **To erase it,** quit the
game and remove that folder. To erase one voyage, remove just its folder in there, such as `seed-42`.

    rm -r "${XDG_STATE_HOME:-$HOME/.local/state}/pendulum"

If the title bar says "Not saved", you can play on, and quitting prints the reason and the place and
exits with 1. A save that fails, as on a full disk, is tried again. A file that's damaged or has an
impossible walk or record, whenever that's found, is left untouched, and that game saves nothing more.
The same goes for one that can't be read at the start. Remove the file that it names, and the next game
saves again, with the rest of the voyage intact. **Before you remove a file, make sure that you're running
the newest version that you've played.** An older version takes a newer one's sound files for damaged, and
removing them would lose those walks and records.

If the file that names the last seed is missing or can't be read, a game with no options resumes the
voyage that has walks saved in the most worlds, and among those the lowest seed. It picks a seed only if
there's no voyage.

## What's proved, and what's tested

The proofs say what each command does, such as a step or a restart, if it doesn't crash or hang.
Which key gives which command, and everything on the screen, is only tested.

**Proved for every planet and every path** (src/laws.stet and src/loop_laws.stet):
- Retracing a path over the surface restores your position and your swing.
- A walk that stays on one flat face never changes the swing.
- A loop around an odd number of corners turns the swing by a quarter, and one around an even number
  doesn't. A corner is a point where an odd number of tiles meet. This leaves out a loop that doesn't
  divide the surface into an inside and an outside, such as one through a planet's hole.

**Proved for every world and every game** (src/world.stet, src/game.stet and src/game_laws.stet):
- A step is refused exactly when there's a wall, a shut gate, or a passage that's crosswise to the
  swing. The next gate opens exactly when you step on its pegs swinging along them.
- A game starts at home, on the surface, with every gate shut, and you move only by those rules.
  It's finished exactly when you're at the clock with every gate open.
- A step drops a loop exactly when it brings you to a tile of your way home with the swing that you had
  there, and what's left is the way home from that tile. It counts, leaves sand and opens a gate just
  as any other step does.
- Until you finish, retracing is never refused, even through gates and passages. Each press takes you
  one tile along your way home, with the swing that you had there. You get home, with the swing that
  you started with, in no more presses than you took steps.
- You can finish from wherever you've wandered, by retracing to home and following the world's route.
- The search finds a way to finish if there is one, and none is shorter. So a world's route is a
  shortest one, and so is the guide's from where you stand (src/search.stet).

**Proved for every journey among the worlds** (src/journey.stet and src/journey_laws.stet):
- Whatever you do in other worlds, you come back to this one's walk exactly as you left it. You arrive
  with the spyglass put away and the guide hidden, and at home if the world is new to you and the logbook.
- Retracing brings you back to the same tile with the same swing, even if you visit other worlds
  between any of the steps, unless you finish on the way or that tile is dropped with a loop.
- A restart asks first exactly when this world is unfinished, you've taken a step, and the question
  isn't already showing. Asking leaves the game as it was, and any other command withdraws the question.
- No command loses an unfinished walk that this game has loaded or begun, in any world, except a restart
  that you've confirmed. A step in a second game can still replace that walk in the logbook.

**Proved for every walk and record** (src/diary_laws.stet, src/entry_laws.stet, src/records.stet and
src/journey.stet):
- A walk is saved as its steps. Playing them back in the same world restores the tile, the swing, the
  gates, the count, the sand, what last happened, the way home and whether it's guided. So the rules for
  retracing hold for it too. A record that's played back is no worse than it was.
- Playing back accepts a world's walk and record exactly when the rules allow both, and the record
  finishes the world.
- A record is a finished game with that world's seed and number. It has one star exactly if it's guided,
  and three exactly if it's unguided and as long as the world's shortest route. Showing the guide before
  the finish makes a walk guided, nothing else does, and only starting again clears that.
- No command worsens a record that this game has loaded or earned, and after a finish the record is at
  least as good as that walk.
- Saving a world that another game has saved keeps the better record. It replaces the other's walk with
  yours exactly if yours is marked as having a new step, or the other's is listed as seen. A walk is
  marked for saving exactly when you change it, and as having a new step exactly when you take one.
- No command plays back more than one saved world, however long the voyage is.
- The program changes files only by making folders and by the library's `io.update`, which replaces a
  file whole, and for one game at a time.

**That your walks and records outlast quitting is only partly proved.** These parts are only tested:
- Each changed walk and its record reach the right file, in time.
- The next game loads every walk and record, and forgets none while it's still loading the others.
- The mark of a new step lasts until that walk is saved, and a walk is listed as seen only if this game
  read it or tried to write it.
- You come back to the seed and the world where you last started or played, or to the largest voyage if
  the last seed is lost.
- A damaged file is left alone, and nothing is written once the game has said that it found one.
- A walk or a record that was saved before retracing skipped loops comes back as it was.

Tests run the whole program on a simulated machine, with two games at once, kills, power cuts and a
full or slow disk (src/saving.tests). Generated turns of two games are compared with a plain logbook
(src/two_games.tests), and generated damage is done before and during a game (src/damage.tests). A
script walks 300 worlds in the built program, closes its terminal, and times the next start. Another
kills it, and closes its terminal, while it's reading 3,000 worlds for the page.

**Checked each time that a world is made** (src/search.stet): home is on the surface, and the route
that the search found is replayed by the game's own rules. It's proved that this can't be skipped, and
that the replay accepts exactly the routes that are never blocked, go through every gate in order, and
end at the clock with every gate open. It's also proved that a world gets at most 1,000 attempts.

**Only tested,** on generated seeds, for every charted world and every size of random one:
- Each attempt ends, and one of them succeeds. It takes about 4.
- Every gate needs a turn, and can't be walked around. From world 4 on, the route uses a narrow
  passage, and would be shorter if they were wide. These tests judge by a separate, plain version of
  the rules (src/model.tests), which whole games, with their sand, are also compared with.
- The map joins only what's joined on the planet, along a side or at a point, and its walls, passages,
  gates, corners and pegs are what you'd find there. So is the color of a cut that you can cross.
- A message that shows some pegs shows them as the map does.

Generated keys, on one seed, are compared with a separate game for each world, and generated play, with
quitting and coming back, with a plain list of finishes.

Tests on fixed cases cover the keys, the page, some of the messages, the small picture of the planet, and that a seed
keeps its worlds. That counting the tiles around a point ends, and finds at most 6 on the kind of
planet that the game makes, is tested for every arrangement of the cubes there.
