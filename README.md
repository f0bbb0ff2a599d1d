# Carry the Pendulum

A puzzle for the terminal. A clockmaker's apprentice carries a swinging pendulum over small planets
made of cubes. She can't twist it, but a walk around one of a planet's corners brings it home
swinging a quarter turn differently. Knock down each row of pegs by swinging along it, go through
the gate that it opens, and hang the pendulum in the clock.

    stet build
    tmp/main                        # a new voyage
    tmp/main --seed 42 --world 5    # the same seed always gives the same worlds

It wants a terminal of 80 by 24 or more, with UTF-8 and 256 colors. A larger one shows more faces.

## Playing

The map is the planet unfolded around you, like a paper model, and it unfolds afresh on each face.
It's carried along with the pendulum, so **the swing is always left to right**. Walk around a corner
`◆`, and the ground comes back turned: pegs that lay across the swing, `┇1┇`, now lie along it,
`┅1┅`. A narrow passage lets you through when it's drawn `═`, and not when it's `║`. Two corners
cancel out, so look for loops around an odd number. Where the map is cut, you can walk on, and the
edge has the color of the face beyond.

| Key | |
|-|-|
| arrows, `wasd` or `hjkl` | walk |
| `u` or Backspace | retrace a step |
| Space | take out the spyglass, which looks around without walking, or put it away |
| `g` | show or hide the next steps of a shortest way to finish |
| `r` | start this world again |
| Enter | go on from a finished world |
| `n`, `p` | go to the next or the previous world |
| `q` | quit |

## What's proved, and what's tested

Proved for every planet and every path (src/laws.stet and src/world.stet):
- Retracing a path over the surface restores your position and your swing.
- A walk that stays on one flat face never changes the swing.
- The tightest walk around a corner, of three tiles or five, comes home a quarter turn differently.
- A step is refused exactly when there's a wall, a shut gate, or a passage that's crosswise to the
  swing. The next gate opens exactly when you step on its pegs swinging along them.
- A step that was allowed can be walked back, even after more gates have opened.

Checked each time that a world is made (src/search.stet): the route that the search found is
replayed, and the world is offered only if that goes through every gate in order and ends at the
clock. It's proved that this check can't be skipped. The check itself is only tested.

Only tested: that the map joins only what's joined on the planet, that every gate needs a turn, that
routes are the shortest, that making a world finishes, and the keys and the drawing.
