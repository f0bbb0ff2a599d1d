# Notes

## Open questions
None.

## Rules that always hold
1. Retracing my path exactly brings me back with the swing that I started with, even if I visit other
   worlds on the way.
2. A loop on one flat face never changes my swing.
3. Any walk around one corner, however wide, brings me home swinging a quarter turn differently.
4. A gate opens when my pendulum swings along its pegs, and in no other way. I never get through a
   wall or a shut gate, or through a narrow passage unless the swing is lengthwise.
5. Every world that I'm offered can be finished, through every gate in order.
6. I can't get stuck. I can take back any step by walking the other way, and retracing gets me home in
   no more presses than the steps that I've walked.
7. Dropping a loop never changes my count of steps, my sand or my open gates.
8. The map doesn't lie: tiles that touch on it, along a side or at a point, touch on the planet, the
   same way round.
9. Whatever I do in other worlds, and even if I quit, I come back to each walk exactly as I left it, and
   can still retrace all the way home.
10. No single key loses an unfinished walk.
11. A record never gets worse, and always comes from a walk that finished that world and earned those
    stars.
12. Neither a crash nor a second game spoils my logbook. Unless I've taken a step in that world, a game
    never saves over a walk that it hasn't seen.
13. However long the page takes, closing the terminal loses nothing, and a kill loses at most the last
    two seconds.
14. Once a game has said that it found damage, it writes nothing more.

## Other rules

### Worlds
- Worlds 1 to 8 have fixed shapes and bring in one idea at a time. Later ones have random shapes of 5 to
  10 blocks, and there's no last one. Any world can be played at any time.
- The shortest walk to each row of pegs, from home or from the row before, arrives crosswise. Arriving
  lengthwise takes at least four more steps.
- In a world with narrow passages, the search's route uses one, and would be shorter if they were wide.
- Making a world gives up after 1,000 layouts. That's a bug in its plan, so it panics: the screen says
  so and keeps the world that she was in, and at the start the program exits.

### Walking
- The swing is a line, with no front or back, so a half turn is no turn. A loop that makes one is
  dropped, and she may come home with the map upside down.
- Only the next gate's pegs can fall, and a gate that has opened stays open.
- The last gate leads to the clock. Once she has finished she stays there, with that message, until the
  world is started again.
- Retracing counts as a step, and a refused step doesn't.
- Home counts as a tile of the way home, and a tile that was only in a dropped loop doesn't. Dropping a
  loop has no message, and the spyglass and a refused step drop nothing.
- A loop that turned the swing is dropped only as part of a larger one that didn't.
- Loops are also dropped from the way home of a walk that was saved before retracing skipped them.
- Sand shows the swing that she had when she last left a tile.
- A world's walk is her tile and swing, the way up of the map, the open gates, the count of steps, the
  sand, the message, the way home and whether it's guided. A world that she hasn't visited starts at home.

### Keys and the screen
- Esc or retracing a step also puts the spyglass away. The guide's arrows are for her, wherever it looks.
- She arrives in a world with the spyglass put away and the guide hidden, and comes back to the game with
  no question or page either.
- Showing the guide makes a walk guided even before its first step, but not after its finish.
- `r` asks if the world is unfinished and the count of steps is 1 or more, even if she's back at home.
  The question comes before every other message, the spyglass's too.
- Only an `r` as the very next key says yes. Any other key withdraws the question, and then does its
  usual job. A paste withdraws it too. Waiting or resizing the terminal doesn't.
- The map shows a face at most once, and leaves out one that would touch a face that it doesn't join,
  even just at a point.
- The planet and the legend beside the map are left out of a terminal under 72 by 12, or 72 by 13
  while the guide is shown. If the title bar is too narrow, the world's name is cut short.
- The page lists worlds 1 to 8, the present world, and any other with a step taken or a record. A world
  with no step taken is "not begun". The choice stops at the ends.
- On the page, Enter puts the spyglass and the guide away, even if the present world is chosen, and `b`
  and Esc don't. The only keys that work there are its own, `q`, Ctrl-C and Ctrl-Z.

### The logbook
- A seed is used once a game has shown it, even with no step taken. If the last seed is known but its
  voyage has been erased, that seed begins again.
- When the last seed is lost, every used seed is a voyage, even with no walk, and every world's file
  counts as a walk, even if it's damaged or has no step. `--world` alone finds the voyage in the same
  way. If a voyage's folder can't be listed then, the game names it and saves nothing.
- A new message, becoming guided and starting again each change a walk, and make it differ from another
  game's. Visiting a world or using the spyglass doesn't. A game sees another's walks and records only
  when it's next started.
- A step lets a game replace another's walk even if she starts the world again before it's saved. A
  refused step doesn't. A world with nothing saved counts as having a walk that hasn't been begun.
- Every saved walk and record of the voyage is played again by the rules before it's shown or counted.
  The present world's come first, and the rest are done between keys, or when she needs them. So
  "Not saved" may come a moment after the start, and the page waits for them if it's opened at once.
  Meanwhile the map stays, with "Reading the logbook…", and the page's keys already work.
- A damaged file stops the saving only of games on its own seed, unless it's the file that names the
  last seed. She keeps whatever could be read.
- A file that's damaged during a game is found when the game next saves it. Writes that are under way
  then are finished first, and "Not saved" comes after them. Removing the file doesn't help that game.
- After a save has failed, "Not saved" goes once one works. Ctrl-C and signals print the reason too, and
  exit with their usual codes.
