# Notes

## Open questions
- **Should holding `r` down count as a yes?** A terminal sends a held key as many presses, so here it
  asks and then starts again. Ruling that out would take a pause, or another key for yes.

## Rules that always hold
1. Retracing my path exactly brings me back with the swing that I started with.
2. A loop on one flat face never changes my swing.
3. Any walk around one corner, however wide, brings me home swinging a quarter turn differently.
4. A gate opens when my pendulum swings along its pegs, and in no other way. I never get through a
   wall or a shut gate, or through a narrow passage unless the swing is lengthwise.
5. Every world that I'm offered can be finished, through every gate in order.
6. I can't get stuck: I can take back any step by walking the other way.
7. The map doesn't lie: tiles that touch on it, along a side or at a point, touch on the planet, the
   same way round.
8. Whatever I do in other worlds, I come back to this one's walk exactly as I left it.
9. No single key but quitting loses an unfinished walk.
10. Retracing my path restores my swing, even if I visit other worlds on the way.

## Other rules
- The swing is a line, with no front or back, so a half turn changes nothing.
- The map is carried along with the swing, so a loop brings the ground back turned.
- A point where six tiles meet isn't a corner, and has no mark.
- Only the next gate's pegs can fall, and a gate that has opened stays open.
- The last gate leads to the clock, and reaching the clock finishes the world. She then stays there,
  and the world stays finished, with its message, until it's started again.
- The shortest walk to each row of pegs, from home or from the row before, arrives crosswise. Arriving
  lengthwise takes at least four more steps.
- In a world with narrow passages, the search's route uses one, and would be shorter if they were wide.
- Retracing isn't an undo. It counts as a step, and a refused step doesn't.
- Worlds 1 to 8 have fixed shapes and bring in one idea at a time. Later ones have random shapes of 5 to
  10 blocks, and there's no last one. Any world can be played at any time.
- Making a world gives up after 1,000 layouts. That's a bug in its plan, so it panics: the screen says
  so and keeps the world that she was in, and at the start the program exits.
- The map shows a face at most once, and leaves out one that would touch a face that it doesn't join,
  even just at a point.
- Sand shows the swing that she had when she last left a tile.
- The planet and the legend beside the map are left out of a terminal under 72 by 12, or 72 by 13
  while the guide is shown.
- Esc or retracing a step also puts the spyglass away. The guide's arrows are for her, wherever it looks.
- Each world keeps its walk for as long as the program runs: her tile and swing, the way up of the map,
  the open gates, the count of steps, the sand, the message and the way home. She arrives with the
  spyglass put away and the guide hidden. A world that she hasn't visited starts at home.
- `r` starts just this world again. It asks first if the world is unfinished and the count of steps is
  1 or more, even if she's back at home. The question comes before every other message, the spyglass's
  too, and nothing else changes.
- Only an `r` as the very next key says yes. Any other key withdraws the question, and then does its
  usual job. A paste withdraws it too. Waiting or resizing the terminal doesn't.
- Nothing is written to disk. The title bar has the seed and the world's number, for another day.
