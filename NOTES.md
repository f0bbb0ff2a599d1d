# Notes

## Open questions
- **Does a swing have a front and a back?** The spec doesn't say. Here it's a line, so a half turn
  changes nothing, and a loop turns the swing only if it goes around an odd number of corners.
- **Should the swing or the ground turn on the screen?** Here the map is carried along with the
  pendulum, so the swing is always drawn from left to right, and a loop brings the ground back turned.
- **Is a point where six tiles meet a corner?** World 6 has one between its arms, and most of the
  larger random worlds do. It looks like a corner on the planet, but a walk around it is a half turn,
  which leaves the swing as it was. So here it isn't one, and the map marks it like flat ground. It
  could have a mark of its own, or such planets could be left out, which would change seeds' worlds.
- **Should leaving a world ask first?** Here `r`, `n` and `p` drop the walk so far at once, and coming
  back starts from home. The shortest way through a large world can be over 200 steps.

## Rules that always hold
1. Retracing my path exactly brings me back with the swing that I started with.
2. A loop on one flat face never changes my swing.
3. Any walk around one corner, however wide, brings me home swinging a quarter turn differently.
4. A gate opens when my pendulum swings along its pegs, and in no other way. I never get through a
   wall or a shut gate, or through a narrow passage unless the swing is lengthwise.
5. Every world that I'm offered can be finished, through every gate in order.
6. I can't get stuck: I can take back any step by walking the other way.
7. The map doesn't lie: tiles that touch on it, along a side or at a point, touch on the planet, the
   same way round.

## Other rules
- Only the next gate's pegs can fall, and a gate that has opened stays open.
- The last gate leads to the clock, and reaching the clock finishes the world. She then stays there.
- The shortest walk to each row of pegs, from home or from the row before, arrives crosswise. Arriving
  lengthwise takes at least four more steps.
- In a world with narrow passages, the search's route uses one, and would be shorter if they were wide.
- Retracing isn't an undo. It counts as a step, and a refused step doesn't.
- Worlds 1 to 8 have fixed shapes and bring in one idea at a time. Later ones have random shapes of 5 to
  10 blocks, and there's no last one. Any world can be played at any time.
- Making a world gives up after 1,000 layouts. That's a bug in its plan, so it panics: the screen says
  so and keeps the world that she was in, and at the start the program exits.
- The map shows a face at most once, and leaves out one that would touch a face that it doesn't join,
  even just at a point.
- Sand shows the swing that she had when she last left a tile.
- The planet and the legend beside the map are left out of a terminal under 72 by 12, or 72 by 13
  while the guide is shown.
- Esc or retracing a step also puts the spyglass away. The guide's arrows are for her, wherever it looks.
- Nothing is saved. The title bar has the seed and the world's number, for coming back.
