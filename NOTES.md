# Notes

## Open questions
- **Does a swing have a front and a back?** The spec doesn't say. Here it's a line, so a half turn
  changes nothing, and a loop turns the swing only if it goes around an odd number of corners.
- **Should the swing or the ground turn on the screen?** Here the map is carried along with the
  pendulum, so the swing is always drawn from left to right, and a loop brings the ground back turned.

## Rules that always hold
1. Retracing my path exactly brings me back with the swing that I started with.
2. A loop on one flat face never changes my swing.
3. A walk around one corner brings me home swinging a quarter turn differently.
4. A gate opens when my pendulum swings along its pegs, and in no other way. I never get through a
   wall or a shut gate, or through a narrow passage unless the swing is lengthwise.
5. Every world that I'm offered can be finished, through every gate in order.
6. I can't get stuck: I can take back any step by walking the other way.
7. The map doesn't lie: tiles that touch on it touch on the planet, the same way round.
