# Notes

## Open questions about the spec
- **What's recorded when a finger lands on a slider that lags?** Here the recording follows the
  finger's script, and starts from the level of the mix, not from where the slider happens to be.
  So a trim is recorded in full even if the slider under the finger meets its end stop.
- **Does a group keep its balance from one pass to the next?** Here it does, since the console
  remembers how far past an end stop each fader was pushed. The price is that trimming a pinned
  fader back isn't heard until that excess is used up.
- **Is a saved movement a step or a ramp?** Here it's a step: a level holds until the next move.
- **Does the console keep time?** Here it doesn't. Time passes only as the software sends song
  positions, so the same messages always give the same curves.
- **Should a session outlive the server?** Here it doesn't. The studio's software keeps the files.

## Rules that must always hold
1. A motor never pushes against a touching finger.
2. A motor's lag is never recorded as a move: I get the same curves however slow the motors are.
3. Everything outside an edited passage and its blend stays exactly as it was.
4. Group members keep their relative levels after hitting an end stop and returning.
5. A change starts from the earlier pass, and glides back to it, with no jump at either join.
6. Undo gives me back exactly the mix that I had before the pass.
7. A request that the network repeats is carried out only once.
