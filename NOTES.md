# Notes

## Open questions about the spec
None.

## Rules that must always hold
1. A motor never pushes against a touching finger.
2. A motor's lag is never recorded as a move: I get the same curves however slow the motors are.
3. Everything outside an edited passage and its blend stays exactly as it was. So does every cut
   outside a press.
4. Group members keep their relative levels after hitting an end stop and returning.
5. A ride moves each member as far as its master, trimmed or not, whenever the group was made. Only
   a write overrides it.
6. A finger's change starts from the earlier pass, and glides back to it, with no jump at either
   join. That includes its travel, so a later ride can't uncover one.
7. A finger that a stop or a jump lifts early goes no further along its script than was played.
8. Undo gives me back exactly the moves and cuts that I had before the pass.
9. A request that the network repeats is carried out only once.
10. Cuts and moves never disturb each other. No press or `loadcuts` changes a level or moves a
    slider, and no write, trim, ride, `load` or `loadtravel` changes a cut.
11. If I save with `travel` and `cuts`, load that into a new song and make the same groups, I get
    exactly the same cuts, and every later pass gives the moves that it would have without the save.
12. A `snap` changes only where the untouched sliders are, so I get the same moves, cuts and revised
    stretches with or without it. A second one straight after the first changes nothing.

## Other rules
### Fingers and groups
- A finger moves as fast as its script says. Only its joins with the earlier pass are smoothed.
- A finger may land during a blend, and starts from the blended level.
- A finger that has been played up to its UNTIL still reaches a waypoint there.
- A blend is cut off by the end of the song.
- A ride that lands once a write on a member has lifted moves that member in full, even during the
  write's blend.
- Only `ride` and `cutgroup` act on a group. Any other finger, press or load on a master changes the
  master alone.
- A `cutgroup` is recorded on each fader, and stays there if the group later changes.
- Level 0 isn't a cut: a ride upward raises a member that's at 0.

### End stops and travel
- A trim can pass an end stop only if its fader is in a group when it lands. If the fader joins one
  later, the trim goes just as far as it would with no ride, and a ride adds to that in full. Moves
  that a trim flattens against a stop come back only by `undo`, and not by an opposite trim.
- A finger on a fader that has travel starts from out there, and blends back to there. So a trim
  back isn't heard until the travel is used up. A write is heard late and fades early, perhaps as a
  single step, and old moves that the stop was hiding can be heard in its blend.
- A fader keeps its travel when it leaves its group, so that the group can be made again in balance.
  A fader in no group is trimmed no further out, however it got its travel.
- A pass that changes only travel is still reported, and is a step to undo.
- A ride can go `too_far` even where a write overrides it.

### Sliders
- A slider's meeting an end stop never limits a trim or a ride, since the recording follows the
  script.
- A slider reads `touched` from when the song has played a finger's FROM until it has played its
  UNTIL. It then catches up at the motors' speed. A ride touches only its master.
- A slider's state is that of the latest frame played. When a pass ends, every slider is `still`.
- A finger may be on a slider during a press of its switch.

### Requests
- `curve`, `travel`, `cuts` and `heard` show a pass that's still open as far as it has played.
- A song of more than 1,843,200 fader-frames keeps fewer than 100 passes to undo, in proportion to
  its size.
- A press gets a finger's refusals, in the same order, and `cutgroup` gets a ride's.
- A number that no song has as a frame is `bad_arguments`, even where it's also out of order.
