# Notes

## Open questions about the spec
None.

## Rules that must always hold
1. A motor never pushes against a touching finger, even for a `snap`.
2. A motor's lag is never recorded as a move: I get the same curves however slow the motors are.
3. Everything outside an edited passage and its blend stays exactly as it was. So does every cut
   outside a press.
4. Group members keep their relative levels after hitting an end stop and returning.
5. A finger's change starts from the earlier pass, and glides back to it, with no jump at either
   join. That includes its travel past an end stop, so a later ride can't uncover one.
6. Undo gives me back exactly the moves and cuts that I had before the pass.
7. A request that the network repeats is carried out only once.
8. Cuts and moves never disturb each other. No press or `loadcuts` changes a level or a slider, and
   no write, trim, ride, `load` or `loadtravel` changes a cut.
9. Saving a fader's cuts and loading them again gives exactly the same cuts.
10. I get the same moves, cuts and revised stretches with or without a `snap`.
11. A second `snap` straight after the first changes nothing.
12. If I save with `travel`, load that into a new song and make the same groups, every later pass
    gives the moves that it would have given without the save.
13. A ride moves each member as far as its master, trimmed or not, whenever the group was made. Only
    a write overrides it.
14. A finger that a stop or a jump lifts early goes no further along its script than was played.

## Other rules
### Decided by the owner
- A recording follows the finger's script, and starts from the level of the mix, not from where a
  lagging slider happens to be. So a slider's meeting an end stop never limits a trim or a ride.
- A group keeps its balance from one pass to the next, since the console remembers how far past an
  end stop each of its faders was pushed. Trimming a pinned member back isn't heard until that
  excess is used up.
- A fader that's in no group gains no overshoot from a finger, so its joins are heard in full. The
  moves that a trim flattens against a stop come back only by `undo`, and not by an opposite trim.
- A fader that leaves its group keeps its excess until a load replaces it, so that the group can be
  made again in balance. It's trimmed no further out, nor is one that `loadtravel` put there.
- A write on a member that's past an end stop starts out there, and blends back to there. So it's
  heard late and fades early, perhaps as a single step, and old moves that the stop was hiding can
  be heard in its blend.
- A saved movement is a step, and not a ramp: a level holds until the next move.
- The console keeps no time. Time passes only as the software sends song positions, so the same
  messages always give the same curves.
- A restarted client is told from a repeat only by its ids, so each client starts them from the
  clock. One that starts from 1 may be given an old client's port, and its reply.
- A session doesn't outlive the server. The studio's software keeps the files.
- `snap` leaves a `touched` slider with its finger. A press that has landed is enough to make it use
  the latest frame played, which doesn't count against rule 8.
- Every load empties the undo history.
- `song` starts afresh even during a pass, and puts `motors` back to 10.
- The latest 100 passes can be undone. Past 1,843,200 fader-frames a song keeps fewer, down to 4.
- The server remembers the latest request of each of its 1,024 most recent senders. A repeat from a
  sender that it has forgotten is carried out again.

### Cuts
- In each frame a fader is cut or open, and a new song is all open. Cuts switch at once.
- A press belongs to the pass as a finger does, and is recorded as far as the song has played. A
  stop or a jump ends it at the song position.
- A fader's own press overrides its group's in the frames that they share, whichever came first.
- A `cutgroup` is recorded on each fader, and stays there if the group later changes. `cut` and
  `uncut` on a master change the master alone.
- A press gets a finger's refusals, in the same order, and `cutgroup` gets a ride's. But it's
  `already_touched` only if it overlaps another `cut` or `uncut` of that fader, or, for `cutgroup`,
  another `cutgroup` of that master.
- A press doesn't touch the slider. The motor follows the moves under a cut, and a finger may be on
  the slider meanwhile.
- A fader's one revised stretch covers both its changed moves and its changed cuts.
- A stretch in `loadcuts` that's empty, out of order, overlapping or outside the range is
  `out_of_order`. But a number that no song has as a frame is `bad_arguments`, as it is everywhere.

### Snapping
- `snap` takes each slider straight to the level that `curve` gives at the song position, whatever
  the motors' speed. At the end of the song, or while a pass is recording (when `undo` is refused
  with `recording`), that's the level of the frame before.
- It skips a slider that reads `touched`, and still replies `ok`. That's from when the song has
  played a finger's FROM until it has played its UNTIL, or the pass ends. Once the finger lifts, the
  slider catches up at the motors' usual speed. A ride holds only its master, so the members snap.
- It changes only where the sliders are. Their states, the song position, the motors' speed, the
  pass, its scripts and the undo history all stay as they were.

### The rest
- A stop or a jump before a finger's UNTIL lifts it where its script had it in the latest frame
  played. Its blend starts at the song position, and is finished at once. A finger that has been
  played up to its UNTIL still reaches a waypoint there.
- `stop` drops the fingers and presses that haven't landed. `locate` keeps those still ahead.
- A finger can't be scripted behind the song position, or on a slider that another has then.
- A finger may land during a blend, and starts from the blended level.
- A finger moves as fast as its script says. Only its joins with the earlier pass are smoothed.
- A blend is cut off by the end of the song.
- Motors move only while the song plays, or for a `snap`. Sliders start at 0, and a jump, a load or
  an undo leaves them be.
- A slider's state is that of the latest frame played. When a pass ends, every slider is `still`.
- `curve`, `travel`, `cuts` and `heard` show a pass that's still open as far as it has played.
- A write on a member overrides its master's ride, and a trim on a member adds to it. A ride that
  lands once that write has lifted moves the member in full, even during the write's blend.
- Only `ride` moves a group. A write, a trim or a load on a master changes the master alone.
- A fader is in one group at most, and groups can't change while a ride or a `cutgroup` is
  scripted.
- A trim can pass an end stop only if its fader is in a group when it lands. If the fader joins one
  later, the trim goes just as far as it would with no ride, and a ride adds to that in full.
- Level 0 isn't a cut: a ride upward raises a member that's at 0.
- A revised stretch is reported even if only the excess past an end stop changed.
- A setting has to stay within -32,768 to 32,767. A pass that pushes one further is discarded whole,
  with `too_far`, along with its cuts and the fingers and presses that haven't landed. The song
  position stays where it was. That goes for a ride even where a write overrides it. No other
  refusal changes anything.
- Every load, and `undo`, is refused from when a finger or a press lands until its pass ends.
- A pass adds a step to the undo history if it changes a move or a cut.
- A pass has at most 4,096 fingers and presses together.
- A datagram that doesn't begin with an id gets no reply.
