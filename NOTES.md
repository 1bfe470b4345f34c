# Notes

## Open questions about the spec
- **What's recorded when a finger lands on a slider that lags?** Here the recording follows the
  finger's script, and starts from the level of the mix, not from where the slider happens to be.
  So it's never the slider's meeting an end stop that limits a trim or a ride.
- **Does a group keep its balance from one pass to the next?** Here it does, since the console
  remembers how far past an end stop each of its faders was pushed. The price is that trimming a
  pinned member back isn't heard until that excess is used up.
- **Should a fader that's in no group remember that too?** Here it doesn't, so its joins are heard
  in full. The price is that the moves which a trim flattens against a stop come back only by
  `undo`, and not by an opposite trim.
- **Where does a write start on a member that's past an end stop?** Here it starts out there, and
  blends back to there. So it's heard late and fades early. One ride is enough: on a member that's
  900 below the stop, a 10-frame fade up to 100 is heard as a single step, and so is a 10-frame
  blend. Old moves that the stop was hiding are heard in the blend too. Starting at the end stop
  would sound better at first, but a ride that brought the group back would then uncover a jump as
  large as the excess. A third way is to give the part that's heard at least half of each line's
  time. It would then be at most twice as steep as scripted, and the hidden part twice as now.
- **Is a saved movement a step or a ramp?** Here it's a step: a level holds until the next move.
- **Does the console keep time?** Here it doesn't. Time passes only as the software sends song
  positions, so the same messages always give the same curves.
- **How is a restarted client told from a repeat?** Here only by its ids, so README.md has each
  client start them from the clock. One that starts from 1 may be given an old client's port, and
  its reply. Forgetting senders after a few seconds would make that rarer, but would run a late
  repeat twice.
- **Should a session outlive the server?** Here it doesn't. The studio's software keeps the files.

## Rules that must always hold
1. A motor never pushes against a touching finger.
2. A motor's lag is never recorded as a move: I get the same curves however slow the motors are.
3. Everything outside an edited passage and its blend stays exactly as it was.
4. Group members keep their relative levels after hitting an end stop and returning.
5. A change starts from the earlier pass, and glides back to it, with no jump at either join. That
   includes its travel past an end stop, so a later ride can't uncover one.
6. Undo gives me back exactly the mix that I had before the pass.
7. A request that the network repeats is carried out only once.

## Other rules
- A stop or a jump lifts any finger that's down, and its blend is finished from there. That's where
  its script has it at the song position, which is one frame on from the last that was played.
- `stop` drops the fingers that haven't landed. `locate` keeps those that are still ahead.
- A finger can't be scripted behind the song position, or on a slider that another has then.
- A finger may land during a blend, and starts from the blended level.
- A finger moves as fast as its script says. Only its joins with the earlier pass are smoothed.
- A blend is cut off by the end of the song.
- Motors move only while the song plays. Sliders start at 0, and a jump or an undo leaves them be.
- A slider's state is that of the latest frame played. When a pass ends, every slider is `still`.
- `curve` shows a pass that's still open as far as it has played.
- A write on a member overrides its master's ride, and a trim on a member adds to it. A ride that
  lands once that write has lifted moves the member in full, even during the write's blend.
- Only `ride` moves a group. A write, a trim or a load on a master changes the master alone.
- A fader is in one group at most, and groups can't change while a ride is scripted.
- A trim can pass an end stop only if its fader is in a group when it lands. A fader that leaves its
  group keeps any excess that it has, and is trimmed no further out.
- Level 0 isn't a mute: a ride upward raises a member that's at 0.
- `curve` gives levels within the end stops, so loading it back forgets any excess beyond them.
  A revised stretch is reported even if only that excess changed.
- A setting has to stay within -32,768 to 32,767. A pass that pushes one further is discarded whole,
  with `too_far`, along with the fingers that haven't landed. The song position stays where it was.
  That goes for a ride even where a write overrides it. No other refusal changes anything.
- `load` and `undo` are refused from when a finger lands until its pass ends. A load empties the undo
  history, and a pass that changes nothing adds no step to it.
- The latest 100 passes can be undone. Past 1,843,200 fader-frames a song keeps fewer, down to 4.
- A pass has at most 4,096 fingers.
- The server remembers the latest request of each of its 1,024 most recent senders. A repeat from a
  sender that it has forgotten is carried out again.
- A datagram that doesn't begin with an id gets no reply.
