# Reviews

## 2027-01-09, at 000ee11 (with cuts and `snap`)
**No bug found.** There are five gaps for the owner to decide, below.

### What I tried
All of it ran against the built server, over UDP.
- README.md's example and the ticket's five cases. Every reply matched.
- 3,000 random sessions (1,080,000 requests) against a separate frame-by-frame model, written after
  reading the notes and the code. They had every command, songs as short as one frame, both end
  stops, overlapping blends, regrouping, and stops, jumps and snaps in mid-pass. No reply differed.
- Odd requests: empty, not UTF-8, CRLF, tabs, two lines, malformed pairs, numbers at and past their
  limits, 8,192 and 8,193 bytes, a full datagram, and the largest id.
- Repeats, old ids, eight clients at once, clients that close before their reply, a second server on
  the port, a restart, and 103 passes followed by undos, of which 100 were accepted.
- The largest song. Loading 4.6 million moves took 1.3 s, and full pages of `curve`, `heard` and
  `cuts` loaded again exactly. Playing the hour under 4,096 rides of every fader, with a waypoint in
  nearly every frame, took 6.3 s. Memory peaked at about 840 MB. The frame in which a ride and a
  `cutgroup` of every fader landed took up to 90 ms, where README.md gives 1 ms for a usual frame.

### Gaps for the owner to decide
NOTES.md names each of these, so none is counted as a bug. The worst comes first. A request with no
reply shown is accepted.

1. **Saving and loading a group that's against an end stop loses its balance, with no warning.**
   `curve` is the only way to keep moves, and it leaves out the travel past a stop.
   - `song 2 100`, `load 0 100 0:500`, `load 1 100 0:1000`, `group 0 1`, `ride 0 0 100 1 1:+300`,
     `play 100`, `locate 0`. Now `curve 1 0 100` gives `100 0:1000 1:1023`.
   - Load that back with `load 1 100 0:1000 1:1023`. Then `ride 0 0 100 1 1:-300`, `play 100`, `stop`.
   - Fader 0 is back at 500, but fader 1 is at 723, and not 1000.
   - Should SPEC.md's promise of relative levels last from one day's session to the next?
2. **A fader that has left its group can ignore a trim.** The owner decided that a fader in no group
   "forgets its overshoot", but a later line of NOTES.md has it keep what it got in a group.
   - `song 2 100`, `load 1 100 0:1000`, `group 0 1`, `ride 0 0 100 1 1:+500`, `play 100`, `locate 0`,
     `group 0`, `trim 1 10 50 10 20:-300`, `play 100`.
   - `stop` reports `1:11:60` as revised, but `curve 1 0 100` is still `100 0:1000 1:1023`. If that
     same curve is saved and loaded before the trim, the trim takes it down to 723.
   - Should leaving a group drop the excess? Keeping it lets a group be made again in balance.
3. **Any load empties the whole undo history,** even one on another fader that changes nothing.
   - `song 2 100`, `load 0 100 0:500`, `write 0 10 20 1 11:900`, `play 100`, `stop`, `loadcuts 1 0 100`.
   - `undo` gives `error nothing_to_undo`, so the overwritten moves are gone from the console.
   - Should a load keep the history, or be a step in it?
4. **`snap` can reply `ok` and leave a slider away from the level that `curve` gives.** These are
   the two open questions in NOTES.md.
   - It skips a finger that has been played to its very end. After `song 1 100`, `load 0 100 0:800`,
     `trim 0 0 100 1 1:-100`, `play 100` and `snap`, the slider reads `0:touched`, and the mix has
     700. The ticket says "every slider". The finger holds it until a `stop` or a `locate`.
   - A press on one fader changes where another snaps. After `song 2 100`, `load 0 100 0:100 50:900`,
     `play 50` and `snap`, slider 0 is at 900. With `cut 1 5 6` before the `play`, it's at 100. The
     ticket asks for that, but rule 8 says that no press changes a slider.
5. **A repeated `undo` takes back a second pass** if 1,024 other senders were heard in between. With
   1,023 it doesn't. That takes something like a script that opens a socket for every request, while
   another client waits to retry. Is that margin enough?

I also tried `too_far`, which discards the pass on every fader, as NOTES.md says. It took 33 rides
of the whole travel in one direction, so I doubt that it would hurt anyone.
