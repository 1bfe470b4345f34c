# Reviews

## 2027-01-09, second review, at ba5f1a7 (the same code as at 000ee11)
**One bug,** and four more gaps for the owner to decide. A request with no reply shown is accepted.

### Bug: a member that's grouped during a trim loses that trim at an end stop
- `song 2 100`, `load 0 100 0:600`, `load 1 100 0:200`, `trim 1 0 100 1 1:-100`, `play 10`,
  `group 0 1`. The faders are at 600 and 100, and the trim is still down.
- Ride them into the stop: `ride 0 20 60 1 21:-300`, `play 100`, `locate 0`.
- Ride them back: `ride 0 20 60 1 21:+300`, `play 100`, `stop`. Fader 0 is at 600 throughout.

**Right:** `curve 1 0 100` gives `100 0:200 1:100`. SPEC.md says that group members keep their
relative levels after hitting an end stop and returning, and NOTES.md that a trim on a member adds
to its master's ride. That's the reply if `group` comes before the trim, or after the trim's pass.

**Seen:** `100 0:200 1:100 21:200 61:100`. The member comes back 100 too loud, with two steps that no
finger made, and with no warning. The top stop does the same: 800, trimmed by +100 and ridden by
+300 and back, returns to 800, and not 900. A ride that stays clear of the stops returns correctly.

NOTES.md says that "a trim can pass an end stop only if its fader is in a group when it lands". I
don't think that covers this, since the trim goes nowhere near a stop, and it's the ride that passes
one. The proof of rule 4 leaves out the frames that a trim edits, as README.md says.

### Gaps for the owner to decide
These are besides the five in the review below. The worst comes first.

1. **README.md's `ask` can load part of a page, and print `ok`.** The server isn't at fault: bash's
   `echo` sends a line of over 4,096 bytes as several datagrams, and a full page can be 6,000.
   - `ask song 1 10000`, and then
     `ask load 0 10000 0:1000 $(for i in {1..499}; do echo $((1000+i)):$((100+i)); done)`.
   - `ask curve 0 1450 10000` gives `ok 10000 1450:550 1451:551`, so the last 48 moves are missing.
     Where the break falls inside a pair, I got `bad_arguments` for a valid page.
   - Should the example send one datagram, or say that it's only for short requests?
2. **A stop or a jump can record a move that was never played.** NOTES.md lifts a finger "one frame
   on from the last that was played".
   - `song 1 200`, `load 0 200 0:500`, `write 0 10 50 100 29:500 30:1023`, `play 30`. The curve is
     still `0:500`, and the slider reads `500:touched`.
   - `stop` gives `ok 0:30:130`, and the curve now leaps to 1023 at frame 30 and fades for a second.
   - Should stopping just before a move keep it out of the mix?
3. **`song` wipes an open pass, the mix and the undo history, and replies `ok`,** at a point where
   `load` is refused with `recording`. All clients share the song, so a second tool that opens one as
   it starts destroys the first's unsaved work. It also puts `motors` back to 10, which README.md
   doesn't spell out. Should `song` be refused during a pass?
4. **The largest song keeps 4 undos, however small the passes.** After 200 trims of half a second
   each on `song 128 360000`, the fifth `undo` gave `nothing_to_undo`, with only 140 MB in use. With
   64 faders it keeps 8. NOTES.md gives that limit. Is it enough for an hour's session?

### What I tried
All of it ran against the built server, over UDP. The first review's model was written from the code,
so I used none, and compared the server with itself and with SPEC.md.
- 2,000 random sessions, half with regrouping in mid-pass. Each was run again frame by frame among
  snaps and refused requests, upside down, scripted in another order, and on other faders of 128. A
  fifth were also moved to the end of an hour. All gave the same moves, cuts and revised stretches.
  In each, a last ride and its opposite cancelled, and every pass was undone exactly.
- Groups made before, during and after a trim, by hand, which found the bug.
- 300,000 requests with up to two characters changed or numbers put in. Each got `ok` or `error`.
- Two addresses with the same port and id, and 1,000 repeats of a long `play`, sent while it ran.
- The undo limit at five sizes of song. On the largest: hundreds of jumps, playing frame by frame
  under 4,096 long scripts (about 0.5 ms a frame), and 15 new songs in a row, which leaked no memory.

## 2027-01-09, at 000ee11 (with cuts and `snap`)
**No bug found.** There are five gaps for the owner to decide, below.

### What I tried
All of it ran against the built server, over UDP.
- README.md's example and the ticket's five cases. Every reply matched.
- 3,000 random sessions (1,080,000 requests) against a separate frame-by-frame model, written after
  reading the notes and the code. They had every command, songs as short as one frame, both end
  stops, overlapping blends, regrouping, and stops, jumps and snaps in mid-pass. No reply differed.
- Odd requests: empty, not UTF-8, CRLF, tabs, two lines, malformed pairs, numbers at and past their
  limits, 8,192 and 8,193 bytes, a full datagram, and the largest id.
- Repeats, old ids, eight clients at once, clients that close before their reply, a second server on
  the port, a restart, and 103 passes followed by undos, of which 100 were accepted.
- The largest song. Loading 4.6 million moves took 1.3 s, and full pages of `curve`, `heard` and
  `cuts` loaded again exactly. Playing the hour under 4,096 rides of every fader, with a waypoint in
  nearly every frame, took 6.3 s. Memory peaked at about 840 MB. The frame in which a ride and a
  `cutgroup` of every fader landed took up to 90 ms, where README.md gives 1 ms for a usual frame.

### Gaps for the owner to decide
NOTES.md names each of these, so none is counted as a bug. The worst comes first. A request with no
reply shown is accepted.

1. **Saving and loading a group that's against an end stop loses its balance, with no warning.**
   `curve` is the only way to keep moves, and it leaves out the travel past a stop.
   - `song 2 100`, `load 0 100 0:500`, `load 1 100 0:1000`, `group 0 1`, `ride 0 0 100 1 1:+300`,
     `play 100`, `locate 0`. Now `curve 1 0 100` gives `100 0:1000 1:1023`.
   - Load that back with `load 1 100 0:1000 1:1023`. Then `ride 0 0 100 1 1:-300`, `play 100`, `stop`.
   - Fader 0 is back at 500, but fader 1 is at 723, and not 1000.
   - Should SPEC.md's promise of relative levels last from one day's session to the next?
2. **A fader that has left its group can ignore a trim.** The owner decided that a fader in no group
   "forgets its overshoot", but a later line of NOTES.md has it keep what it got in a group.
   - `song 2 100`, `load 1 100 0:1000`, `group 0 1`, `ride 0 0 100 1 1:+500`, `play 100`, `locate 0`,
     `group 0`, `trim 1 10 50 10 20:-300`, `play 100`.
   - `stop` reports `1:11:60` as revised, but `curve 1 0 100` is still `100 0:1000 1:1023`. If that
     same curve is saved and loaded before the trim, the trim takes it down to 723.
   - Should leaving a group drop the excess? Keeping it lets a group be made again in balance.
3. **Any load empties the whole undo history,** even one on another fader that changes nothing.
   - `song 2 100`, `load 0 100 0:500`, `write 0 10 20 1 11:900`, `play 100`, `stop`, `loadcuts 1 0 100`.
   - `undo` gives `error nothing_to_undo`, so the overwritten moves are gone from the console.
   - Should a load keep the history, or be a step in it?
4. **`snap` can reply `ok` and leave a slider away from the level that `curve` gives.** These are
   the two open questions in NOTES.md.
   - It skips a finger that has been played to its very end. After `song 1 100`, `load 0 100 0:800`,
     `trim 0 0 100 1 1:-100`, `play 100` and `snap`, the slider reads `0:touched`, and the mix has
     700. The ticket says "every slider". The finger holds it until a `stop` or a `locate`.
   - A press on one fader changes where another snaps. After `song 2 100`, `load 0 100 0:100 50:900`,
     `play 50` and `snap`, slider 0 is at 900. With `cut 1 5 6` before the `play`, it's at 100. The
     ticket asks for that, but rule 8 says that no press changes a slider.
5. **A repeated `undo` takes back a second pass** if 1,024 other senders were heard in between. With
   1,023 it doesn't. That takes something like a script that opens a socket for every request, while
   another client waits to retry. Is that margin enough?

I also tried `too_far`, which discards the pass on every fader, as NOTES.md says. It took 33 rides
of the whole travel in one direction, so I doubt that it would hurt anyone.
