# Motorized mixing faders

A UDP server that simulates a bank of motorized faders. Your software loads an old mix and sends the song position. Slow motors chase the mix, and scripted fingers overwrite a passage, trim it, or ride a whole group. The console blends each change into the earlier pass and returns the revised curves, with undo. It records each fader's cut (mute) switch beside its moves.

    stet build
    tmp/main --port 9000

It listens on 127.0.0.1 only, has no sign-in, and keeps one song in memory, which all clients share. Try this in another bash shell, where `ask` numbers each request and hides that number in the reply:

    exec 3<> /dev/udp/127.0.0.1/9000
    id=$(date +%s)000000
    ask() {
      id=$((id + 1))
      echo "$id $*" | dd obs=64k status=none >&3  # dd gathers it into one datagram.
      dd bs=64k count=1 status=none <&3 | cut -d' ' -f1,3-
    }

    ask song 2 100              # ok
    ask load 0 100 0:500        # ok
    ask load 1 100 0:1000       # ok
    ask group 0 1               # ok
    ask ride 0 10 20 4 12:+100  # ok
    ask play 15                 # ok
    ask sliders                 # ok 15 200:touched 150:driven
    ask play 100                # ok
    ask stop                    # ok 0:11:24 1:11:24
    ask curve 0 0 100           # ok 100 0:500 11:550 12:600 21:575 22:550 23:525 24:500
    ask curve 1 0 100           # ok 100 0:1000 11:1023 24:1000
    ask undo                    # ok 0:11:24 1:11:24
    ask locate 0                # ok
    ask cut 1 20 30             # ok
    ask play 100                # ok
    ask stop                    # ok 1:20:30
    ask heard 1 0 100           # ok 100 0:1000 20:0 30:1000

## The protocol
A request is one datagram of text, `ID COMMAND ARGUMENTS`, with up to 8,192 bytes after the id. The reply is `ok ID …` or `error ID REASON`, and src/refusal.stet lists the reasons.

Give each request a higher id than the last from your address and port, and wait for its reply. If none comes, send the same datagram again: you'll get the first reply, and nothing is done twice. Any other use of an old id gets `error ID stale LATEST_ID`.

So start each socket's ids from the clock, in microseconds, and not from 1. A new socket may be given the port of an old one, and the server can't tell them apart. If both send `1 undo`, the second is told `ok` and nothing is undone.

Time is counted in frames, nominally 100 a second. Faders are numbered from 0, and levels run from 0 to 1023 in equal steps of decibels. `FROM UNTIL` includes FROM, and not UNTIL.

| Command | What it does |
|-|-|
| `song FADERS FRAMES` | Starts afresh, with up to 128 faders and 360,000 frames, all open and at level 0. It does so even during a pass, which is lost with the old mix and its undo history, and it puts `motors` back to 10. |
| `load FADER UNTIL FRAME:LEVEL…` | Replaces a curve from its first move up to UNTIL. Each level holds until the next move. |
| `curve FADER FROM UNTIL` | Replies `NEXT FRAME:LEVEL…`, which `load` accepts. That's 500 moves at most, so if NEXT is before UNTIL, ask again from there. |
| `travel FADER FROM UNTIL` | Replies as `curve` does, but gives each level as far past its end stop as it was pushed. |
| `loadtravel FADER UNTIL FRAME:LEVEL…` | Works as `load` does, but takes levels from -32768 to 32767, and so a page from `travel`. The fader needn't be in a group. |
| `loadcuts FADER FROM UNTIL FROM:UNTIL…` | Cuts (mutes) the listed stretches, which may be none, and opens the rest of that range. They come in order, and may meet. |
| `cuts FADER FROM UNTIL` | Replies `NEXT FROM:UNTIL…` with the cut stretches in order, clipped to that range, and joined where they meet. That's 500 at most, and NEXT is the start of the first one left out, or else UNTIL. `loadcuts FADER FROM` accepts the reply. |
| `heard FADER FROM UNTIL` | Replies as `curve` does, but with level 0 wherever the fader is cut. `curve` gives the moves under a cut. |
| `play UNTIL` | Plays forward from the song position, by one frame or by many. |
| `stop` | Ends the pass, and replies `FADER:FROM:UNTIL…` with the stretch that it revised on each fader, in moves or in cuts. |
| `locate FRAME` | Ends the pass with the same reply, and jumps to a frame. |
| `undo` | Takes back the latest pass, with the same reply. |
| `write FADER FROM UNTIL BLEND FRAME:LEVEL…` | Scripts a finger that overwrites a passage. |
| `trim FADER FROM UNTIL BLEND FRAME:OFFSET…` | Scripts a finger that adds to the earlier moves. |
| `ride MASTER FROM UNTIL BLEND FRAME:OFFSET…` | Scripts a finger that trims a master and all of its members. |
| `cut FADER FROM UNTIL` | Scripts a press of the fader's cut switch, which cuts those frames. |
| `uncut FADER FROM UNTIL` | Scripts a press that opens them. |
| `cutgroup MASTER FROM UNTIL` | Scripts a press that cuts a master and all of its members. A fader's own press overrides it. |
| `group MASTER MEMBER…` | Sets a master's members. With none, it dissolves the group. |
| `motors SPEED` | Sets how many levels a motor travels in a frame. That starts at 10. |
| `sliders` | Replies with the song position, and then `LEVEL:STATE` for each physical slider. The state is `still`, `driven` or `touched`. |
| `snap` | Takes each slider straight to its level in the mix at the song position, without playing. A `touched` slider stays with its finger. |

**Save a mix with `travel` and `cuts`,** and restore it with `loadtravel` and `loadcuts`. Keep a note of your groups too, and make them again with `group`. `curve` and `heard` leave out the travel past an end stop, so a group that's saved with them loses its balance there.

A finger lands when the song plays through FROM, and starts from the earlier pass's level. It moves in straight lines through its waypoints, which come after FROM and no later than UNTIL, and rests after the last. It lifts at UNTIL, and its change fades out over the next BLEND frames (1 to 1,000). A stop or a jump before UNTIL lifts it where its script had it in the latest frame played, and its blend starts at the song position.

A press lands as a finger does, and is recorded as far as the song plays. It switches at once, and leaves the slider and the moves under it alone.

A jump, a load or an undo leaves the sliders where they are, so follow it with `snap` to see the balance. That uses the level that `curve` gives, whatever the motors' speed. At the end of the song, or once a finger or a press of the pass has landed, it uses the frame before the song position.

A fader that's in no group goes no further than its end stops, so a trim that meets one blends back from there. If it's grouped during that trim, the stops still limit the trim, and a ride adds to it in full. A fader in a group that a trim or a ride has pushed past a stop remembers how far, and that's where a later finger starts from and fades back to. You only hear the part of each line that's within the end stops. So a write to 300 on a member that's 600 below the stop is silent for two thirds of its way up, and of its blend. In return, a ride that brings the group back uncovers the rest of those lines, and no step. A fader that leaves its group still remembers how far it was pushed, until a load replaces that. NOTES.md has the finer rules.

## What's proved
The numbers are those of the rules in NOTES.md. Every proof starts from a parsed command, and ends before its reply is worded. What's only tested is named with its rule, or in the last list.

Rules 4 and 5 count a group's travel past the end stops, which isn't heard, and which only `travel` shows. What's said of `load` goes for `loadtravel` too.

1. **Motors yield.** A slider's motor is off while a finger is on it, even for a `snap`. Where the slider goes then depends only on the finger's script and on where the finger found it.
2. **Lag isn't recorded.** The sliders' places and the motors' speed make no difference to the mix, or to any reply except that to `sliders`.
3. **The rest stays as it was.** A pass changes no move outside its fingers' passages and blends, and no cut outside its presses. If it ends early, each passage ends there too, and its blend starts there. A finger that hasn't landed changes nothing.
4. **Groups keep their balance.** A ride moves its master and the members that `group` named, and no other fader. Any two of them end a pass as far apart as they began it, except where a write or a trim edits one of the two. No fader is in two groups. That an opposite ride restores their levels exactly is only tested.
5. **Joins are smooth.** Fingers are laid over the earlier pass one on top of another, and a stop or a jump finishes their blends. "What's under" a finger is the earlier pass with the lower fingers laid on it.
   - A finger goes on top of those that had lifted when it landed. A finger on a member also goes on top of any ride that lands before it lifts. But a trim that landed on a fader in no group goes under every ride. Apart from that, a finger that's down is the top one on its own fader.
   - A finger starts from what's under it, goes straight from waypoint to waypoint, and blends straight back, all to within a level. On a fader in no group, the end stops limit a trim.
   - No step of a blend is larger than an even share of the way back, plus 2 for rounding, plus any step in what's under it.
   - On a fader that's in no group when a finger lands, and is within its end stops then, that finger stays within them wherever what's under it does.
   - Those last three are proved for one finger at a time. That the finished curve has no jump, under several fingers or after a later ride, is only tested.
   - You can still hear a step: if the script has a very short line or blend, or if most of one is past an end stop.
6. **Undo is exact.** Each undo restores the moves and cuts from before the latest pass that changed any. That goes back 100 passes, or as few as 4 in the largest songs, but never past a `load`, a `loadcuts` or a new song. Undo is refused only if there's none left, or a finger or a press has landed.
7. **Nothing is done twice.** A request with a higher id than its sender's last is carried out once, and its repeat gets the same reply. An older id isn't carried out. That holds until the sender is forgotten, which is when 1,024 others have been heard from since its last datagram. No command is run without this check. That the check is given the right sender and id, and keeps its memory between datagrams, is only tested.
8. **Cuts and moves don't disturb each other.**
   - A pass's moves come only from the earlier moves and its fingers, and its cuts only from the earlier cuts and its presses. But `too_far` discards both together.
   - In each frame that's played, a fader's own press decides whether it's cut. With none, it's cut if a `cutgroup` of its group is down, and otherwise stays as it was. A stop or a jump ends a press.
   - `load` changes no cut, and `loadcuts` changes no move.
   - As the song plays, a slider with no finger on it follows the moves, cut or not. That the `loadcuts` and press commands move no slider is only tested. A press that has landed does change which frame `snap` uses, as below.
9. **Saved cuts load again exactly.** A page from `cuts` lists just the frames that are cut, in order and joined. It ends early only when it's full, at the start of the next cut. Loading it into any song of that size gives the same cuts in its range, and changes no others. That a full page fits in a request, and that only an open pass gets it refused, are only tested.
10. **A snap isn't recorded.** It leaves the mix, the song position, the open pass, its scripts and the undo history as they were. So by rule 2, it affects no later reply except that to `sliders`.
11. **A second snap changes nothing,** straight after the first.
12. **Saved travel loads again exactly.** Any song of that size takes a page from `travel`, and then has the same settings in its range, however far past an end stop. That later passes then give the same moves, that a full page fits in a request, and that only an open pass gets it refused, are only tested.
13. **A ride moves every member in full.** In each frame, a member has what its writes and trims would give it with no ride, plus all that the rides add to its master, though a write still starts from the level that it found. That holds whenever the group was made, and wherever the pass ends. It leaves out only a frame that has both a ride and a write on that member, or their blends, where the write hadn't lifted when the ride landed.
14. **Only what was played is recorded.** A write, a trim or a ride that a stop or a jump lifts early blends back from where its script had it in the latest frame played. One that has been played up to its UNTIL isn't changed.

These are proved too:
- A snap takes every slider that isn't `touched` to the level that `curve` gives at the song position. It uses the frame before if the song has ended, or if a finger or a press has landed on any fader. It changes no slider's state, nor the motors' speed.
- A load that's accepted sets the levels that it lists, and changes no other part of the mix. `travel` gives the mix's levels, `curve` gives them within the end stops, and `heard` gives those with 0 wherever the fader is cut.
- The stretches that `stop`, `locate` and `undo` report include every frame whose move or cut changed. That they're no wider is only tested.
- After any command, a slider reads as `touched` just when a finger of the open pass had it in the latest frame played. That the motors are off once a pass ends is only tested.
- A refused command changes nothing, unless the reason is `too_far`, which discards the pass. Once there's a song, that's the only reason to refuse a stop, a jump within the song, or playing on within it.
- No request makes the server panic.

These are only tested, by examples and by random sessions against plain models:
- parsing requests, wording replies, and that each command calls the right proved code
- that a valid `load`, `group`, finger or press is accepted, and which reason a refusal gives
- that `too_far` comes only when a fader is pushed further than the console can remember
- that a slider under a finger takes the right path for its script
- that saving and loading the curve of a fader that has never been past an end stop makes no difference to later passes

test/ask.sh runs the example above, and sends requests of up to the largest size through its `ask`. test/largest.stet runs the largest song over a real socket. At that size the server needs about 560 MB, or 850 MB if every pass that can be undone changes every fader's cuts too. Playing the whole hour in one request, under 4,096 rides of every fader, takes about 4 seconds, or 10 with a waypoint in every frame, and other requests wait for it. Playing one frame takes about 1 ms, or 10 under a thousand blends of every fader. The whole hour under 4,096 `cutgroup`s of every fader takes about 0.2 seconds.

## The code
main, senders, protocol and commands in src/ handle the network. desk joins the physical side (slider) to the recording side (recorder, with mix, cuts, finger, press and groups), which can't see it. The recorder's claims use the terms in rules, and joins and lemmas have the proofs of rules 5, 13 and 14.
