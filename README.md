# Motorized mixing faders

A UDP server that simulates a bank of motorized faders. Your software loads an old mix and sends the song position. Slow motors chase the mix, and scripted fingers overwrite a passage, trim it, or ride a whole group. The console blends each change into the earlier pass and returns the revised curves, with undo. It records each fader's cut (mute) switch beside its moves.

    stet build
    tmp/main --port 9000

It listens on 127.0.0.1 only, has no sign-in, and keeps one song in memory, which all clients share. Try this in another bash shell, where `ask` numbers each request and hides that number in the reply:

    exec 3<> /dev/udp/127.0.0.1/9000
    id=$(date +%s)000000
    ask() { echo "$((++id)) $*" >&3; dd bs=64k count=1 status=none <&3 | cut -d' ' -f1,3-; }

    ask song 2 100              # ok
    ask load 0 100 0:500        # ok
    ask load 1 100 0:1000       # ok
    ask group 0 1               # ok
    ask ride 0 10 20 4 12:+100  # ok
    ask play 15                 # ok
    ask sliders                 # ok 15 200:touched 150:driven
    ask play 100                # ok
    ask stop                    # ok 0:11:24 1:11:24
    ask curve 0 0 100           # ok 100 0:500 11:550 12:600 21:575 22:550 23:525 24:500
    ask curve 1 0 100           # ok 100 0:1000 11:1023 24:1000
    ask undo                    # ok 0:11:24 1:11:24
    ask locate 0                # ok
    ask cut 1 20 30             # ok
    ask play 100                # ok
    ask stop                    # ok 1:20:30
    ask heard 1 0 100           # ok 100 0:1000 20:0 30:1000

## The protocol
A request is one datagram of text, `ID COMMAND ARGUMENTS`, with up to 8,192 bytes after the id. The reply is `ok ID …` or `error ID REASON`, and src/refusal.stet lists the reasons.

Give each request a higher id than the last from your address and port, and wait for its reply. If none comes, send the same datagram again: you'll get the first reply, and nothing is done twice. Any other use of an old id gets `error ID stale LATEST_ID`.

So start each socket's ids from the clock, in microseconds, and not from 1. A new socket may be given the port of an old one, and the server can't tell them apart. If both send `1 undo`, the second is told `ok` and nothing is undone.

Time is counted in frames, nominally 100 a second. Faders are numbered from 0, and levels run from 0 to 1023 in equal steps of decibels. `FROM UNTIL` includes FROM, and not UNTIL.

| Command | What it does |
|-|-|
| `song FADERS FRAMES` | Starts afresh, with up to 128 faders and 360,000 frames, all open and at level 0. |
| `load FADER UNTIL FRAME:LEVEL…` | Replaces a curve from its first move up to UNTIL. Each level holds until the next move. |
| `curve FADER FROM UNTIL` | Replies `NEXT FRAME:LEVEL…`, which `load` accepts. That's 500 moves at most, so if NEXT is before UNTIL, ask again from there. |
| `loadcuts FADER FROM UNTIL FROM:UNTIL…` | Cuts (mutes) the listed stretches, which may be none, and opens the rest of that range. They come in order, and may meet. |
| `cuts FADER FROM UNTIL` | Replies `NEXT FROM:UNTIL…` with the cut stretches in order, clipped to that range, and joined where they meet. That's 500 at most, and NEXT is the start of the first one left out, or else UNTIL. `loadcuts FADER FROM` accepts the reply. |
| `heard FADER FROM UNTIL` | Replies as `curve` does, but with level 0 wherever the fader is cut. `curve` gives the moves under a cut. |
| `play UNTIL` | Plays forward from the song position, by one frame or by many. |
| `stop` | Ends the pass, and replies `FADER:FROM:UNTIL…` with the stretch that it revised on each fader, in moves or in cuts. |
| `locate FRAME` | Ends the pass with the same reply, and jumps to a frame. |
| `undo` | Takes back the latest pass, with the same reply. |
| `write FADER FROM UNTIL BLEND FRAME:LEVEL…` | Scripts a finger that overwrites a passage. |
| `trim FADER FROM UNTIL BLEND FRAME:OFFSET…` | Scripts a finger that adds to the earlier moves. |
| `ride MASTER FROM UNTIL BLEND FRAME:OFFSET…` | Scripts a finger that trims a master and all of its members. |
| `cut FADER FROM UNTIL` | Scripts a press of the fader's cut switch, which cuts those frames. |
| `uncut FADER FROM UNTIL` | Scripts a press that opens them. |
| `cutgroup MASTER FROM UNTIL` | Scripts a press that cuts a master and all of its members. A fader's own press overrides it. |
| `group MASTER MEMBER…` | Sets a master's members. With none, it dissolves the group. |
| `motors SPEED` | Sets how many levels a motor travels in a frame. That starts at 10. |
| `sliders` | Replies with the song position, and then `LEVEL:STATE` for each physical slider. The state is `still`, `driven` or `touched`. |
| `snap` | Takes each slider straight to its level in the mix at the song position, without playing. A `touched` slider stays with its finger. |

A finger lands when the song plays through FROM, and starts from the earlier pass's level. It moves in straight lines through its waypoints, which come after FROM and no later than UNTIL, and rests after the last. It lifts at UNTIL, and its change fades out over the next BLEND frames (1 to 1,000).

A press lands as a finger does, and is recorded as far as the song plays. It switches at once, and leaves the slider and the moves under it alone.

A jump, a load or an undo leaves the sliders where they are, so follow it with `snap` to see the balance. That uses the level that `curve` gives, whatever the motors' speed. At the end of the song, or once a finger or a press of the pass has landed, it uses the frame before the song position.

A fader that's in no group goes no further than its end stops, so a trim that meets one blends back from there. But one in a group that a trim or a ride has pushed past a stop remembers how far, and that's where a later finger starts from and fades back to. You only hear the part of each line that's within the end stops. So a write to 300 on a member that's 600 below the stop is silent for two thirds of its way up, and of its blend. In return, a ride that brings the group back uncovers the rest of those lines, and no step. NOTES.md has the finer rules.

## What's proved
The numbers are those of the rules in NOTES.md.

1. **Motors yield.** A slider's motor is off in every frame that a finger is on it. Where the slider goes then depends only on that finger's script and on where it found the slider, and not on the mix or the motor's speed. A `snap` leaves that slider as it is.
2. **Lag isn't recorded.** Whatever the command, neither the mix nor any reply but that to `sliders` depends on where the sliders are, or on the motors' speed.
3. **The rest stays as it was.** A whole pass changes no move outside the scripted passages and their blends, and no cut outside its presses. If it ends early, a finger that's down changes only its shorter passage and the blend from there, and one that hasn't landed changes nothing.
4. **Groups keep their balance.** A ride moves its master and the members that `group` named, and no other fader. Any two of them end a pass as far apart as they began it, counting travel past the end stops, except where a write or a trim edits one of the two. No fader is in two groups. That an opposite ride restores their levels exactly is only tested.
5. **Joins are smooth.** All of this counts travel past the end stops, so it doesn't limit how short the part that's heard may be.
   - Each frame that's played is the earlier pass with the fingers that reach it laid over it in turn, and a stop or a jump finishes their blends.
   - A finger goes over every one that had lifted when it landed, and a finger on a member goes over every ride that lands before it lifts. Nothing goes over a finger on its own fader while it's down.
   - A finger starts from what's under it, goes straight from each waypoint to the next, and blends straight back to what's under it, each to within a level. A trim on a fader that's in no group does so as far as the end stops let it.
   - No step of a blend is larger than an even share of the way back, plus 2 for rounding and any step in what's under it. That's proved for each finger by itself. That the finished curve has no jump, under several fingers or after a later ride, is only tested.
   - No finger takes a fader that's in no group past an end stop, if what's under it is within them. That's proved for each finger by itself too. That saving such a fader's curve and loading it again makes no difference is only tested.
6. **Undo is exact.** A pass that changes anything saves the mix from before it, with its moves and its cuts, and each undo restores the latest saved mix, back through as many passes as NOTES.md promises. Only `load`, `loadcuts` or a new song loses them sooner. Undo is refused only if there's none left, or a finger or a press has landed.
7. **Nothing is done twice.** A request with a new id is carried out once, and its repeat gets the same reply. Neither that nor an older id is carried out again while the sender is remembered, which is until 1,024 others have been heard from since it last was. No command is run without that check. That the check is given the right sender and id, and keeps its memory between datagrams, is only tested.
8. **Cuts and moves don't disturb each other.**
   - A pass's moves come from the earlier moves and its fingers alone, as in rule 5, and its cuts from the earlier cuts and its presses alone. But `too_far` discards both together.
   - In each frame that has been played, a fader's own press decides. Failing that, it's cut if a `cutgroup` of its group is down, and otherwise as it was. A stop or a jump records no more of a press.
   - `load` changes no cut, and `loadcuts` changes no move.
   - In each frame that no finger has a slider, its motor takes it toward the level of the moves, whether or not they're cut. That the `loadcuts` and press commands themselves leave the sliders where they are is only tested.
9. **Saved cuts load again exactly.** A page from `cuts` lists just the frames that are cut, in order and joined, and ends early only when it's full, at the start of the next cut. Loaded into any mix of that size, it's accepted and gives the same cuts in its range, and changes no others. That a full page fits in a request, and that `loadcuts` is refused for no other reason than a bad request or an open pass, are only tested.
10. **A snap isn't recorded.** It leaves the mix, the song position, the open pass, its scripts and the undo history as they were. So by rule 2, no later reply but that to `sliders` depends on it.
11. **A second snap changes nothing,** straight after the first.

These are proved too:
- A snap takes every slider that isn't `touched` to the level of its moves, cut or not, within the end stops. That's at the song position, or at the frame before if the song has ended or a finger or a press has landed. It changes no slider's state, nor the motors' speed.
- A load that's accepted sets the levels that it lists, and changes no other part of the mix. `curve` gives the mix's own levels, for any stretch of the song, and `heard` gives them with 0 wherever the fader is cut.
- The stretches that `stop`, `locate` and `undo` report include every frame whose move or cut changed. That they're no wider is only tested.
- After any command, a slider reads as `touched` just when a finger of the open pass had it in the latest frame. That the motors are off once a pass ends is only tested.
- A refused command leaves the desk as it was, unless the reason is `too_far`. That's the only reason to refuse a stop, a jump within the song, or playing on within it.
- No request makes the server panic.

The proofs start from a command that has been parsed, and end before its reply is worded. So these are only tested, by examples and by random sessions against plain models:
- parsing requests, wording replies, and that each command calls the right part of the desk
- that a valid `load`, `group`, finger or press is accepted, and which reason a refusal gives
- that `too_far` comes only when a setting is out of range
- that a slider under a finger takes the right path for its script

test/largest.stet runs the largest song over a real socket. At that size the server needs about 560 MB, or 850 MB if every pass that can be undone changes every fader's cuts too. Playing the whole hour in one request, under 4,096 rides of every fader, takes about 4 seconds, or 10 with a waypoint in every frame, and other requests wait for it. Playing one frame takes about 1 ms, or 10 under a thousand blends of every fader. The whole hour under 4,096 `cutgroup`s of every fader takes about 0.2 seconds.

## The code
main, senders, protocol and commands in src/ handle the network. desk joins the physical side (slider) to the recording side (recorder, with mix, cuts, finger, press and groups), which can't see it. The recorder's claims use the terms in rules, and joins and layers have the proofs of rule 5.
