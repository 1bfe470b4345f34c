# Motorized mixing faders

This is a UDP server that simulates a mixing console with motorized faders, for a studio that's restoring old mixes. Your software loads a mix and sends the song position. Slow motors make the sliders follow the mix, while scripted fingers overwrite a passage, trim it, or move a whole group. The console joins each change smoothly to what was there, and returns the revised mix, with undo. It also records each fader's cut (mute) switch.

## The console's words
- A **frame** is the unit of time, nominally a hundredth of a second. The console has no clock, so time passes only when you send `play`.
- A **level** runs from 0 to 1023 in equal steps of decibels. Those two limits are the **end stops**.
- A **fader** is one channel, numbered from 0. Its **curve** is its level through the song, written as **moves** such as `12:600`, which sets level 600 from frame 12 until the next move. Its **slider** is the physical knob, which may lag behind the curve.
- The **mix** is every fader's curve and cuts.
- A **group** is a master fader and its members.
- A **pass** is all that's played until the song stops or jumps. It's recorded over the mix that the earlier passes left, and is undone as a whole.
- A **finger** is a script for touching one slider. It **lands** when the song plays through its first frame, moves through its waypoints, and **lifts**. A **write** replaces the curve, a **trim** adds to it, and a **ride** trims a whole group from its master.
- A **blend** is the frames after a finger lifts, in which its change fades out.
- A **press** is a script for holding a cut switch.
- **Travel** is how far a fader has been pushed past an end stop. You can't hear it, but the console remembers it, so that a group comes back in balance.

## Try it
Build the server, and start it:

    stet build
    tmp/main --port 9000

It listens on 127.0.0.1 only, and has no sign-in. It keeps one song, which all clients share, and keeps it only in memory.

In another bash shell, open a socket and define `ask`. It numbers a request, sends it, and prints the reply without that number.

    exec 3<> /dev/udp/127.0.0.1/9000
    id=$(date +%s)000000
    ask() {
      id=$((id + 1))
      echo "$id $*" | dd obs=64k status=none >&3  # dd gathers it into one datagram.
      dd bs=64k count=1 status=none <&3 | cut -d' ' -f1,3-
    }

Each line below shows its reply as a comment. Start a song with 2 faders and 100 frames, load a steady level on each fader, and make fader 0 the master of fader 1.

    ask song 2 100              # ok
    ask load 0 100 0:500        # ok
    ask load 1 100 0:1000       # ok
    ask group 0 1               # ok

Script a ride that lands at frame 10, has raised the group by 100 at frame 12, lifts at frame 20, and blends out over 4 frames. Play into it, and look at the sliders. The finger has the first, the motor has the second, and both are far behind the mix.

    ask ride 0 10 20 4 12:+100  # ok
    ask play 15                 # ok
    ask sliders                 # ok 15 200:touched 150:driven

Finish the pass. `stop` says which frames it revised on each fader. The curves show none of the sliders' lag, and fader 1 has met its end stop.

    ask play 100                # ok
    ask stop                    # ok 0:11:24 1:11:24
    ask curve 0 0 100           # ok 100 0:500 11:550 12:600 21:575 22:550 23:525 24:500
    ask curve 1 0 100           # ok 100 0:1000 11:1023 24:1000

Go back to the start, and mute fader 1 for ten frames in a second pass.

    ask locate 0                # ok
    ask cut 1 20 30             # ok
    ask play 100                # ok
    ask stop                    # ok 1:20:30
    ask heard 1 0 100           # ok 100 0:1000 11:1023 20:0 30:1000

Overwrite part of fader 0 in a third pass, and then take that pass back.

    ask locate 0                # ok
    ask write 0 40 60 4 42:300  # ok
    ask play 100                # ok
    ask stop                    # ok 0:41:64
    ask undo                    # ok 0:41:64

To save the mix, keep each fader's replies to `travel` and `cuts`. Don't save it with `curve` or `heard`, which leave out the travel, so that a group would lose its balance. No command lists the groups, so keep your own note of them.

    ask travel 0 0 100          # ok 100 0:500 11:550 12:600 21:575 22:550 23:525 24:500
    ask travel 1 0 100          # ok 100 0:1000 11:1050 12:1100 21:1075 22:1050 23:1025 24:1000
    ask cuts 0 0 100            # ok 100
    ask cuts 1 0 100            # ok 100 20:30

To load it again, start a new song, send those replies back, and make the group again. It sounds as it did.

    ask song 2 100              # ok
    ask loadtravel 0 100 0:500 11:550 12:600 21:575 22:550 23:525 24:500        # ok
    ask loadtravel 1 100 0:1000 11:1050 12:1100 21:1075 22:1050 23:1025 24:1000 # ok
    ask loadcuts 0 0 100        # ok
    ask loadcuts 1 0 100 20:30  # ok
    ask group 0 1               # ok
    ask heard 1 0 100           # ok 100 0:1000 11:1023 20:0 30:1000

The sliders of a new song are at 0, and a jump, a load or an undo doesn't move them. Use `snap` to take them straight to the mix, and see its balance at frame 15.

    ask locate 15               # ok
    ask sliders                 # ok 15 0:still 0:still
    ask snap                    # ok
    ask sliders                 # ok 15 600:still 1023:still

## The protocol
A request is one datagram of text, `ID COMMAND ARGUMENTS`. The reply is `ok ID …` or `error ID REASON`. A datagram that doesn't begin with an id gets no reply.

Give each request a higher id than the last from your address and port, and wait for its reply. If none comes, send the same datagram again: you'll get the first reply, and nothing is done twice. That holds until 1,024 other senders have been heard from since your last datagram. The server then forgets you, and would carry out a repeat.

Start each socket's ids from the clock, in microseconds, and not from 1. A new socket may be given the port of an old one, and the server can't tell them apart. If both send `1 undo`, the second is told `ok` and nothing is undone.

### Commands
`FROM UNTIL` includes the frame FROM, and not UNTIL.

| Command | What it does |
|-|-|
| `song FADERS FRAMES` | Starts afresh, with up to 128 faders and 360,000 frames, all uncut and at level 0. It does so even during a pass, which is lost with the old mix, its groups and its undo history. It puts `motors` back to 10. |
| `load FADER UNTIL FRAME:LEVEL…` | Replaces a curve, and any travel, from its first move up to UNTIL. |
| `loadtravel FADER UNTIL FRAME:LEVEL…` | Works as `load` does, but takes levels from -32768 to 32767, and so a reply from `travel`. The fader needn't be in a group. |
| `loadcuts FADER FROM UNTIL FROM:UNTIL…` | Cuts the listed stretches, which may be none, and opens the rest of that range. They come in order, and may meet. |
| `curve FADER FROM UNTIL` | Replies with a page, `NEXT FRAME:LEVEL…`, which `load` accepts. That's 500 moves at most, so if NEXT is before UNTIL, ask again from there. Cuts make no difference to it. |
| `travel FADER FROM UNTIL` | Replies as `curve` does, but each level includes its travel. |
| `heard FADER FROM UNTIL` | Replies as `curve` does, but with level 0 wherever the fader is cut. |
| `cuts FADER FROM UNTIL` | Replies with a page, `NEXT FROM:UNTIL…`, of the cut stretches in order, clipped to that range, and joined where they meet. That's 500 at most, and NEXT is the start of the first one left out, or else UNTIL. `loadcuts FADER FROM` accepts the page. |
| `play UNTIL` | Plays forward from the song position, by one frame or by many. |
| `stop` | Ends the pass, and replies `FADER:FROM:UNTIL…` with one stretch for each fader that it revised, which covers the changes to both its moves and its cuts. It drops the fingers and presses that haven't landed. |
| `locate FRAME` | Ends the pass with the same reply, and jumps to a frame. It keeps the fingers and presses that haven't landed, if they're still ahead. |
| `undo` | Takes back the latest pass that changed a move or a cut, with the same reply. You can go back 100 passes, or as few as 4 in the largest songs. Each of the three loads empties that history. |
| `write FADER FROM UNTIL BLEND FRAME:LEVEL…` | Scripts a finger that overwrites a passage. |
| `trim FADER FROM UNTIL BLEND FRAME:OFFSET…` | Scripts a finger that adds to the earlier moves. An offset is from -1023 to 1023. |
| `ride MASTER FROM UNTIL BLEND FRAME:OFFSET…` | Scripts a finger that trims a master and all of its members. |
| `cut FADER FROM UNTIL` | Scripts a press that cuts those frames. |
| `uncut FADER FROM UNTIL` | Scripts a press that opens them. |
| `cutgroup MASTER FROM UNTIL` | Scripts a press that cuts a master and all of its members. A fader's own press overrides it, whichever came first. |
| `group MASTER MEMBER…` | Sets a master's members. With none, it dissolves the group. |
| `motors SPEED` | Sets how many levels a motor moves in a frame, from 1 to 1023. |
| `sliders` | Replies with the song position, and then `LEVEL:STATE` for each slider. The state is `still`, `driven` by its motor, or `touched` by a finger. |
| `snap` | Takes each slider that isn't `touched` straight to the level that `curve` gives at the song position, whatever the motors' speed. It uses the frame before if the song has ended, or if any finger or press of the pass has landed. |

A finger starts at FROM, from the level that the mix has there. It moves in straight lines through its waypoints, which come after FROM and no later than UNTIL, and rests after the last. It lifts at UNTIL, and its blend takes the next BLEND frames, from 1 to 1,000. A stop or a jump before UNTIL lifts it where its script had it in the latest frame played. Its blend then starts at the song position, and is recorded at once.

A press lands as a finger does, and is recorded as far as the song plays. It switches at once, and leaves the slider and the moves under it alone.

Only a fader in a group gains travel from a finger. One that's in no group goes no further than its end stops, so a trim that meets a stop blends back from there. NOTES.md has the finer rules.

### Refusals
| Reason | What it means |
|-|-|
| `stale LATEST_ID` | The id isn't higher than your latest, and this isn't a repeat of that request. |
| `too_large` | There are more than 8,192 bytes after the id. |
| `unknown_command` | The command is missing or unknown, or the request isn't UTF-8. |
| `bad_arguments` | There are too many arguments or too few, or one isn't a number in its range, or `group` names a fader twice. |
| `no_song` | No song has been started. |
| `no_such_fader` | The song doesn't have that fader. |
| `past_end` | A frame is beyond the end of the song. |
| `out_of_order` | FROM isn't before UNTIL, or the listed moves, waypoints or cuts are out of order or outside that range. A cut that's empty, or overlaps another, counts too. |
| `passed` | The song position is already beyond the frame to play to, or the frame to land at. |
| `recording` | A load or an undo came after a finger or a press had landed, and before its pass ended. |
| `already_touched` | Another finger has that slider, or another press has that switch, in some of those frames. `cut` and `uncut` share a switch, and a master has a second one for `cutgroup`. |
| `too_many_fingers` | The pass already has 4,096 fingers and presses together. |
| `not_a_master` | A `ride` or a `cutgroup` names a fader that has no members. |
| `already_grouped` | `group` names a fader that's in another group. |
| `riding` | `group` came while the pass has a `ride` or a `cutgroup`, whether or not that has landed. |
| `nothing_to_undo` | The undo history is empty. |
| `too_far` | A `play`, `stop` or `locate` would push a level, with its travel, outside -32768 to 32767. The whole pass is discarded, along with its cuts and the scripts that haven't landed. The song position stays where it was. |

Only `too_far` changes anything.

## What's proved
`stet prove` proves that no request makes the server panic. It also proves the rules below for every input, from when a command has been parsed until its reply is worded.

**Sliders**
- A motor is off while a finger is on its slider, even for a `snap`. Where the slider goes then depends only on the finger's script, and on where the finger found it.
- As the song plays, any other slider follows its curve, cut or not.
- Where the sliders are and how fast the motors go make no difference to the mix, or to any reply except that to `sliders`.
- A slider reads as `touched` just when a finger of the open pass had it in the latest frame played.
- `snap` takes the sliders where the table says. It changes nothing but where they are, and a second one straight after it changes nothing at all.

**Passes**
- A pass changes no move outside its fingers' passages and blends, and no cut outside its presses. A finger or a press that hasn't landed changes nothing.
- A finger that's lifted early goes no further than was played, and blends from the song position. One that has been played up to its UNTIL isn't changed.
- The stretches that `stop`, `locate` and `undo` report include every frame that changed.
- An undo restores exactly the moves and cuts from before its pass, as far back as the table says. It's refused only if there's none left, or if a finger or a press has landed.

**Joins**

Fingers are laid over the earlier mix, one on top of another. These rules are about one finger and what's under it, and they count travel.
- A finger starts from what's under it, goes straight from waypoint to waypoint, and blends straight back, all to within a level. On a fader in no group, the end stops limit a trim.
- No step of a blend is larger than an even share of the way back, plus 2 for rounding, plus any step in what's under it.
- If a finger lands on a fader that's in no group and has no travel there, it stays within the end stops wherever what's under it does.
- A finger goes over those that had lifted when it landed. A finger on a member also goes over any ride that lands before it lifts, except that a trim that landed in no group goes under every ride. Apart from that, a finger that's down is the top one on its own fader.

You can still hear a step if a script has a very short line or blend, or if most of one is past an end stop.

**Groups**
- No fader is in two groups. A ride moves its master and the members that `group` named, and no other fader.
- Counting travel, any two faders of a group end a pass as far apart as they began it, except where a write or a trim edits one of them.
- A member gets all that the rides add to its master, on top of what its own writes and trims give it, though a write still starts from the level that it found. This leaves out the frames that a ride shares with a write on that member, blends included, if the write hadn't lifted when the ride landed.

**Cuts**
- A pass's moves come only from the earlier moves and its fingers, and its cuts only from the earlier cuts and its presses.
- In each frame that's played, a fader's own press decides whether it's cut. With none, it's cut if a `cutgroup` of its group is down, and otherwise stays as it was.

**Saving and loading**
- A load that's accepted gives its range the levels or the cuts that it lists, and changes no other part of the mix.
- `travel` gives the mix's levels with their travel, `curve` gives them within the end stops, and `heard` gives those with 0 wherever the fader is cut. `cuts` lists just the frames that are cut, in order and joined. A page ends early only when it's full.
- A page from `travel` or `cuts` that's loaded into any mix of the same size gives exactly the same levels and travel, or the same cuts, in its range.

**Requests**
- While a sender is remembered, each of its new requests is carried out once, a repeat gets the same reply, and an older id isn't carried out. No command is run without this check.
- A refused command leaves the song as it was, unless the reason is `too_far`, which discards the pass. Once there's a song, that's the only reason to refuse a stop, a jump within the song, or playing on within it.

## What's only tested
`stet test --scripts` checks these by examples, and by random sessions, some of them against a plain model.
- Requests are parsed and replies are worded correctly, and each command calls the right proved code.
- The check for repeats is given the right sender and id, and keeps its memory between datagrams.
- A valid load, group, finger or press is accepted, and each refusal gives the right reason. That includes `too_far`, which comes only when a fader is pushed further than the console can remember.
- A slider under a finger takes the right path for its script. Presses and `loadcuts` move no slider, and the motors are off once a pass ends.
- The finished curve has no jump under several fingers, or after a later ride.
- An opposite ride restores a group's levels exactly.
- The stretches that `stop`, `locate` and `undo` report are no wider than the changes.
- A full page fits in a request, and only an open pass gets a saved page refused.
- Later passes give the same moves after a save with `travel` as without it. So they do after a save with `curve`, for a fader that has never had any travel.

test/ask.sh runs the example above, and sends requests of up to the largest size through its `ask`. test/largest.stet runs the largest song over a real socket.

## Time and memory
These were measured by hand on the largest song, which is an hour of 128 faders. No proof or test checks them. While one request runs, the others wait.

| Job | What it takes |
|-|-|
| Holding the song and its undo history | About 560 MB, or 850 MB if every pass changes every fader's cuts too |
| Playing one frame | About 1 ms, or 10 ms under a thousand blends of every fader |
| Playing the hour under 4,096 rides of every fader | About 4 seconds, or 10 with a waypoint in every frame |
| Playing the hour under 4,096 `cutgroup`s of every fader | About 0.2 seconds |

## The code
| In src/ | What it has |
|-|-|
| main, senders | The socket, and the check for repeats |
| protocol, commands, refusal | Parsing a request, carrying it out, and wording its reply |
| desk, slider | The physical side, which follows the recorder. The recorder can't see it |
| recorder | Passes and undo. Its part layers orders the fingers, rules has the terms of its claims, and lemmas has its proofs |
| mix, cuts | The curves and the cuts |
| finger, press, passage | The scripts, and where and when they act. joins has the proofs about one finger |
| groups, units | Which faders follow which master, and the ranges of the numbers |

The tests in src/commands/ send requests as text, with a file for each subject. desk.tests has the plain model, and main.tests runs the server on a simulated network.
