import ./commands/studio { Studio, studio_after, studio_with_group }
import ./press { Action }

// ## Playing

test "a motor chases the mix at its own speed, and stops when it gets there" {
  var studio = studio_after(["song 2 100", "load 0 100 0:95 20:50", "load 1 100 0:1000", "play 5"])
  expect studio.ask("sliders") == "ok 5 50:driven 50:driven"
  studio.do(["play 20"])
  expect studio.ask("sliders") == "ok 20 95:still 200:driven"
  studio.do(["motors 3", "play 22"])
  expect studio.ask("sliders") == "ok 22 89:driven 206:driven"
}

test "after a jump, a slider has to travel to its new level" {
  var studio = studio_after(["song 1 100", "load 0 100 0:20 50:900", "play 10", "locate 60"])
  expect studio.ask("sliders") == "ok 60 20:still"
  studio.do(["play 100"])
  expect studio.ask("sliders") == "ok 100 420:driven"
  expect studio.ask("curve 0 0 100") == "ok 100 0:20 50:900"
}

test "the song plays only forward, and only to its end" {
  var studio = studio_after(["play 10"])
  expect studio.ask("play 10") == "ok"
  expect studio.ask("play 9") == "error passed"
  expect studio.ask("play 101") == "error past_end"
  expect studio.ask("locate 101") == "error past_end"
  expect studio.ask("motors 0") == "error bad_arguments"
}

// ## Trimming

test "a trim keeps the earlier moves under it, and then blends out" {
  var studio = studio_after(["load 0 100 0:500 15:300 80:700", "trim 0 10 20 4 12:+100"])
  studio.do(["play 100", "stop"])
  expect studio.ask("curve 0 0 100")
    == "ok 100 0:500 11:550 12:600 15:400 21:375 22:350 23:325 24:300 80:700"
}

test "a touched slider ignores the mix, and its motor takes over when the finger lifts" {
  var studio = studio_after(["song 1 100", "load 0 100 0:50 12:900", "trim 0 10 20 1 15:0 16:-7"])
  studio.do(["play 15"])
  expect studio.ask("sliders") == "ok 15 50:touched"
  studio.do(["play 20"])
  expect studio.ask("sliders") == "ok 20 43:touched"
  studio.do(["play 21"])
  expect studio.ask("sliders") == "ok 21 53:driven"
}

test "a finger that rests on a lagging slider trims nothing" {
  var studio = studio_after(["load 0 100 0:1000", "motors 1", "trim 0 10 20 5", "play 100", "stop"])
  expect studio.ask("curve 0 0 100") == "ok 100 0:1000"
}

test "a stop or a jump lifts the finger, and finishes its blend" {
  var studio = studio_after(["load 0 100 0:500", "trim 0 10 90 2 20:100", "play 12"])
  studio.do([each("stop", "locate 0", "locate 50"), "play 100", "stop"])
  expect studio.ask("curve 0 0 100") == "ok 100 0:500 11:510 13:505 14:500"
}

test "a stop just before a leap doesn't record it" {
  var studio = studio_after(["song 1 200", "load 0 200 0:500", "write 0 10 50 100 29:500 30:1023"])
  studio.do(["play 30"])
  expect studio.ask("stop") == "ok"
  expect studio.ask("curve 0 0 200") == "ok 200 0:500"
  expect studio.ask("undo") == "error nothing_to_undo"
}

test "a jump ends a line where it was last played, but a finger played to its end gets there" {
  var studio = studio_after(["song 1 100", "load 0 100 0:500", "trim 0 10 50 4 20:-400", "play 13"])
  expect studio.ask("locate 0") == "ok 0:11:17"
  expect studio.ask("curve 0 0 100") == "ok 100 0:500 11:460 12:420 14:440 15:460 16:480 17:500"
  expect studio.ask("undo") == "ok 0:11:17"

  studio.do(["trim 0 10 13 4 13:-120", "play 13"])
  expect studio.ask("stop") == "ok 0:11:17"
  expect studio.ask("curve 0 0 100")
    == "ok 100 0:500 11:460 12:420 13:380 14:410 15:440 16:470 17:500"
}

test "once a pass has ended, no slider is touched and no motor is on" {
  var studio = studio_after(["song 2 100", "load 0 100 0:500", "load 1 100 0:1000"])
  studio.do(["trim 0 10 90 4 12:+100", "play 15"])
  expect studio.ask("sliders") == "ok 15 200:touched 150:driven"
  studio.do([each("stop", "locate 15")])
  expect studio.ask("sliders") == "ok 15 200:still 150:still"
}

test "a jump keeps the fingers that are still ahead, and a stop drops them" {
  var studio = studio_after(["trim 0 10 30 1 11:5", "trim 1 20 30 1 21:5", "locate 20", "play 40"])
  studio.do(["trim 2 40 60 1 41:5", "stop", "play 100", "stop"])
  expect studio.ask("curve 0 0 100") == "ok 100 0:0"
  expect studio.ask("curve 1 0 100") == "ok 100 0:0 21:5 31:0"
  expect studio.ask("curve 2 0 100") == "ok 100 0:0"
}

test "a blend ends with the song" {
  var studio = studio_after(["trim 0 90 98 10 91:100", "play 100", "stop"])
  expect studio.ask("curve 0 0 100") == "ok 100 0:0 91:100 99:90"
}

test "a request that would spoil the pass is refused" {
  (command, reason) = each(
    ("trim 0 29 40 5", "already_touched"),
    ("trim 1 24 40 5", "passed"),
    ("trim 1 30 101 5", "past_end"),
    ("trim 4 30 40 5", "no_such_fader"),
    ("trim 1 30 30 5", "out_of_order"),
    ("trim 1 30 40 5 30:1", "out_of_order"),
    ("trim 1 30 40 5 41:1", "out_of_order"),
    ("trim 1 30 40 5 35:1 35:2", "out_of_order"),
    ("trim 1 30 40 0", "bad_arguments"),
    ("trim 1 30 40 5 35:-1024", "bad_arguments"),
    ("write 1 30 40 5 35:-1", "bad_arguments"),
    ("trim 1 30 40", "bad_arguments"),
    ("load 1 100 0:1", "recording"),
    ("undo", "recording"),
  )
  var studio = studio_after(["trim 0 20 30 5", "play 25"])
  expect studio.ask(command) == "error {reason}"
  expect studio.ask("trim 0 30 40 5") == "ok"
}

test "a pass has room for 4096 fingers" {
  var studio = studio_after(["song 1 5000"])
  for frame in 0..4096 { studio.do(["trim 0 {frame} {frame + 1} 1"]) }
  expect studio.ask("trim 0 4096 4097 1") == "error too_many_fingers"
}

test "a pass that pushes a fader too far to keep track of is discarded" {
  var studio = studio_after(["group 1 2"])
  for _ in 0..32 { studio.do(["trim 1 0 10 1 10:1023", "play 20", "locate 0"]) }
  studio.do(["trim 0 0 10 1 1:5", "trim 1 0 10 1 10:1023", "play 10"])
  expect studio.ask(each("play 20", "stop", "locate 0")) == "error too_far"
  expect studio.ask("sliders").words().list()[2..].all(slider => slider.ends_with(":still"))
  expect studio.ask("curve 0 0 100") == "ok 100 0:0"
  studio.do(["play 100", "stop"])
  expect studio.ask("curve 0 0 100") == "ok 100 0:0"
}

// ## Overwriting

test "a write starts from the earlier pass, replaces it, and blends into it again" {
  var studio = studio_after(["load 0 100 0:500 15:0 18:300 80:700", "write 0 10 20 4 12:700"])
  studio.do(["play 100", "stop"])
  expect studio.ask("curve 0 0 100")
    == "ok 100 0:500 11:600 12:700 21:600 22:500 23:400 24:300 80:700"
}

test "a finger that rests on a lagging slider holds the level of the mix, and not the slider's" {
  var studio = studio_after(["song 1 100", "load 0 100 0:800 15:0 18:800", "write 0 10 20 5"])
  studio.do(["play 20"])
  expect studio.ask("sliders") == "ok 20 100:touched"
  studio.do(["stop"])
  expect studio.ask("curve 0 0 100") == "ok 100 0:800"
}

test "a lagging slider and its recording meet at the finger's first waypoint" {
  var studio = studio_after(["song 1 100", "load 0 100 0:800", "write 0 10 20 1 12:400", "play 12"])
  expect studio.ask("sliders") == "ok 12 250:touched"
  studio.do(["play 13"])
  expect studio.ask("sliders") == "ok 13 400:touched"
  expect studio.ask("curve 0 0 13") == "ok 13 0:800 11:600 12:400"
}

test "a finger that lands during a blend starts from there, whichever was scripted first" {
  first = "write 0 10 20 4 11:400"
  second = "write 0 22 30 2"
  var studio = studio_after(each([first, second], [second, first]))
  studio.do(["play 100", "stop"])
  expect studio.ask("curve 0 0 100") == "ok 100 0:0 11:400 21:300 22:200 31:100 32:0"
}

// ## End stops, for a fader that's in no group

test "a trim that meets an end stop blends back from there" {
  var studio = studio_after(["load 0 100 0:100", "trim 0 10 20 4 11:-1023", "play 100"])
  expect studio.ask("curve 0 0 100") == "ok 100 0:100 11:0 21:25 22:50 23:75 24:100"
}

test "a write over a passage that was trimmed to silence is heard in full" {
  var studio = studio_after(["load 0 100 0:100", "trim 0 0 100 1 1:-1023", "play 100", "locate 0"])
  studio.do(["write 0 10 20 4 14:100", "play 100"])
  expect studio.ask("curve 0 1 100") == "ok 100 1:0 11:25 12:50 13:75 14:100 21:75 22:50 23:25 24:0"
}

test "a fader that was trimmed to the top can be trimmed down from there" {
  var studio = studio_after(["load 0 100 0:900", "trim 0 0 100 1 1:+500", "play 100", "locate 0"])
  studio.do(["trim 0 10 20 1 11:-300", "play 100"])
  expect studio.ask("curve 0 1 100") == "ok 100 1:1023 11:723 21:1023"
}

// ## Undo

test "passes are undone one at a time, and each reply says what was revised" {
  var studio = studio_after(["load 0 100 0:500", "trim 0 10 20 1 11:50", "trim 2 0 9 1 1:7"])
  studio.do(["play 50"])
  expect studio.ask("locate 0") == "ok 0:11:21 2:1:10"
  studio.do(["write 0 14 30 1 15:100", "play 50"])
  expect studio.ask("stop") == "ok 0:15:31"
  expect studio.ask("curve 0 0 100") == "ok 100 0:500 11:550 15:100 31:500"

  expect studio.ask("undo") == "ok 0:15:31"
  expect studio.ask("curve 0 0 100") == "ok 100 0:500 11:550 21:500"
  expect studio.ask("undo") == "ok 0:11:21 2:1:10"
  expect studio.ask("curve 0 0 100") == "ok 100 0:500"
  expect studio.ask("undo") == "error nothing_to_undo"
}

test "a pass that changes nothing isn't a step to undo" {
  var studio =
    studio_after(["trim 0 10 20 1 11:50", "play 50", "locate 0", "trim 1 0 9 1", "play 50"])
  expect studio.ask("stop") == "ok"
  expect studio.ask("undo") == "ok 0:11:21"
}

test "an undo doesn't go back past a load" {
  var studio = studio_after(["trim 0 10 20 1 11:50", "play 50", "stop"])
  studio.do(["{each("load", "loadtravel")} 1 100 0:9"])
  expect studio.ask("undo") == "error nothing_to_undo"
}

test "the latest 100 passes can be undone" {
  var studio = studio_after([])
  for _ in 0..103 { studio.do(["trim 0 0 9 1 1:1", "play 50", "locate 0"]) }
  for _ in 0..100 { studio.do(["undo"]) }
  expect studio.ask("undo") == "error nothing_to_undo"
  expect studio.ask("curve 0 0 100") == "ok 100 0:0 1:3 10:0"
}

// ## Groups

test "members that hit either end stop come back to their own levels" {
  var studio = studio_with_group(["ride 0 10 20 1 11:200 12:-300 13:10", "play 100"])
  expect studio.ask("stop") == "ok 0:11:21 1:11:21 2:11:21"
  expect studio.ask("curve 0 0 100") == "ok 100 0:500 11:700 12:200 13:510 21:500"
  expect studio.ask("curve 1 0 100") == "ok 100 0:1000 11:1023 12:700 13:1010 21:1000"
  expect studio.ask("curve 2 0 100") == "ok 100 0:100 11:300 12:0 13:110 21:100"
}

test "a group keeps its balance when it's brought back in a later pass" {
  offset = each(333, -333, 1023)
  var studio = studio_with_group(["ride 0 10 40 7 23:{offset}", "play 100", "locate 0"])
  studio.do(["ride 0 10 40 7 23:{-offset}", "play 100", "stop"])
  expect studio.ask("curve 0 0 100") == "ok 100 0:500"
  expect studio.ask("curve 1 0 100") == "ok 100 0:1000"
  expect studio.ask("curve 2 0 100") == "ok 100 0:100"
}

test "a write on a pinned member glides from beyond the end stop, so a ride uncovers no step" {
  var studio = studio_after(["song 2 100", "load 0 100 0:800", "group 0 1"])
  studio.do(["ride 0 0 100 1 1:-600", "play 100", "locate 0"])
  studio.do(["write 1 10 30 10 20:300", "play 100", "locate 0"])
  expect studio.ask("curve 1 0 100")
    == "ok 100 0:0 17:30 18:120 19:210 20:300 31:210 32:120 33:30 34:0"

  studio.do(["ride 0 0 100 1 1:+600", "play 100", "stop"])
  expect studio.ask("curve 1 0 21")
    == "ok 21 0:0 11:90 12:180 13:270 14:360 15:450 16:540 17:630 18:720 19:810 20:900"
  expect studio.ask("curve 1 21 100")
    == "ok 100 21:900 31:810 32:720 33:630 34:540 35:450 36:360 37:270 38:180 39:90 40:0"
}

test "a member that's trimmed into an end stop and back keeps its place in the group" {
  var studio = studio_with_group(["trim 1 10 40 7 23:+300", "play 100", "locate 0"])
  studio.do(["trim 1 10 40 7 23:-300", "play 100"])
  expect studio.ask("curve 1 0 100") == "ok 100 0:1000"
}

test "a trim goes past an end stop only if its fader is in a group when it lands" {
  (before, after, level) = each(("group 0 1", "group 0", 1000), ("group 0", "group 0 1", 723))
  var studio = studio_with_group([after, "trim 1 10 40 1 11:+300", before, "play 11", after])
  studio.do(["play 100", "locate 0", "trim 1 10 40 1 11:-300", "play 100"])
  expect studio.ask("curve 1 11 41") == "ok 41 11:{level}"
}

test "a fader that's grouped during a trim keeps it, when it's ridden into a stop and back" {
  (level, trim, ride, pushed) = each((200, -100, -300, -200), (800, 100, 300, 1200))
  var studio = studio_after(["song 2 100", "load 0 100 0:600", "load 1 100 0:{level}"])
  studio.do(["trim 1 0 100 1 1:{trim}", "play 10", "group 0 1"])
  studio.do(["ride 0 20 60 1 21:{ride}", "play 100"])
  expect studio.ask("locate 0") == "ok 0:21:61 1:1:100"
  expect studio.ask("travel 1 0 100")
    == "ok 100 0:{level} 1:{level + trim} 21:{pushed} 61:{level + trim}"

  studio.do(["ride 0 20 60 1 21:{-ride}", "play 100"])
  expect studio.ask("stop") == "ok 0:21:61 1:21:61"
  expect studio.ask("curve 1 0 100") == "ok 100 0:{level} 1:{level + trim}"
}

test "a fader that's grouped during a trim that has met a stop is ridden in full from there" {
  var studio = studio_after(["song 2 100", "load 0 100 0:600", "load 1 100 0:200"])
  studio.do(["trim 1 0 100 1 1:-300", "play 10", "group 0 1", "ride 0 20 60 1 21:+300", "play 100"])
  expect studio.ask("stop") == "ok 0:21:61 1:1:100"
  expect studio.ask("curve 0 0 100") == "ok 100 0:600 21:900 61:600"
  expect studio.ask("travel 1 0 100") == "ok 100 0:200 1:0 21:300 61:0"
}

// Under the ride, this trim would go too far.
test "a trim that lands in a group goes over a ride, even if it was scripted in none" {
  var studio = studio_after(["loadtravel 1 100 0:32767", each("group 0", "group 0 1")])
  studio.do(["trim 1 10 40 1 30:0 31:+100", "group 0 1", "ride 0 20 60 1 21:-300", "play 100"])
  expect studio.ask("travel 1 0 100") == "ok 100 0:32767 21:32467 31:32567 41:32467 61:32767"
}

test "a fader that leaves its group past an end stop is trimmed back in, but no further out" {
  var studio = studio_with_group(["ride 0 0 100 1 1:+100", "play 100", "locate 0", "group 0"])
  studio.do(["trim 1 10 40 1 11:+300", "play 100"])
  expect studio.ask("locate 0") == "ok"
  studio.do(["trim 1 10 40 1 11:-100", "play 100"])
  expect studio.ask("curve 1 1 100") == "ok 100 1:1023 11:1000 41:1023"
}

test "a member's motor follows its master, unless a finger holds the member" {
  var studio = studio_with_group(["motors 1023", "write 1 5 30 1", "ride 0 10 50 1 11:-50"])
  studio.do(["play 12"])
  expect studio.ask("sliders") == "ok 12 450:touched 1000:touched 50:driven 0:still"
  studio.do(["play 100", "stop"])
  expect studio.ask("curve 1 0 100") == "ok 100 0:1000 31:950 51:1000"
}

test "a ride that lands in the blend of a write on its master moves the whole group in full" {
  write = "write 0 0 10 40 1:500"
  ride = "ride 0 10 30 4 12:+100"
  var studio = studio_after(["song 2 100", "load 0 100 0:500", "load 1 100 0:400", "group 0 1"])
  studio.do(each([write, ride], [ride, write]))
  studio.do(["play 100"])
  expect studio.ask("curve 0 0 100") == "ok 100 0:500 11:550 12:600 31:575 32:550 33:525 34:500"
  expect studio.ask("curve 1 0 100") == "ok 100 0:400 11:450 12:500 31:475 32:450 33:425 34:400"
}

test "a write on a member overrides a ride only if it's still down when the ride lands" {
  (ride, curve) = each(
    ("ride 0 9 30 1 10:+100", "0:100 11:125 12:150 13:175 14:200 31:100"),
    ("ride 0 10 30 1 11:+100", "0:100 11:200 31:100"),
  )
  var studio = studio_with_group(["write 2 0 10 4", ride, "play 100"])
  expect studio.ask("curve 2 0 100") == "ok 100 {curve}"
}

test "a trim on a master changes only the master" {
  var studio = studio_with_group(["trim 0 10 20 1 11:5", "play 100"])
  expect studio.ask("stop") == "ok 0:11:21"
}

test "a fader is in one group at most" {
  (command, reason) = each(
    ("group 3 1", "already_grouped"),
    ("group 3 0", "already_grouped"),
    ("group 1 3", "already_grouped"),
    ("group 0 1 1", "bad_arguments"),
    ("group 0 0", "bad_arguments"),
    ("group 0 4", "no_such_fader"),
    ("ride 1 10 20 1", "not_a_master"),
  )
  var studio = studio_with_group([])
  expect studio.ask(command) == "error {reason}"
}

test "a group can be changed or dissolved, except while a ride is scripted" {
  var studio = studio_with_group(["group 0 3", "ride 0 10 20 1 11:5"])
  expect studio.ask("group 0 1") == "error riding"
  studio.do(["play 100"])
  expect studio.ask("stop") == "ok 0:11:21 3:11:21"
  studio.do(["group 0", "group 3 0", "locate 0"])
  expect studio.ask("ride 0 10 20 1") == "error not_a_master"
}

test "a group can be changed while other fingers are down" {
  var studio = studio_with_group(["trim 0 0 50 1", "write 1 0 50 1", "play 10"])
  expect studio.ask("group 0 1 2 3") == "ok"
}

type Strip = Int where 0 <= it < 6
type Members = List<Strip> where it.size <= 5

test "whatever groups have been made and dissolved, a ride moves the members that were last named" (
  requests: List<(Strip, Members)>,
) {
  var studio = studio_after(["song 6 2"]), master_of: List<Int?> = List.filled(6, none)
  for (master, members) in requests {
    named = [master] + members
    reply = studio.ask("group {named.map(fader => "{fader}").join(" ")}")
    if named.any(fader => named.count(other => other == fader) > 1) {
      expect reply == "error bad_arguments"
    } else if named.any(fader => master_of[fader] is some(other) and other != master) {
      expect reply == "error already_grouped"
    } else {
      expect reply == "ok"
      for fader, edit its_master in master_of {
        if its_master == master { its_master = none }
        if named.any(other => other == fader) and not members.is_empty() { its_master = master }
      }
    }
  }

  for master in 0..6 {
    reply = studio.ask("ride {master} 0 1 1 1:5")
    if master_of[master] == master {
      studio.do(["play 2"])
      moved = List.filled_by(6, fader => fader).filter(fader => master_of[fader] == master)
      expect studio.ask("locate 0") == "ok {moved.map(fader => "{fader}:1:2").join(" ")}"
    } else {
      expect reply == "error not_a_master"
    }
  }
}

// ## Saving and loading cuts

test "loaded cuts come back joined, and clipped to what was asked" {
  var studio = studio_after(["loadcuts 0 0 10 0:5", "loadcuts 0 10 100 10:20 20:30 50:100"])
  studio.do(["loadcuts 0 60 70", "load 0 100 0:400"])
  expect studio.ask("cuts 0 0 100") == "ok 100 0:5 10:30 50:60 70:100"
  expect studio.ask("cuts 0 25 55") == "ok 55 25:30 50:55"
  expect studio.ask("cuts 1 0 100") == "ok 100"
  expect studio.ask("curve 0 0 100") == "ok 100 0:400"
}

test "a new song is all open" {
  var studio = studio_after(["loadcuts 0 0 100 0:100", "song 4 100"])
  expect studio.ask("cuts 0 0 100") == "ok 100"
}

test "more than 500 cuts come in pages" {
  cuts = List.filled_by(501, i => "{2 * i}:{2 * i + 1}")
  var studio = studio_after(["song 1 2000", "loadcuts 0 0 2000 {cuts.join(" ")}"])
  expect studio.ask("cuts 0 0 2000") == "ok 1000 {cuts[..500].join(" ")}"
  expect studio.ask("cuts 0 1000 2000") == "ok 2000 1000:1001"
  expect studio.ask("cuts 0 0 1000") == "ok 1000 {cuts[..500].join(" ")}"
}

test "the longest page of cuts can be loaded again, and its last cut is whole" {
  page = List.filled_by(500, i => "{350_000 + 9 * i}:{350_005 + 9 * i}").join(" ")
  var studio = studio_after(["song 128 360000", "loadcuts 127 350000 360000 {page} 359000:360000"])
  expect studio.ask("cuts 127 350000 360000") == "ok 359000 {page}"
  studio.do(["loadcuts 126 350000 359000 {page}"])
  expect studio.ask("cuts 126 0 360000") == "ok 360000 {page}"
}

test "a bad request to save or load cuts is refused, and changes nothing" {
  (command, reason) = each(
    ("loadcuts 4 0 100", "no_such_fader"),
    ("loadcuts 0 0 101", "past_end"),
    ("loadcuts 0 20 20", "out_of_order"),
    ("loadcuts 0 0 100 10:20 19:30", "out_of_order"),
    ("loadcuts 0 0 100 30:40 10:20", "out_of_order"),
    ("loadcuts 0 0 100 10:10", "out_of_order"),
    ("loadcuts 0 0 100 20:10", "out_of_order"),
    ("loadcuts 0 10 50 5:20", "out_of_order"),
    ("loadcuts 0 10 50 20:51", "out_of_order"),
    ("loadcuts 0 0 100 20:101", "out_of_order"),
    ("loadcuts 0 0 100 20:360001", "bad_arguments"),
    ("loadcuts 0 0 100 20", "bad_arguments"),
    ("loadcuts 0 0", "bad_arguments"),
    ("cuts 4 0 100", "no_such_fader"),
    ("cuts 0 0 101", "past_end"),
    ("cuts 0 20 20", "out_of_order"),
    ("cuts 0 0 100 5", "bad_arguments"),
  )
  var studio = studio_after(["loadcuts 0 0 100 40:60", "trim 0 10 20 1 11:50", "play 50", "stop"])
  expect studio.ask(command) == "error {reason}"
  expect studio.ask("cuts 0 0 100") == "ok 100 40:60"
  expect studio.ask("undo") == "ok 0:11:21"
}

test "cuts can't be loaded during a pass, and an undo doesn't go back past them" {
  var studio = studio_after(["trim 0 10 20 1 11:50", "play 50"])
  expect studio.ask("loadcuts 1 0 100") == "error recording"
  studio.do(["stop", "loadcuts 1 0 100 5:9"])
  expect studio.ask("undo") == "error nothing_to_undo"
  expect studio.ask("stop") == "ok"
}

// ## Pressing the switch

test "a cough stays cut under a later ride, and each pass is undone in turn" {
  var studio = studio_after(["song 2 100", "load 0 100 0:700", "load 1 100 0:650 25:600"])
  studio.do(["group 0 1", "cut 1 20 30", "play 100"])
  expect studio.ask("locate 0") == "ok 1:20:30"
  studio.do(["ride 0 10 40 2 11:+150", "play 100"])
  expect studio.ask("stop") == "ok 0:11:42 1:11:42"
  expect studio.ask("curve 1 0 100") == "ok 100 0:650 11:800 25:750 41:675 42:600"
  expect studio.ask("heard 1 0 100") == "ok 100 0:650 11:800 20:0 30:750 41:675 42:600"

  expect studio.ask("undo") == "ok 0:11:42 1:11:42"
  expect studio.ask("cuts 1 0 100") == "ok 100 20:30"
  expect studio.ask("undo") == "ok 1:20:30"
  expect studio.ask("cuts 1 0 100") == "ok 100"
}

test "a press ends with its pass, and the motor runs on under a cut" {
  var studio = studio_after(["song 1 100", "load 0 100 0:500", "cut 0 10 50", "cut 0 60 70"])
  studio.do(["play 20"])
  expect studio.ask("sliders") == "ok 20 200:driven"
  expect studio.ask("cuts 0 0 100") == "ok 100 10:20"
  expect studio.ask("heard 0 0 100") == "ok 100 0:500 10:0 20:500"
  for command in ["undo", "load 0 100 0:1", "loadcuts 0 0 100"] {
    expect studio.ask(command) == "error recording"
  }

  expect studio.ask("locate 55") == "ok 0:10:20"
  studio.do(["cut 0 80 90", "play 65"])
  expect studio.ask("stop") == "ok 0:60:65"
  studio.do(["play 100"])
  expect studio.ask("cuts 0 0 100") == "ok 100 10:20 60:65"
}

test "a jump drops the presses that have landed or that it skips, and keeps the rest" {
  var studio = studio_after(["cut 0 9 40", "cut 1 10 40", "cut 2 20 40", "play 10"])
  (frame, revised) = each((0, "1:10:40 2:20:40"), (11, "2:20:40"), (20, "2:20:40"))
  expect studio.ask("locate {frame}") == "ok 0:9:10"
  studio.do(["play 100"])
  expect studio.ask("stop") == "ok {revised}"
}

test "a press that hasn't landed waits through a load or an undo" {
  var studio = studio_after(["cut 1 0 5", "play 5", "stop", "cut 0 10 20", "play 10"])
  studio.do([each("undo", "load 0 100 0:1", "loadcuts 0 0 100"), "play 100"])
  expect studio.ask("stop") == "ok 0:10:20"
}

test "a finger and a press share a fader, and its one revised stretch" {
  var studio = studio_after(["song 1 100", "load 0 100 0:500", "cut 0 15 60"])
  studio.do(["write 0 10 20 2 11:300"])
  expect studio.ask("uncut 0 59 70") == "error already_touched"
  studio.do(["cut 0 60 70", "play 100"])
  expect studio.ask("stop") == "ok 0:11:70"
  expect studio.ask("cuts 0 0 100") == "ok 100 15:70"
  expect studio.ask("curve 0 0 100") == "ok 100 0:500 11:300 21:400 22:500"
  expect studio.ask("heard 0 12 80") == "ok 80 12:300 15:0 70:500"
}

test "an uncut opens its frames, and an undo cuts them again" {
  var studio = studio_after(["loadcuts 0 0 100 10:50", "uncut 0 0 20", "uncut 0 30 35", "play 100"])
  expect studio.ask("stop") == "ok 0:10:35"
  expect studio.ask("cuts 0 0 100") == "ok 100 20:30 35:50"
  expect studio.ask("undo") == "ok 0:10:35"
  expect studio.ask("cuts 0 0 100") == "ok 100 10:50"
}

test "presses that change nothing aren't a step to undo" {
  var studio = studio_after(["song 1 100", "cut 0 0 5", "play 5"])
  expect studio.ask("locate 0") == "ok 0:0:5"
  studio.do(["loadcuts 0 10 100 10:20 20:30 50:100", "loadcuts 0 60 70", "load 0 100 0:400"])
  expect studio.ask("cuts 0 0 100") == "ok 100 0:5 10:30 50:60 70:100"
  expect studio.ask("cuts 0 25 55") == "ok 55 25:30 50:55"
  studio.do(["cut 0 12 18", "uncut 0 30 50", "play 100"])
  expect studio.ask("stop") == "ok"
  expect studio.ask("undo") == "error nothing_to_undo"
}

test "a press is refused as a finger is" {
  (arguments, reason) = each(
    ("0 9 20", "passed"),
    ("0 20 101", "past_end"),
    ("4 20 30", "no_such_fader"),
    ("0 20 20", "out_of_order"),
    ("4 20 20", "out_of_order"),
    ("0 20 30 5", "bad_arguments"),
    ("0 20", "bad_arguments"),
  )
  var studio = studio_after(["play 10"])
  expect studio.ask("{each(Action.all).name} {arguments}") == "error {reason}"
  studio.do(["play 100"])
  expect studio.ask("stop") == "ok"
}

test "presses count among a pass's 4096 fingers" {
  var studio = studio_after(["song 1 5000"])
  for at in 0..2048 { studio.do(["trim 0 {at} {at + 1} 1", "cut 0 {at} {at + 1}"]) }
  expect studio.ask("trim 0 4096 4097 1") == "error too_many_fingers"
  expect studio.ask("uncut 0 4096 4097") == "error too_many_fingers"
}

test "a pass that goes too far is discarded with its presses" {
  var studio = studio_after(["group 1 2", "loadcuts 0 0 100 0:3"])
  for _ in 0..32 { studio.do(["trim 1 0 10 1 10:1023", "play 20", "locate 0"]) }
  studio.do(["uncut 0 0 5", "cut 0 5 30", "cut 0 60 70", "trim 1 0 10 1 10:1023", "play 10"])
  expect studio.ask("cuts 0 0 100") == "ok 100 5:10"
  expect studio.ask(each("play 20", "stop", "locate 0")) == "error too_far"
  studio.do(["play 100"])
  expect studio.ask("stop") == "ok"
  expect studio.ask("cuts 0 0 100") == "ok 100 0:3"
}

test "the latest 100 passes can be undone, if they change only cuts" {
  var studio = studio_after(["song 1 200"])
  for at in 0..103 { studio.do(["cut 0 {at} {at + 1}", "play {at + 1}", "stop"]) }
  for _ in 0..100 { studio.do(["undo"]) }
  expect studio.ask("undo") == "error nothing_to_undo"
  expect studio.ask("cuts 0 0 200") == "ok 200 0:3"
}

// ## Cutting a group

test "a group's cut is recorded on each fader, and stays when the group is dissolved" {
  var studio = studio_after(["group 0 1 2", "uncut 1 10 30", "cutgroup 0 20 40", "cut 0 35 45"])
  expect studio.ask("group 0") == "error riding"
  expect studio.ask("cutgroup 1 50 60") == "error not_a_master"
  expect studio.ask("cutgroup 0 39 50") == "error already_touched"
  studio.do(["play 100"])
  expect studio.ask("group 0") == "error riding"
  expect studio.ask("stop") == "ok 0:20:45 1:30:40 2:20:40"
  studio.do(["group 0"])
  expect studio.ask("cuts 2 0 100") == "ok 100 20:40"
}

test "a fader's own press overrides its group's, whichever was scripted or landed first" {
  fader = each(0, 1)
  (from, cuts) = each((10, "30:40"), (20, "30:40"), (25, "20:25 30:40"))
  own = "uncut {fader} {from} 30"
  group = "cutgroup 0 20 40"
  var studio = studio_with_group(each([own, group], [group, own], [group, "play {from}", own]))
  studio.do(["play 100"])
  expect studio.ask("cuts {fader} 0 100") == "ok 100 {cuts}"
  expect studio.ask("cuts 2 0 100") == "ok 100 20:40"
}

test "a group's cut goes under a fader's own press that has already landed" {
  var studio = studio_with_group(["uncut 1 10 30", "play 15", "cutgroup 0 15 40", "play 35"])
  expect studio.ask("stop") == "ok 0:15:35 1:30:35 2:15:35"
}

test "a cut on a master changes only the master, and doesn't hold its group" {
  var studio = studio_with_group(["cut 0 10 20", "play 15", "group 0 1 2 3", "play 100"])
  expect studio.ask("stop") == "ok 0:10:20"
}

test "groups are cut at the same time as each other, and as a ride" {
  var studio = studio_after(["group 0 1", "group 2 3", "cutgroup 0 10 20", "ride 0 10 20 1 11:5"])
  studio.do(["cutgroup 2 15 30", "cutgroup 0 20 25", "play 100"])
  expect studio.ask("stop") == "ok 0:10:25 1:10:25 2:15:30 3:15:30"
}

test "a group's cut that a jump keeps still holds the group" {
  var studio = studio_with_group(["cutgroup 0 50 60", "locate 50"])
  expect studio.ask("group 0 3") == "error riding"
  studio.do(["locate 51", "group 0 3"])
}

// ## Snapping

test "a snap needs a song, and takes no arguments" {
  var studio = Studio()
  expect studio.ask("snap") == "error no_song"
  studio.do(["song 1 100"])
  expect studio.ask("snap 0") == "error bad_arguments"
  expect studio.ask("snap") == "ok"
}

test "a snap takes the sliders to the mix after a jump, and while the song plays" {
  var studio = studio_after(["song 2 1000", "load 0 1000 0:100 500:900"])
  studio.do(["load 1 1000 0:700 600:40", "motors 1", "locate 600"])
  expect studio.ask("sliders") == "ok 600 0:still 0:still"
  studio.do(["snap"])
  expect studio.ask("sliders") == "ok 600 900:still 40:still"
  studio.do(["locate 0", "play 5"])
  expect studio.ask("sliders") == "ok 5 895:driven 45:driven"
  studio.do(["snap", "snap"])
  expect studio.ask("sliders") == "ok 5 100:driven 700:driven"
  studio.do(["play 6"])
  expect studio.ask("sliders") == "ok 6 100:still 700:still"
  expect studio.ask("stop") == "ok"
  expect studio.ask("undo") == "error nothing_to_undo"
}

test "a snap at the end of the song goes under a cut, up to an end stop, and back after an undo" {
  var studio = studio_after(["song 2 100", "load 0 100 0:500 99:300", "load 1 100 0:1000"])
  studio.do(["group 0 1", "ride 0 0 100 1 1:+100", "cut 0 90 100", "play 100"])
  expect studio.ask("stop") == "ok 0:1:100 1:1:100"
  studio.do(["snap"])
  expect studio.ask("sliders") == "ok 100 400:still 1023:still"
  expect studio.ask("undo") == "ok 0:1:100 1:1:100"
  expect studio.ask("sliders") == "ok 100 400:still 1023:still"
  studio.do(["snap"])
  expect studio.ask("sliders") == "ok 100 300:still 1000:still"
}

test "a snap in a blend goes to the latest frame played, and the pass goes on" {
  var studio = studio_after(["song 1 100", "load 0 100 0:500", "motors 1"])
  studio.do(["write 0 10 20 10 11:900", "cut 0 40 50", "play 25"])
  expect studio.ask("curve 0 24 26") == "ok 26 24:740 25:500"
  studio.do(["snap"])
  expect studio.ask("sliders") == "ok 25 740:driven"
  expect studio.ask("undo") == "error recording"
  studio.do(["play 100"])
  expect studio.ask("stop") == "ok 0:11:50"
  expect studio.ask("curve 0 24 100") == "ok 100 24:740 25:700 26:660 27:620 28:580 29:540 30:500"
}

test "a finger that lands after a snap finds its slider there" {
  var studio = studio_after(["song 1 100", "load 0 100 0:800", "locate 50"])
  studio.do(["trim 0 52 60 2 53:-100", "snap", "play 55"])
  expect studio.ask("sliders") == "ok 55 700:touched"
  studio.do(["play 100"])
  expect studio.ask("stop") == "ok 0:53:62"
  expect studio.ask("curve 0 0 100") == "ok 100 0:800 53:700 61:750 62:800"
}

test "a snap goes to the latest frame played once a finger or a press has landed on any fader" {
  script = each("trim 1 0 5 1", "cut 1 0 5")
  var studio = studio_after(["song 2 100", "load 0 100 0:500 10:900", script, "play 10", "snap"])
  expect studio.ask("sliders") == "ok 10 500:driven 0:still"
  studio.do(["stop", "trim 1 10 20 1", "cut 1 10 20", "snap"])
  expect studio.ask("sliders") == "ok 10 900:still 0:still"
}

test "a snap leaves a slider with its finger, and moves the rest of its group" {
  var studio = studio_after(["song 2 100", "load 0 100 0:500", "load 1 100 0:800", "group 0 1"])
  studio.do(["ride 0 10 20 4 12:+100", "play 15"])
  expect studio.ask("sliders") == "ok 15 200:touched 150:driven"
  expect studio.ask("snap") == "ok"
  expect studio.ask("sliders") == "ok 15 200:touched 900:driven"
  studio.do(["play 16"])
  expect studio.ask("sliders") == "ok 16 200:touched 900:still"
}

test "a finger keeps a snap from its slider just while that reads as touched" {
  (commands, slider) = each(
    ("play 10", "10 500:driven"),
    ("play 11", "11 100:touched"),
    ("play 20", "20 100:touched"),
    ("play 21", "21 500:driven"),
    ("play 15,stop", "15 500:still"),
  )
  var studio = studio_after(["song 1 100", "load 0 100 0:500"])
  studio.do(["{each("write", "trim")} 0 10 20 1"])
  studio.do(commands.split(',').list())
  studio.do(["snap"])
  expect studio.ask("sliders") == "ok {slider}"
}
