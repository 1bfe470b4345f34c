import ./commands/studio { Studio, studio_after, studio_with_group }
import ./press { Action }

// ## Groups

test "members that hit either end stop come back to their own levels" {
  var studio = studio_with_group(["ride 0 10 20 1 11:200 12:-300 13:10", "play 100"])
  expect studio.ask("stop") == "ok 0:11:21 1:11:21 2:11:21"
  expect studio.ask("curve 0 0 100") == "ok 100 0:500 11:700 12:200 13:510 21:500"
  expect studio.ask("curve 1 0 100") == "ok 100 0:1000 11:1023 12:700 13:1010 21:1000"
  expect studio.ask("curve 2 0 100") == "ok 100 0:100 11:300 12:0 13:110 21:100"
}

test "a group keeps its balance when it's brought back in a later pass" {
  offset = each(333, -333, 1023)
  var studio = studio_with_group(["ride 0 10 40 7 23:{offset}", "play 100", "locate 0"])
  studio.do(["ride 0 10 40 7 23:{-offset}", "play 100", "stop"])
  expect studio.ask("curve 0 0 100") == "ok 100 0:500"
  expect studio.ask("curve 1 0 100") == "ok 100 0:1000"
  expect studio.ask("curve 2 0 100") == "ok 100 0:100"
}

test "a write on a pinned member glides from beyond the end stop, so a ride uncovers no step" {
  var studio = studio_after(["song 2 100", "load 0 100 0:800", "group 0 1"])
  studio.do(["ride 0 0 100 1 1:-600", "play 100", "locate 0"])
  studio.do(["write 1 10 30 10 20:300", "play 100", "locate 0"])
  expect studio.ask("curve 1 0 100")
    == "ok 100 0:0 17:30 18:120 19:210 20:300 31:210 32:120 33:30 34:0"

  studio.do(["ride 0 0 100 1 1:+600", "play 100", "stop"])
  expect studio.ask("curve 1 0 21")
    == "ok 21 0:0 11:90 12:180 13:270 14:360 15:450 16:540 17:630 18:720 19:810 20:900"
  expect studio.ask("curve 1 21 100")
    == "ok 100 21:900 31:810 32:720 33:630 34:540 35:450 36:360 37:270 38:180 39:90 40:0"
}

test "a member that's trimmed into an end stop and back keeps its place in the group" {
  var studio = studio_with_group(["trim 1 10 40 7 23:+300", "play 100", "locate 0"])
  studio.do(["trim 1 10 40 7 23:-300", "play 100"])
  expect studio.ask("curve 1 0 100") == "ok 100 0:1000"
}

test "a trim goes past an end stop only if its fader is in a group when it lands" {
  (before, after, level) = each(("group 0 1", "group 0", 1000), ("group 0", "group 0 1", 723))
  var studio = studio_with_group([after, "trim 1 10 40 1 11:+300", before, "play 11", after])
  studio.do(["play 100", "locate 0", "trim 1 10 40 1 11:-300", "play 100"])
  expect studio.ask("curve 1 11 41") == "ok 41 11:{level}"
}

test "a fader that's grouped during a trim keeps it, when it's ridden into a stop and back" {
  (level, trim, ride, pushed) = each((200, -100, -300, -200), (800, 100, 300, 1200))
  var studio = studio_after(["song 2 100", "load 0 100 0:600", "load 1 100 0:{level}"])
  studio.do(["trim 1 0 100 1 1:{trim}", "play 10", "group 0 1"])
  studio.do(["ride 0 20 60 1 21:{ride}", "play 100"])
  expect studio.ask("locate 0") == "ok 0:21:61 1:1:100"
  expect studio.ask("travel 1 0 100")
    == "ok 100 0:{level} 1:{level + trim} 21:{pushed} 61:{level + trim}"

  studio.do(["ride 0 20 60 1 21:{-ride}", "play 100"])
  expect studio.ask("stop") == "ok 0:21:61 1:21:61"
  expect studio.ask("curve 1 0 100") == "ok 100 0:{level} 1:{level + trim}"
}

test "a fader that's grouped during a trim that has met a stop is ridden in full from there" {
  var studio = studio_after(["song 2 100", "load 0 100 0:600", "load 1 100 0:200"])
  studio.do(["trim 1 0 100 1 1:-300", "play 10", "group 0 1", "ride 0 20 60 1 21:+300", "play 100"])
  expect studio.ask("stop") == "ok 0:21:61 1:1:100"
  expect studio.ask("curve 0 0 100") == "ok 100 0:600 21:900 61:600"
  expect studio.ask("travel 1 0 100") == "ok 100 0:200 1:0 21:300 61:0"
}

// Under the ride, this trim would go too far.
test "a trim that lands in a group goes over a ride, even if it was scripted in none" {
  var studio = studio_after(["loadtravel 1 100 0:32767", each("group 0", "group 0 1")])
  studio.do(["trim 1 10 40 1 30:0 31:+100", "group 0 1", "ride 0 20 60 1 21:-300", "play 100"])
  expect studio.ask("travel 1 0 100") == "ok 100 0:32767 21:32467 31:32567 41:32467 61:32767"
}

test "a fader that leaves its group past an end stop is trimmed back in, but no further out" {
  var studio = studio_with_group(["ride 0 0 100 1 1:+100", "play 100", "locate 0", "group 0"])
  studio.do(["trim 1 10 40 1 11:+300", "play 100"])
  expect studio.ask("locate 0") == "ok"
  studio.do(["trim 1 10 40 1 11:-100", "play 100"])
  expect studio.ask("curve 1 1 100") == "ok 100 1:1023 11:1000 41:1023"
}

test "a member's motor follows its master, unless a finger holds the member" {
  var studio = studio_with_group(["motors 1023", "write 1 5 30 1", "ride 0 10 50 1 11:-50"])
  studio.do(["play 12"])
  expect studio.ask("sliders") == "ok 12 450:touched 1000:touched 50:driven 0:still"
  studio.do(["play 100", "stop"])
  expect studio.ask("curve 1 0 100") == "ok 100 0:1000 31:950 51:1000"
}

test "a ride that lands in the blend of a write on its master moves the whole group in full" {
  write = "write 0 0 10 40 1:500"
  ride = "ride 0 10 30 4 12:+100"
  var studio = studio_after(["song 2 100", "load 0 100 0:500", "load 1 100 0:400", "group 0 1"])
  studio.do(each([write, ride], [ride, write]))
  studio.do(["play 100"])
  expect studio.ask("curve 0 0 100") == "ok 100 0:500 11:550 12:600 31:575 32:550 33:525 34:500"
  expect studio.ask("curve 1 0 100") == "ok 100 0:400 11:450 12:500 31:475 32:450 33:425 34:400"
}

test "a write on a member overrides a ride only if it's still down when the ride lands" {
  (ride, curve) = each(
    ("ride 0 9 30 1 10:+100", "0:100 11:125 12:150 13:175 14:200 31:100"),
    ("ride 0 10 30 1 11:+100", "0:100 11:200 31:100"),
  )
  var studio = studio_with_group(["write 2 0 10 4", ride, "play 100"])
  expect studio.ask("curve 2 0 100") == "ok 100 {curve}"
}

test "a trim on a master changes only the master" {
  var studio = studio_with_group(["trim 0 10 20 1 11:5", "play 100"])
  expect studio.ask("stop") == "ok 0:11:21"
}

test "a fader is in one group at most" {
  (command, reason) = each(
    ("group 3 1", "already_grouped"),
    ("group 3 0", "already_grouped"),
    ("group 1 3", "already_grouped"),
    ("group 0 1 1", "bad_arguments"),
    ("group 0 0", "bad_arguments"),
    ("group 0 4", "no_such_fader"),
    ("ride 1 10 20 1", "not_a_master"),
  )
  var studio = studio_with_group([])
  expect studio.ask(command) == "error {reason}"
}

test "a group can be changed or dissolved, except while a ride is scripted" {
  var studio = studio_with_group(["group 0 3", "ride 0 10 20 1 11:5"])
  expect studio.ask("group 0 1") == "error riding"
  studio.do(["play 100"])
  expect studio.ask("stop") == "ok 0:11:21 3:11:21"
  studio.do(["group 0", "group 3 0", "locate 0"])
  expect studio.ask("ride 0 10 20 1") == "error not_a_master"
}

test "a group can be changed while other fingers are down" {
  var studio = studio_with_group(["trim 0 0 50 1", "write 1 0 50 1", "play 10"])
  expect studio.ask("group 0 1 2 3") == "ok"
}

type Strip = Int where 0 <= it < 6
type Members = List<Strip> where it.size <= 5

test "whatever groups have been made and dissolved, a ride moves the members that were last named" (
  requests: List<(Strip, Members)>,
) {
  var studio = studio_after(["song 6 2"]), master_of: List<Int?> = List.filled(6, none)
  for (master, members) in requests {
    named = [master] + members
    reply = studio.ask("group {named.map(fader => "{fader}").join(" ")}")
    if named.any(fader => named.count(other => other == fader) > 1) {
      expect reply == "error bad_arguments"
    } else if named.any(fader => master_of[fader] is some(other) and other != master) {
      expect reply == "error already_grouped"
    } else {
      expect reply == "ok"
      for fader, edit its_master in master_of {
        if its_master == master { its_master = none }
        if named.any(other => other == fader) and not members.is_empty() { its_master = master }
      }
    }
  }

  for master in 0..6 {
    reply = studio.ask("ride {master} 0 1 1 1:5")
    if master_of[master] == master {
      studio.do(["play 2"])
      moved = List.filled_by(6, fader => fader).filter(fader => master_of[fader] == master)
      expect studio.ask("locate 0") == "ok {moved.map(fader => "{fader}:1:2").join(" ")}"
    } else {
      expect reply == "error not_a_master"
    }
  }
}

// ## Saving and loading cuts

test "loaded cuts come back joined, and clipped to what was asked" {
  var studio = studio_after(["loadcuts 0 0 10 0:5", "loadcuts 0 10 100 10:20 20:30 50:100"])
  studio.do(["loadcuts 0 60 70", "load 0 100 0:400"])
  expect studio.ask("cuts 0 0 100") == "ok 100 0:5 10:30 50:60 70:100"
  expect studio.ask("cuts 0 25 55") == "ok 55 25:30 50:55"
  expect studio.ask("cuts 1 0 100") == "ok 100"
  expect studio.ask("curve 0 0 100") == "ok 100 0:400"
}

test "a new song is all open" {
  var studio = studio_after(["loadcuts 0 0 100 0:100", "song 4 100"])
  expect studio.ask("cuts 0 0 100") == "ok 100"
}

test "more than 500 cuts come in pages" {
  cuts = List.filled_by(501, i => "{2 * i}:{2 * i + 1}")
  var studio = studio_after(["song 1 2000", "loadcuts 0 0 2000 {cuts.join(" ")}"])
  expect studio.ask("cuts 0 0 2000") == "ok 1000 {cuts[..500].join(" ")}"
  expect studio.ask("cuts 0 1000 2000") == "ok 2000 1000:1001"
  expect studio.ask("cuts 0 0 1000") == "ok 1000 {cuts[..500].join(" ")}"
}

test "the longest page of cuts can be loaded again, and its last cut is whole" {
  page = List.filled_by(500, i => "{350_000 + 9 * i}:{350_005 + 9 * i}").join(" ")
  var studio = studio_after(["song 128 360000", "loadcuts 127 350000 360000 {page} 359000:360000"])
  expect studio.ask("cuts 127 350000 360000") == "ok 359000 {page}"
  studio.do(["loadcuts 126 350000 359000 {page}"])
  expect studio.ask("cuts 126 0 360000") == "ok 360000 {page}"
}

test "a bad request to save or load cuts is refused, and changes nothing" {
  (command, reason) = each(
    ("loadcuts 4 0 100", "no_such_fader"),
    ("loadcuts 0 0 101", "past_end"),
    ("loadcuts 0 20 20", "out_of_order"),
    ("loadcuts 0 0 100 10:20 19:30", "out_of_order"),
    ("loadcuts 0 0 100 30:40 10:20", "out_of_order"),
    ("loadcuts 0 0 100 10:10", "out_of_order"),
    ("loadcuts 0 0 100 20:10", "out_of_order"),
    ("loadcuts 0 10 50 5:20", "out_of_order"),
    ("loadcuts 0 10 50 20:51", "out_of_order"),
    ("loadcuts 0 0 100 20:101", "out_of_order"),
    ("loadcuts 0 0 100 20:360001", "bad_arguments"),
    ("loadcuts 0 0 100 20", "bad_arguments"),
    ("loadcuts 0 0", "bad_arguments"),
    ("cuts 4 0 100", "no_such_fader"),
    ("cuts 0 0 101", "past_end"),
    ("cuts 0 20 20", "out_of_order"),
    ("cuts 0 0 100 5", "bad_arguments"),
  )
  var studio = studio_after(["loadcuts 0 0 100 40:60", "trim 0 10 20 1 11:50", "play 50", "stop"])
  expect studio.ask(command) == "error {reason}"
  expect studio.ask("cuts 0 0 100") == "ok 100 40:60"
  expect studio.ask("undo") == "ok 0:11:21"
}

test "cuts can't be loaded during a pass, and an undo doesn't go back past them" {
  var studio = studio_after(["trim 0 10 20 1 11:50", "play 50"])
  expect studio.ask("loadcuts 1 0 100") == "error recording"
  studio.do(["stop", "loadcuts 1 0 100 5:9"])
  expect studio.ask("undo") == "error nothing_to_undo"
  expect studio.ask("stop") == "ok"
}

// ## Pressing the switch

test "a cough stays cut under a later ride, and each pass is undone in turn" {
  var studio = studio_after(["song 2 100", "load 0 100 0:700", "load 1 100 0:650 25:600"])
  studio.do(["group 0 1", "cut 1 20 30", "play 100"])
  expect studio.ask("locate 0") == "ok 1:20:30"
  studio.do(["ride 0 10 40 2 11:+150", "play 100"])
  expect studio.ask("stop") == "ok 0:11:42 1:11:42"
  expect studio.ask("curve 1 0 100") == "ok 100 0:650 11:800 25:750 41:675 42:600"
  expect studio.ask("heard 1 0 100") == "ok 100 0:650 11:800 20:0 30:750 41:675 42:600"

  expect studio.ask("undo") == "ok 0:11:42 1:11:42"
  expect studio.ask("cuts 1 0 100") == "ok 100 20:30"
  expect studio.ask("undo") == "ok 1:20:30"
  expect studio.ask("cuts 1 0 100") == "ok 100"
}

test "a press ends with its pass, and the motor runs on under a cut" {
  var studio = studio_after(["song 1 100", "load 0 100 0:500", "cut 0 10 50", "cut 0 60 70"])
  studio.do(["play 20"])
  expect studio.ask("sliders") == "ok 20 200:driven"
  expect studio.ask("cuts 0 0 100") == "ok 100 10:20"
  expect studio.ask("heard 0 0 100") == "ok 100 0:500 10:0 20:500"
  for command in ["undo", "load 0 100 0:1", "loadcuts 0 0 100"] {
    expect studio.ask(command) == "error recording"
  }

  expect studio.ask("locate 55") == "ok 0:10:20"
  studio.do(["cut 0 80 90", "play 65"])
  expect studio.ask("stop") == "ok 0:60:65"
  studio.do(["play 100"])
  expect studio.ask("cuts 0 0 100") == "ok 100 10:20 60:65"
}

test "a jump drops the presses that have landed or that it skips, and keeps the rest" {
  var studio = studio_after(["cut 0 9 40", "cut 1 10 40", "cut 2 20 40", "play 10"])
  (frame, revised) = each((0, "1:10:40 2:20:40"), (11, "2:20:40"), (20, "2:20:40"))
  expect studio.ask("locate {frame}") == "ok 0:9:10"
  studio.do(["play 100"])
  expect studio.ask("stop") == "ok {revised}"
}

test "a press that hasn't landed waits through a load or an undo" {
  var studio = studio_after(["cut 1 0 5", "play 5", "stop", "cut 0 10 20", "play 10"])
  studio.do([each("undo", "load 0 100 0:1", "loadcuts 0 0 100"), "play 100"])
  expect studio.ask("stop") == "ok 0:10:20"
}

test "a finger and a press share a fader, and its one revised stretch" {
  var studio = studio_after(["song 1 100", "load 0 100 0:500", "cut 0 15 60"])
  studio.do(["write 0 10 20 2 11:300"])
  expect studio.ask("uncut 0 59 70") == "error already_touched"
  studio.do(["cut 0 60 70", "play 100"])
  expect studio.ask("stop") == "ok 0:11:70"
  expect studio.ask("cuts 0 0 100") == "ok 100 15:70"
  expect studio.ask("curve 0 0 100") == "ok 100 0:500 11:300 21:400 22:500"
  expect studio.ask("heard 0 12 80") == "ok 80 12:300 15:0 70:500"
}

test "an uncut opens its frames, and an undo cuts them again" {
  var studio = studio_after(["loadcuts 0 0 100 10:50", "uncut 0 0 20", "uncut 0 30 35", "play 100"])
  expect studio.ask("stop") == "ok 0:10:35"
  expect studio.ask("cuts 0 0 100") == "ok 100 20:30 35:50"
  expect studio.ask("undo") == "ok 0:10:35"
  expect studio.ask("cuts 0 0 100") == "ok 100 10:50"
}

test "presses that change nothing aren't a step to undo" {
  var studio = studio_after(["song 1 100", "cut 0 0 5", "play 5"])
  expect studio.ask("locate 0") == "ok 0:0:5"
  studio.do(["loadcuts 0 10 100 10:20 20:30 50:100", "loadcuts 0 60 70", "load 0 100 0:400"])
  expect studio.ask("cuts 0 0 100") == "ok 100 0:5 10:30 50:60 70:100"
  expect studio.ask("cuts 0 25 55") == "ok 55 25:30 50:55"
  studio.do(["cut 0 12 18", "uncut 0 30 50", "play 100"])
  expect studio.ask("stop") == "ok"
  expect studio.ask("undo") == "error nothing_to_undo"
}

test "a press is refused as a finger is" {
  (arguments, reason) = each(
    ("0 9 20", "passed"),
    ("0 20 101", "past_end"),
    ("4 20 30", "no_such_fader"),
    ("0 20 20", "out_of_order"),
    ("4 20 20", "out_of_order"),
    ("0 20 30 5", "bad_arguments"),
    ("0 20", "bad_arguments"),
  )
  var studio = studio_after(["play 10"])
  expect studio.ask("{each(Action.all).name} {arguments}") == "error {reason}"
  studio.do(["play 100"])
  expect studio.ask("stop") == "ok"
}

test "presses count among a pass's 4096 fingers" {
  var studio = studio_after(["song 1 5000"])
  for at in 0..2048 { studio.do(["trim 0 {at} {at + 1} 1", "cut 0 {at} {at + 1}"]) }
  expect studio.ask("trim 0 4096 4097 1") == "error too_many_fingers"
  expect studio.ask("uncut 0 4096 4097") == "error too_many_fingers"
}

test "a pass that goes too far is discarded with its presses" {
  var studio = studio_after(["group 1 2", "loadcuts 0 0 100 0:3"])
  for _ in 0..32 { studio.do(["trim 1 0 10 1 10:1023", "play 20", "locate 0"]) }
  studio.do(["uncut 0 0 5", "cut 0 5 30", "cut 0 60 70", "trim 1 0 10 1 10:1023", "play 10"])
  expect studio.ask("cuts 0 0 100") == "ok 100 5:10"
  expect studio.ask(each("play 20", "stop", "locate 0")) == "error too_far"
  studio.do(["play 100"])
  expect studio.ask("stop") == "ok"
  expect studio.ask("cuts 0 0 100") == "ok 100 0:3"
}

test "the latest 100 passes can be undone, if they change only cuts" {
  var studio = studio_after(["song 1 200"])
  for at in 0..103 { studio.do(["cut 0 {at} {at + 1}", "play {at + 1}", "stop"]) }
  for _ in 0..100 { studio.do(["undo"]) }
  expect studio.ask("undo") == "error nothing_to_undo"
  expect studio.ask("cuts 0 0 200") == "ok 200 0:3"
}

// ## Cutting a group

test "a group's cut is recorded on each fader, and stays when the group is dissolved" {
  var studio = studio_after(["group 0 1 2", "uncut 1 10 30", "cutgroup 0 20 40", "cut 0 35 45"])
  expect studio.ask("group 0") == "error riding"
  expect studio.ask("cutgroup 1 50 60") == "error not_a_master"
  expect studio.ask("cutgroup 0 39 50") == "error already_touched"
  studio.do(["play 100"])
  expect studio.ask("group 0") == "error riding"
  expect studio.ask("stop") == "ok 0:20:45 1:30:40 2:20:40"
  studio.do(["group 0"])
  expect studio.ask("cuts 2 0 100") == "ok 100 20:40"
}

test "a fader's own press overrides its group's, whichever was scripted or landed first" {
  fader = each(0, 1)
  (from, cuts) = each((10, "30:40"), (20, "30:40"), (25, "20:25 30:40"))
  own = "uncut {fader} {from} 30"
  group = "cutgroup 0 20 40"
  var studio = studio_with_group(each([own, group], [group, own], [group, "play {from}", own]))
  studio.do(["play 100"])
  expect studio.ask("cuts {fader} 0 100") == "ok 100 {cuts}"
  expect studio.ask("cuts 2 0 100") == "ok 100 20:40"
}

test "a group's cut goes under a fader's own press that has already landed" {
  var studio = studio_with_group(["uncut 1 10 30", "play 15", "cutgroup 0 15 40", "play 35"])
  expect studio.ask("stop") == "ok 0:15:35 1:30:35 2:15:35"
}

test "a cut on a master changes only the master, and doesn't hold its group" {
  var studio = studio_with_group(["cut 0 10 20", "play 15", "group 0 1 2 3", "play 100"])
  expect studio.ask("stop") == "ok 0:10:20"
}

test "groups are cut at the same time as each other, and as a ride" {
  var studio = studio_after(["group 0 1", "group 2 3", "cutgroup 0 10 20", "ride 0 10 20 1 11:5"])
  studio.do(["cutgroup 2 15 30", "cutgroup 0 20 25", "play 100"])
  expect studio.ask("stop") == "ok 0:10:25 1:10:25 2:15:30 3:15:30"
}

test "a group's cut that a jump keeps still holds the group" {
  var studio = studio_with_group(["cutgroup 0 50 60", "locate 50"])
  expect studio.ask("group 0 3") == "error riding"
  studio.do(["locate 51", "group 0 3"])
}
