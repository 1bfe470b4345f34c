// Making groups, and riding them.
import ../strokes { FaderBelow }
import ./studio { Studio, studio_after, studio_with_group }

// ## Riding into an end stop

test "members that hit either end stop come back to their own levels" {
  var studio = studio_with_group(["ride 0 10 20 1 11:200 12:-300 13:10", "play 100"])
  expect studio.ask("stop") == "ok 0:11:21 1:11:21 2:11:21"
  expect studio.ask("curve 0 0 100") == "ok 100 0:500 11:700 12:200 13:510 21:500"
  expect studio.ask("curve 1 0 100") == "ok 100 0:1000 11:1023 12:700 13:1010 21:1000"
  expect studio.ask("curve 2 0 100") == "ok 100 0:100 11:300 12:0 13:110 21:100"
}

test "a group keeps its balance when it's brought back in a later pass" {
  offset = each(333, -333, 1023)
  var studio = studio_with_group(["ride 0 10 40 7 23:{offset}", "play 100", "locate 0"])
  studio.do(["ride 0 10 40 7 23:{-offset}", "play 100", "stop"])
  expect studio.ask("curve 0 0 100") == "ok 100 0:500"
  expect studio.ask("curve 1 0 100") == "ok 100 0:1000"
  expect studio.ask("curve 2 0 100") == "ok 100 0:100"
}

test "a pass that can't be heard still shows in travel, is reported, and is undone" {
  var studio = studio_after(["song 2 100", "loadtravel 0 100 0:-50", "loadtravel 1 100 0:-200"])
  studio.do(["group 0 1", "ride 0 10 20 1 11:-100", "play 15"])
  expect studio.ask("travel 1 0 100") == "ok 100 0:-200 11:-300 15:-200"
  studio.do(["play 100"])
  expect studio.ask("stop") == "ok 0:11:21 1:11:21"
  expect studio.ask("curve 1 0 100") == "ok 100 0:0"
  expect studio.ask("undo") == "ok 0:11:21 1:11:21"
  expect studio.ask("travel 1 0 100") == "ok 100 0:-200"
}

test "a write on a pinned member glides from beyond the end stop, so a ride uncovers no step" {
  var studio = studio_after(["song 2 100", "load 0 100 0:800", "group 0 1"])
  studio.do(["ride 0 0 100 1 1:-600", "play 100", "locate 0"])
  studio.do(["write 1 10 30 10 20:300", "play 100", "locate 0"])
  expect studio.ask("curve 1 0 100")
    == "ok 100 0:0 17:30 18:120 19:210 20:300 31:210 32:120 33:30 34:0"

  studio.do(["ride 0 0 100 1 1:+600", "play 100", "stop"])
  expect studio.ask("curve 1 0 21")
    == "ok 21 0:0 11:90 12:180 13:270 14:360 15:450 16:540 17:630 18:720 19:810 20:900"
  expect studio.ask("curve 1 21 100")
    == "ok 100 21:900 31:810 32:720 33:630 34:540 35:450 36:360 37:270 38:180 39:90 40:0"
}

test "a member that's trimmed into an end stop and back keeps its place in the group" {
  var studio = studio_with_group(["trim 1 10 40 7 23:+300", "play 100", "locate 0"])
  studio.do(["trim 1 10 40 7 23:-300", "play 100"])
  expect studio.ask("curve 1 0 100") == "ok 100 0:1000"
}

// ## Joining or leaving a group during a pass

test "a trim goes past an end stop only if its fader is in a group when it lands" {
  (before, after, level) = each(("group 0 1", "group 0", 1000), ("group 0", "group 0 1", 723))
  var studio = studio_with_group([after, "trim 1 10 40 1 11:+300", before, "play 11", after])
  studio.do(["play 100", "locate 0", "trim 1 10 40 1 11:-300", "play 100"])
  expect studio.ask("curve 1 11 41") == "ok 41 11:{level}"
}

test "a trim that a jump keeps is limited by the end stops, if its group is dissolved first" {
  var studio = studio_after(["song 2 100", "load 1 100 0:1000", "group 0 1"])
  studio.do(["trim 1 50 60 1 51:+100", "locate 40", "group 0", "play 100"])
  expect studio.ask("stop") == "ok 1:51:61"
  expect studio.ask("travel 1 0 100") == "ok 100 0:1000 51:1023 61:1000"
}

test "a fader that's grouped during a trim keeps it, when it's ridden into a stop and back" {
  (level, trim, ride, pushed) = each((200, -100, -300, -200), (800, 100, 300, 1200))
  var studio = studio_after(["song 2 100", "load 0 100 0:600", "load 1 100 0:{level}"])
  studio.do(["trim 1 0 100 1 1:{trim}", "play 10", "group 0 1"])
  studio.do(["ride 0 20 60 1 21:{ride}", "play 100"])
  expect studio.ask("locate 0") == "ok 0:21:61 1:1:100"
  expect studio.ask("travel 1 0 100")
    == "ok 100 0:{level} 1:{level + trim} 21:{pushed} 61:{level + trim}"

  studio.do(["ride 0 20 60 1 21:{-ride}", "play 100"])
  expect studio.ask("stop") == "ok 0:21:61 1:21:61"
  expect studio.ask("curve 1 0 100") == "ok 100 0:{level} 1:{level + trim}"
}

test "a fader that's grouped during a trim that has met a stop is ridden in full from there" {
  var studio = studio_after(["song 2 100", "load 0 100 0:600", "load 1 100 0:200"])
  studio.do(["trim 1 0 100 1 1:-300", "play 10", "group 0 1", "ride 0 20 60 1 21:+300", "play 100"])
  expect studio.ask("stop") == "ok 0:21:61 1:1:100"
  expect studio.ask("curve 0 0 100") == "ok 100 0:600 21:900 61:600"
  expect studio.ask("travel 1 0 100") == "ok 100 0:200 1:0 21:300 61:0"
}

test "a stop lifts a ride in the middle of its line, and the lone trim under it" {
  var studio = studio_after(["song 2 100", "load 0 100 0:600", "load 1 100 0:200"])
  studio.do(["trim 1 0 100 2 1:-300", "play 10", "group 0 1", "ride 0 10 60 4 20:+400", "play 13"])
  expect studio.ask("stop") == "ok 0:11:17 1:1:17"
  expect studio.ask("curve 0 0 100") == "ok 100 0:600 11:640 12:680 14:660 15:640 16:620 17:600"
  expect studio.ask("travel 1 0 100") == "ok 100 0:200 1:0 11:40 12:80 14:160 15:240 16:220 17:200"
}

// Under the ride, this trim would go too far.
test "a trim that lands in a group goes over a ride, even if it was scripted in none" {
  var studio = studio_after(["loadtravel 1 100 0:32767", each("group 0", "group 0 1")])
  studio.do(["trim 1 10 40 1 30:0 31:+100", "group 0 1", "ride 0 20 60 1 21:-300", "play 100"])
  expect studio.ask("travel 1 0 100") == "ok 100 0:32767 21:32467 31:32567 41:32467 61:32767"
}

test "a fader that leaves its group past an end stop is trimmed back in, but no further out" {
  var studio = studio_with_group(["ride 0 0 100 1 1:+100", "play 100", "locate 0", "group 0"])
  studio.do(["trim 1 10 40 1 11:+300", "play 100"])
  expect studio.ask("locate 0") == "ok"
  studio.do(["trim 1 10 40 1 11:-100", "play 100"])
  expect studio.ask("curve 1 1 100") == "ok 100 1:1023 11:1000 41:1023"
}

// ## A ride and the other fingers

test "a member's motor follows its master, unless a finger holds the member" {
  var studio = studio_with_group(["motors 1023", "write 1 5 30 1", "ride 0 10 50 1 11:-50"])
  studio.do(["play 12"])
  expect studio.ask("sliders") == "ok 12 450:touched 1000:touched 50:driven 0:still"
  studio.do(["play 100", "stop"])
  expect studio.ask("curve 1 0 100") == "ok 100 0:1000 31:950 51:1000"
}

test "a ride that lands in the blend of a write on its master moves the whole group in full" {
  write = "write 0 0 10 40 1:500"
  ride = "ride 0 10 30 4 12:+100"
  var studio = studio_after(["song 2 100", "load 0 100 0:500", "load 1 100 0:400", "group 0 1"])
  studio.do(each([write, ride], [ride, write]))
  studio.do(["play 100"])
  expect studio.ask("curve 0 0 100") == "ok 100 0:500 11:550 12:600 31:575 32:550 33:525 34:500"
  expect studio.ask("curve 1 0 100") == "ok 100 0:400 11:450 12:500 31:475 32:450 33:425 34:400"
}

test "a write on a member overrides a ride only if it's still down when the ride lands" {
  (ride, curve) = each(
    ("ride 0 9 30 1 10:+100", "0:100 11:125 12:150 13:175 14:200 31:100"),
    ("ride 0 10 30 1 11:+100", "0:100 11:200 31:100"),
  )
  var studio = studio_with_group(["write 2 0 10 4", ride, "play 100"])
  expect studio.ask("curve 2 0 100") == "ok 100 {curve}"
}

test "a ride goes too far even where a write overrides it, and the song stays where it was" {
  var studio = studio_after(["song 2 100", "loadtravel 1 100 0:32767", "group 0 1"])
  studio.do(["write 1 0 50 1 1:500", "ride 0 10 20 1 11:+1", "play 5"])
  expect studio.ask("play 30") == "error too_far"
  expect studio.ask("sliders") == "ok 5 0:still 500:still"
  expect studio.ask("travel 1 0 100") == "ok 100 0:32767"
  expect studio.ask("undo") == "error nothing_to_undo"
}

test "a trim on a master changes only the master" {
  var studio = studio_with_group(["trim 0 10 20 1 11:5", "play 100"])
  expect studio.ask("stop") == "ok 0:11:21"
}

// ## Making groups

test "a fader is in one group at most" {
  (command, reason) = each(
    ("group 3 1", "already_grouped"),
    ("group 3 0", "already_grouped"),
    ("group 1 3", "already_grouped"),
    ("group 0 1 1", "bad_arguments"),
    ("group 0 0", "bad_arguments"),
    ("group 0 4", "no_such_fader"),
    ("ride 1 10 20 1", "not_a_master"),
  )
  var studio = studio_with_group([])
  expect studio.ask(command) == "error {reason}"
}

test "a group can be changed or dissolved, except while a ride is scripted" {
  var studio = studio_with_group(["group 0 3", "ride 0 10 20 1 11:5"])
  expect studio.ask("group 0 1") == "error riding"
  studio.do(["play 100"])
  expect studio.ask("stop") == "ok 0:11:21 3:11:21"
  studio.do(["group 0", "group 3 0", "locate 0"])
  expect studio.ask("ride 0 10 20 1") == "error not_a_master"
}

test "a group can be changed while other fingers are down" {
  var studio = studio_with_group(["trim 0 0 50 1", "write 1 0 50 1", "play 10"])
  expect studio.ask("group 0 1 2 3") == "ok"
}

type Members = List<FaderBelow<6>> where it.size <= 5

test "whatever groups have been made and dissolved, a ride moves the members that were last named" (
  requests: List<(FaderBelow<6>, Members)>,
) {
  var studio = studio_after(["song 6 2"]), master_of: List<Int?> = List.filled(6, none)
  for (master, members) in requests {
    named = [master] + members
    reply = studio.ask("group {named.map(fader => "{fader}").join(" ")}")
    if named.any(fader => named.count(other => other == fader) > 1) {
      expect reply == "error bad_arguments"
    } else if named.any(fader => master_of[fader] is some(other) and other != master) {
      expect reply == "error already_grouped"
    } else {
      expect reply == "ok"
      for fader, edit its_master in master_of {
        if its_master == master { its_master = none }
        if named.any(other => other == fader) and not members.is_empty() { its_master = master }
      }
    }
  }

  for master in 0..6 {
    reply = studio.ask("ride {master} 0 1 1 1:5")
    if master_of[master] == master {
      studio.do(["play 2"])
      moved = List.filled_by(6, fader => fader).filter(fader => master_of[fader] == master)
      expect studio.ask("locate 0") == "ok {moved.map(fader => "{fader}:1:2").join(" ")}"
    } else {
      expect reply == "error not_a_master"
    }
  }
}
