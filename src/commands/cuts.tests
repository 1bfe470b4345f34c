// Loading and saving cuts, and pressing the cut switches.
import ../press { Action }
import ./studio { Studio, studio_after, studio_with_group }

// ## Saving and loading cuts

test "loaded cuts come back joined, and clipped to what was asked" {
  var studio = studio_after(["loadcuts 0 0 10 0:5", "loadcuts 0 10 100 10:20 20:30 50:100"])
  studio.do(["loadcuts 0 60 70", "load 0 100 0:400"])
  expect studio.ask("cuts 0 0 100") == "ok 100 0:5 10:30 50:60 70:100"
  expect studio.ask("cuts 0 25 55") == "ok 55 25:30 50:55"
  expect studio.ask("cuts 1 0 100") == "ok 100"
  expect studio.ask("curve 0 0 100") == "ok 100 0:400"
}

test "a new song is all open" {
  var studio = studio_after(["loadcuts 0 0 100 0:100", "song 4 100"])
  expect studio.ask("cuts 0 0 100") == "ok 100"
}

test "more than 500 cuts come in pages" {
  cuts = List.filled_by(501, i => "{2 * i}:{2 * i + 1}")
  var studio = studio_after(["song 1 2000", "loadcuts 0 0 2000 {cuts.join(" ")}"])
  expect studio.ask("cuts 0 0 2000") == "ok 1000 {cuts[..500].join(" ")}"
  expect studio.ask("cuts 0 1000 2000") == "ok 2000 1000:1001"
  expect studio.ask("cuts 0 0 1000") == "ok 1000 {cuts[..500].join(" ")}"
}

test "the longest page of cuts can be loaded again, and its last cut is whole" {
  page = List.filled_by(500, i => "{350_000 + 9 * i}:{350_005 + 9 * i}").join(" ")
  var studio = studio_after(["song 128 360000", "loadcuts 127 350000 360000 {page} 359000:360000"])
  expect studio.ask("cuts 127 350000 360000") == "ok 359000 {page}"
  studio.do(["loadcuts 126 350000 359000 {page}"])
  expect studio.ask("cuts 126 0 360000") == "ok 360000 {page}"
}

test "a bad request to save or load cuts is refused, and changes nothing" {
  (command, reason) = each(
    ("loadcuts 4 0 100", "no_such_fader"),
    ("loadcuts 0 0 101", "past_end"),
    ("loadcuts 0 20 20", "out_of_order"),
    ("loadcuts 0 0 100 10:20 19:30", "out_of_order"),
    ("loadcuts 0 0 100 30:40 10:20", "out_of_order"),
    ("loadcuts 0 0 100 10:10", "out_of_order"),
    ("loadcuts 0 0 100 20:10", "out_of_order"),
    ("loadcuts 0 10 50 5:20", "out_of_order"),
    ("loadcuts 0 10 50 20:51", "out_of_order"),
    ("loadcuts 0 0 100 20:101", "out_of_order"),
    ("loadcuts 0 0 100 20:360001", "bad_arguments"),
    ("loadcuts 0 0 100 20", "bad_arguments"),
    ("loadcuts 0 0", "bad_arguments"),
    ("cuts 4 0 100", "no_such_fader"),
    ("cuts 0 0 101", "past_end"),
    ("cuts 0 20 20", "out_of_order"),
    ("cuts 0 0 100 5", "bad_arguments"),
  )
  var studio = studio_after(["loadcuts 0 0 100 40:60", "trim 0 10 20 1 11:50", "play 50", "stop"])
  expect studio.ask(command) == "error {reason}"
  expect studio.ask("cuts 0 0 100") == "ok 100 40:60"
  expect studio.ask("undo") == "ok 0:11:21"
}

test "cuts can't be loaded during a pass, and an undo doesn't go back past them" {
  var studio = studio_after(["trim 0 10 20 1 11:50", "play 50"])
  expect studio.ask("loadcuts 1 0 100") == "error recording"
  studio.do(["stop", "loadcuts 1 0 100 5:9"])
  expect studio.ask("undo") == "error nothing_to_undo"
  expect studio.ask("stop") == "ok"
}

// ## Pressing the switch

test "a cough stays cut under a later ride, and each pass is undone in turn" {
  var studio = studio_after(["song 2 100", "load 0 100 0:700", "load 1 100 0:650 25:600"])
  studio.do(["group 0 1", "cut 1 20 30", "play 100"])
  expect studio.ask("locate 0") == "ok 1:20:30"
  studio.do(["ride 0 10 40 2 11:+150", "play 100"])
  expect studio.ask("stop") == "ok 0:11:42 1:11:42"
  expect studio.ask("curve 1 0 100") == "ok 100 0:650 11:800 25:750 41:675 42:600"
  expect studio.ask("heard 1 0 100") == "ok 100 0:650 11:800 20:0 30:750 41:675 42:600"

  expect studio.ask("undo") == "ok 0:11:42 1:11:42"
  expect studio.ask("cuts 1 0 100") == "ok 100 20:30"
  expect studio.ask("undo") == "ok 1:20:30"
  expect studio.ask("cuts 1 0 100") == "ok 100"
}

test "a press ends with its pass, and the motor runs on under a cut" {
  var studio = studio_after(["song 1 100", "load 0 100 0:500", "cut 0 10 50", "cut 0 60 70"])
  studio.do(["play 20"])
  expect studio.ask("sliders") == "ok 20 200:driven"
  expect studio.ask("cuts 0 0 100") == "ok 100 10:20"
  expect studio.ask("heard 0 0 100") == "ok 100 0:500 10:0 20:500"
  for command in ["undo", "load 0 100 0:1", "loadcuts 0 0 100"] {
    expect studio.ask(command) == "error recording"
  }

  expect studio.ask("locate 55") == "ok 0:10:20"
  studio.do(["cut 0 80 90", "play 65"])
  expect studio.ask("stop") == "ok 0:60:65"
  studio.do(["play 100"])
  expect studio.ask("cuts 0 0 100") == "ok 100 10:20 60:65"
}

test "a jump drops the presses that have landed or that it skips, and keeps the rest" {
  var studio = studio_after(["cut 0 9 40", "cut 1 10 40", "cut 2 20 40", "play 10"])
  (frame, revised) = each((0, "1:10:40 2:20:40"), (11, "2:20:40"), (20, "2:20:40"))
  expect studio.ask("locate {frame}") == "ok 0:9:10"
  studio.do(["play 100"])
  expect studio.ask("stop") == "ok {revised}"
}

test "a press that hasn't landed waits through a load or an undo" {
  var studio = studio_after(["cut 1 0 5", "play 5", "stop", "cut 0 10 20", "play 10"])
  studio.do([each("undo", "load 0 100 0:1", "loadcuts 0 0 100"), "play 100"])
  expect studio.ask("stop") == "ok 0:10:20"
}

test "a finger and a press share a fader, and its one revised stretch" {
  var studio = studio_after(["song 1 100", "load 0 100 0:500", "cut 0 15 60"])
  studio.do(["write 0 10 20 2 11:300"])
  expect studio.ask("uncut 0 59 70") == "error already_touched"
  studio.do(["cut 0 60 70", "play 100"])
  expect studio.ask("stop") == "ok 0:11:70"
  expect studio.ask("cuts 0 0 100") == "ok 100 15:70"
  expect studio.ask("curve 0 0 100") == "ok 100 0:500 11:300 21:400 22:500"
  expect studio.ask("heard 0 12 80") == "ok 80 12:300 15:0 70:500"
}

test "an uncut opens its frames, and an undo cuts them again" {
  var studio = studio_after(["loadcuts 0 0 100 10:50", "uncut 0 0 20", "uncut 0 30 35", "play 100"])
  expect studio.ask("stop") == "ok 0:10:35"
  expect studio.ask("cuts 0 0 100") == "ok 100 20:30 35:50"
  expect studio.ask("undo") == "ok 0:10:35"
  expect studio.ask("cuts 0 0 100") == "ok 100 10:50"
}

test "presses that change nothing aren't a step to undo" {
  var studio = studio_after(["loadcuts 0 0 100 10:30 50:60", "cut 0 12 18", "uncut 0 30 50"])
  studio.do(["play 100"])
  expect studio.ask("stop") == "ok"
  expect studio.ask("undo") == "error nothing_to_undo"
}

test "a recorded cut stays when the moves, or the cuts of other frames, are loaded" {
  var studio = studio_after(["cut 0 0 5", "play 5"])
  expect studio.ask("locate 0") == "ok 0:0:5"
  studio.do(["loadcuts 0 10 100 10:20", "load 0 100 0:400"])
  expect studio.ask("cuts 0 0 100") == "ok 100 0:5 10:20"
  expect studio.ask("undo") == "error nothing_to_undo"
}

test "a press is refused as a finger is" {
  (arguments, reason) = each(
    ("0 9 20", "passed"),
    ("0 20 101", "past_end"),
    ("4 20 30", "no_such_fader"),
    ("0 20 20", "out_of_order"),
    ("4 20 20", "out_of_order"),
    ("0 20 30 5", "bad_arguments"),
    ("0 20", "bad_arguments"),
  )
  var studio = studio_after(["play 10"])
  expect studio.ask("{each(Action.all).name} {arguments}") == "error {reason}"
  studio.do(["play 100"])
  expect studio.ask("stop") == "ok"
}

test "presses count among a pass's 4096 fingers" {
  var studio = studio_after(["song 1 5000"])
  for at in 0..2048 { studio.do(["trim 0 {at} {at + 1} 1", "cut 0 {at} {at + 1}"]) }
  expect studio.ask("trim 0 4096 4097 1") == "error too_many_fingers"
  expect studio.ask("uncut 0 4096 4097") == "error too_many_fingers"
}

test "a pass that goes too far is discarded with its presses" {
  var studio = studio_after(["group 1 2", "loadcuts 0 0 100 0:3"])
  for _ in 0..32 { studio.do(["trim 1 0 10 1 10:1023", "play 20", "locate 0"]) }
  studio.do(["uncut 0 0 5", "cut 0 5 30", "cut 0 60 70", "trim 1 0 10 1 10:1023", "play 10"])
  expect studio.ask("cuts 0 0 100") == "ok 100 5:10"
  expect studio.ask(each("play 20", "stop", "locate 0")) == "error too_far"
  studio.do(["play 100"])
  expect studio.ask("stop") == "ok"
  expect studio.ask("cuts 0 0 100") == "ok 100 0:3"
}

test "the latest 100 passes can be undone, if they change only cuts" {
  var studio = studio_after(["song 1 200"])
  for at in 0..103 { studio.do(["cut 0 {at} {at + 1}", "play {at + 1}", "stop"]) }
  for _ in 0..100 { studio.do(["undo"]) }
  expect studio.ask("undo") == "error nothing_to_undo"
  expect studio.ask("cuts 0 0 200") == "ok 200 0:3"
}

// ## Cutting a group

test "a group's cut is recorded on each fader, and stays when the group is dissolved" {
  var studio = studio_after(["group 0 1 2", "uncut 1 10 30", "cutgroup 0 20 40", "cut 0 35 45"])
  expect studio.ask("group 0") == "error riding"
  expect studio.ask("cutgroup 1 50 60") == "error not_a_master"
  expect studio.ask("cutgroup 0 39 50") == "error already_touched"
  studio.do(["play 100"])
  expect studio.ask("group 0") == "error riding"
  expect studio.ask("stop") == "ok 0:20:45 1:30:40 2:20:40"
  studio.do(["group 0"])
  expect studio.ask("cuts 2 0 100") == "ok 100 20:40"
}

test "a fader's own press overrides its group's, whichever was scripted or landed first" {
  fader = each(0, 1)
  (from, cuts) = each((10, "30:40"), (20, "30:40"), (25, "20:25 30:40"))
  own = "uncut {fader} {from} 30"
  group = "cutgroup 0 20 40"
  var studio = studio_with_group(each([own, group], [group, own], [group, "play {from}", own]))
  studio.do(["play 100"])
  expect studio.ask("cuts {fader} 0 100") == "ok 100 {cuts}"
  expect studio.ask("cuts 2 0 100") == "ok 100 20:40"
}

test "a group's cut goes under a fader's own press that has already landed" {
  var studio = studio_with_group(["uncut 1 10 30", "play 15", "cutgroup 0 15 40", "play 35"])
  expect studio.ask("stop") == "ok 0:15:35 1:30:35 2:15:35"
}

test "a cut on a master changes only the master, and doesn't hold its group" {
  var studio = studio_with_group(["cut 0 10 20", "play 15", "group 0 1 2 3", "play 100"])
  expect studio.ask("stop") == "ok 0:10:20"
}

test "groups are cut at the same time as each other, and as a ride" {
  var studio = studio_after(["group 0 1", "group 2 3", "cutgroup 0 10 20", "ride 0 10 20 1 11:5"])
  studio.do(["cutgroup 2 15 30", "cutgroup 0 20 25", "play 100"])
  expect studio.ask("stop") == "ok 0:10:25 1:10:25 2:15:30 3:15:30"
}

test "a group's cut that a jump keeps still holds the group" {
  var studio = studio_with_group(["cutgroup 0 50 60", "locate 50"])
  expect studio.ask("group 0 3") == "error riding"
  studio.do(["locate 51", "group 0 3"])
}
