// Scripting trims and writes, and ending and undoing their passes.
import ./studio { Studio, studio_after, studio_with_group }

// ## Trimming

test "a trim keeps the earlier moves under it, and then blends out" {
  var studio = studio_after(["load 0 100 0:500 15:300 80:700", "trim 0 10 20 4 12:+100"])
  studio.do(["play 100", "stop"])
  expect studio.ask("curve 0 0 100")
    == "ok 100 0:500 11:550 12:600 15:400 21:375 22:350 23:325 24:300 80:700"
}

test "a touched slider ignores the mix, and its motor takes over when the finger lifts" {
  var studio = studio_after(["song 1 100", "load 0 100 0:50 12:900", "trim 0 10 20 1 15:0 16:-7"])
  studio.do(["play 15"])
  expect studio.ask("sliders") == "ok 15 50:touched"
  studio.do(["play 20"])
  expect studio.ask("sliders") == "ok 20 43:touched"
  studio.do(["play 21"])
  expect studio.ask("sliders") == "ok 21 53:driven"
}

test "a finger that rests on a lagging slider trims nothing" {
  var studio = studio_after(["load 0 100 0:1000", "motors 1", "trim 0 10 20 5", "play 100", "stop"])
  expect studio.ask("curve 0 0 100") == "ok 100 0:1000"
}

test "a stop or a jump lifts the finger, and finishes its blend" {
  var studio = studio_after(["load 0 100 0:500", "trim 0 10 90 2 20:100", "play 12"])
  studio.do([each("stop", "locate 0", "locate 50"), "play 100", "stop"])
  expect studio.ask("curve 0 0 100") == "ok 100 0:500 11:510 13:505 14:500"
}

test "a stop just before a leap doesn't record it" {
  var studio = studio_after(["song 1 200", "load 0 200 0:500", "write 0 10 50 100 29:500 30:1023"])
  studio.do(["play 30"])
  expect studio.ask("stop") == "ok"
  expect studio.ask("curve 0 0 200") == "ok 200 0:500"
  expect studio.ask("undo") == "error nothing_to_undo"
}

test "a jump ends a line where it was last played, but a finger played to its end gets there" {
  var studio = studio_after(["song 1 100", "load 0 100 0:500", "trim 0 10 50 4 20:-400", "play 13"])
  expect studio.ask("locate 0") == "ok 0:11:17"
  expect studio.ask("curve 0 0 100") == "ok 100 0:500 11:460 12:420 14:440 15:460 16:480 17:500"
  expect studio.ask("undo") == "ok 0:11:17"

  studio.do(["trim 0 10 13 4 13:-120", "play 13"])
  expect studio.ask("stop") == "ok 0:11:17"
  expect studio.ask("curve 0 0 100")
    == "ok 100 0:500 11:460 12:420 13:380 14:410 15:440 16:470 17:500"
}

test "once a pass has ended, no slider is touched and no motor is on" {
  var studio = studio_after(["song 2 100", "load 0 100 0:500", "load 1 100 0:1000"])
  studio.do(["trim 0 10 90 4 12:+100", "play 15"])
  expect studio.ask("sliders") == "ok 15 200:touched 150:driven"
  studio.do([each("stop", "locate 15")])
  expect studio.ask("sliders") == "ok 15 200:still 150:still"
}

test "a jump keeps the fingers that are still ahead, and a stop drops them" {
  var studio = studio_after(["trim 0 10 30 1 11:5", "trim 1 20 30 1 21:5", "locate 20", "play 40"])
  studio.do(["trim 2 40 60 1 41:5", "stop", "play 100", "stop"])
  expect studio.ask("curve 0 0 100") == "ok 100 0:0"
  expect studio.ask("curve 1 0 100") == "ok 100 0:0 21:5 31:0"
  expect studio.ask("curve 2 0 100") == "ok 100 0:0"
}

test "a blend ends with the song" {
  var studio = studio_after(["trim 0 90 98 10 91:100", "play 100", "stop"])
  expect studio.ask("curve 0 0 100") == "ok 100 0:0 91:100 99:90"
}

test "a request that would spoil the pass is refused" {
  (command, reason) = each(
    ("trim 0 29 40 5", "already_touched"),
    ("trim 1 24 40 5", "passed"),
    ("trim 1 30 101 5", "past_end"),
    ("trim 4 30 40 5", "no_such_fader"),
    ("trim 1 30 30 5", "out_of_order"),
    ("trim 1 30 40 5 30:1", "out_of_order"),
    ("trim 1 30 40 5 41:1", "out_of_order"),
    ("trim 1 30 40 5 35:1 35:2", "out_of_order"),
    ("trim 1 30 40 0", "bad_arguments"),
    ("trim 1 30 40 5 35:-1024", "bad_arguments"),
    ("write 1 30 40 5 35:-1", "bad_arguments"),
    ("trim 1 30 40", "bad_arguments"),
    ("load 1 100 0:1", "recording"),
    ("undo", "recording"),
  )
  var studio = studio_after(["trim 0 20 30 5", "play 25"])
  expect studio.ask(command) == "error {reason}"
  expect studio.ask("trim 0 30 40 5") == "ok"
}

test "a pass has room for 4096 fingers" {
  var studio = studio_after(["song 1 5000"])
  for frame in 0..4096 { studio.do(["trim 0 {frame} {frame + 1} 1"]) }
  expect studio.ask("trim 0 4096 4097 1") == "error too_many_fingers"
}

test "a pass that pushes a fader too far to keep track of is discarded" {
  var studio = studio_after(["group 1 2"])
  for _ in 0..32 { studio.do(["trim 1 0 10 1 10:1023", "play 20", "locate 0"]) }
  studio.do(["trim 0 0 10 1 1:5", "trim 1 0 10 1 10:1023", "play 10"])
  expect studio.ask(each("play 20", "stop", "locate 0")) == "error too_far"
  expect studio.ask("sliders").words().list()[2..].all(slider => slider.ends_with(":still"))
  expect studio.ask("curve 0 0 100") == "ok 100 0:0"
  studio.do(["play 100", "stop"])
  expect studio.ask("curve 0 0 100") == "ok 100 0:0"
}

// ## Overwriting

test "a write starts from the earlier pass, replaces it, and blends into it again" {
  var studio = studio_after(["load 0 100 0:500 15:0 18:300 80:700", "write 0 10 20 4 12:700"])
  studio.do(["play 100", "stop"])
  expect studio.ask("curve 0 0 100")
    == "ok 100 0:500 11:600 12:700 21:600 22:500 23:400 24:300 80:700"
}

test "a finger that rests on a lagging slider holds the level of the mix, and not the slider's" {
  var studio = studio_after(["song 1 100", "load 0 100 0:800 15:0 18:800", "write 0 10 20 5"])
  studio.do(["play 20"])
  expect studio.ask("sliders") == "ok 20 100:touched"
  studio.do(["stop"])
  expect studio.ask("curve 0 0 100") == "ok 100 0:800"
}

test "a lagging slider and its recording meet at the finger's first waypoint" {
  var studio = studio_after(["song 1 100", "load 0 100 0:800", "write 0 10 20 1 12:400", "play 12"])
  expect studio.ask("sliders") == "ok 12 250:touched"
  studio.do(["play 13"])
  expect studio.ask("sliders") == "ok 13 400:touched"
  expect studio.ask("curve 0 0 13") == "ok 13 0:800 11:600 12:400"
}

test "a finger that lands during a blend starts from there, whichever was scripted first" {
  first = "write 0 10 20 4 11:400"
  second = "write 0 22 30 2"
  var studio = studio_after(each([first, second], [second, first]))
  studio.do(["play 100", "stop"])
  expect studio.ask("curve 0 0 100") == "ok 100 0:0 11:400 21:300 22:200 31:100 32:0"
}

// ## End stops, for a fader that's in no group

test "a trim that meets an end stop blends back from there" {
  var studio = studio_after(["load 0 100 0:100", "trim 0 10 20 4 11:-1023", "play 100"])
  expect studio.ask("curve 0 0 100") == "ok 100 0:100 11:0 21:25 22:50 23:75 24:100"
}

test "a write over a passage that was trimmed to silence is heard in full" {
  var studio = studio_after(["load 0 100 0:100", "trim 0 0 100 1 1:-1023", "play 100", "locate 0"])
  studio.do(["write 0 10 20 4 14:100", "play 100"])
  expect studio.ask("curve 0 1 100") == "ok 100 1:0 11:25 12:50 13:75 14:100 21:75 22:50 23:25 24:0"
}

test "a fader that was trimmed to the top can be trimmed down from there" {
  var studio = studio_after(["load 0 100 0:900", "trim 0 0 100 1 1:+500", "play 100", "locate 0"])
  studio.do(["trim 0 10 20 1 11:-300", "play 100"])
  expect studio.ask("curve 0 1 100") == "ok 100 1:1023 11:723 21:1023"
}

test "a fader that's loaded past a stop is trimmed back in, but no further out" {
  var studio = studio_after(["song 1 100", "loadtravel 0 100 0:1200"])
  studio.do(["trim 0 10 20 1 11:+100", "trim 0 30 40 4 31:-400", "play 100"])
  expect studio.ask("stop") == "ok 0:31:44"
  expect studio.ask("travel 0 0 100") == "ok 100 0:1200 31:800 41:900 42:1000 43:1100 44:1200"
  expect studio.ask("curve 0 0 100") == "ok 100 0:1023 31:800 41:900 42:1000 43:1023"
}

// ## Undo

test "passes are undone one at a time, and each reply says what was revised" {
  var studio = studio_after(["load 0 100 0:500", "trim 0 10 20 1 11:50", "trim 2 0 9 1 1:7"])
  studio.do(["play 50"])
  expect studio.ask("locate 0") == "ok 0:11:21 2:1:10"
  studio.do(["write 0 14 30 1 15:100", "play 50"])
  expect studio.ask("stop") == "ok 0:15:31"
  expect studio.ask("curve 0 0 100") == "ok 100 0:500 11:550 15:100 31:500"

  expect studio.ask("undo") == "ok 0:15:31"
  expect studio.ask("curve 0 0 100") == "ok 100 0:500 11:550 21:500"
  expect studio.ask("undo") == "ok 0:11:21 2:1:10"
  expect studio.ask("curve 0 0 100") == "ok 100 0:500"
  expect studio.ask("undo") == "error nothing_to_undo"
}

test "a pass that changes nothing isn't a step to undo" {
  var studio =
    studio_after(["trim 0 10 20 1 11:50", "play 50", "locate 0", "trim 1 0 9 1", "play 50"])
  expect studio.ask("stop") == "ok"
  expect studio.ask("undo") == "ok 0:11:21"
}

test "an undo doesn't go back past a load" {
  var studio = studio_after(["trim 0 10 20 1 11:50", "play 50", "stop"])
  studio.do(["{each("load", "loadtravel")} 1 100 0:9"])
  expect studio.ask("undo") == "error nothing_to_undo"
}

test "the latest 100 passes can be undone" {
  var studio = studio_after([])
  for _ in 0..103 { studio.do(["trim 0 0 9 1 1:1", "play 50", "locate 0"]) }
  for _ in 0..100 { studio.do(["undo"]) }
  expect studio.ask("undo") == "error nothing_to_undo"
  expect studio.ask("curve 0 0 100") == "ok 100 0:0 1:3 10:0"
}
