// How the sliders follow the mix, as the song plays and for a `snap`.
import ./studio { Studio, studio_after, studio_with_group }

// ## Playing

test "a motor chases the mix at its own speed, and stops when it gets there" {
  var studio = studio_after(["song 2 100", "load 0 100 0:95 20:50", "load 1 100 0:1000", "play 5"])
  expect studio.ask("sliders") == "ok 5 50:driven 50:driven"
  studio.do(["play 20"])
  expect studio.ask("sliders") == "ok 20 95:still 200:driven"
  studio.do(["motors 3", "play 22"])
  expect studio.ask("sliders") == "ok 22 89:driven 206:driven"
}

test "after a jump, a slider has to travel to its new level" {
  var studio = studio_after(["song 1 100", "load 0 100 0:20 50:900", "play 10", "locate 60"])
  expect studio.ask("sliders") == "ok 60 20:still"
  studio.do(["play 100"])
  expect studio.ask("sliders") == "ok 100 420:driven"
  expect studio.ask("curve 0 0 100") == "ok 100 0:20 50:900"
}

test "the song plays only forward, and only to its end" {
  var studio = studio_after(["play 10"])
  expect studio.ask("play 10") == "ok"
  expect studio.ask("play 9") == "error passed"
  expect studio.ask("play 101") == "error past_end"
  expect studio.ask("locate 101") == "error past_end"
  expect studio.ask("motors 0") == "error bad_arguments"
}

// ## Snapping

test "a snap needs a song, and takes no arguments" {
  var studio = Studio()
  expect studio.ask("snap") == "error no_song"
  studio.do(["song 1 100"])
  expect studio.ask("snap 0") == "error bad_arguments"
  expect studio.ask("snap") == "ok"
}

test "a snap takes the sliders to the mix after a jump, and while the song plays" {
  var studio = studio_after(["song 2 1000", "load 0 1000 0:100 500:900"])
  studio.do(["load 1 1000 0:700 600:40", "motors 1", "locate 600"])
  expect studio.ask("sliders") == "ok 600 0:still 0:still"
  studio.do(["snap"])
  expect studio.ask("sliders") == "ok 600 900:still 40:still"
  studio.do(["locate 0", "play 5"])
  expect studio.ask("sliders") == "ok 5 895:driven 45:driven"
  studio.do(["snap", "snap"])
  expect studio.ask("sliders") == "ok 5 100:driven 700:driven"
  studio.do(["play 6"])
  expect studio.ask("sliders") == "ok 6 100:still 700:still"
  expect studio.ask("stop") == "ok"
  expect studio.ask("undo") == "error nothing_to_undo"
}

test "a snap at the end of the song goes under a cut, up to an end stop, and back after an undo" {
  var studio = studio_after(["song 2 100", "load 0 100 0:500 99:300", "load 1 100 0:1000"])
  studio.do(["group 0 1", "ride 0 0 100 1 1:+100", "cut 0 90 100", "play 100"])
  expect studio.ask("stop") == "ok 0:1:100 1:1:100"
  studio.do(["snap"])
  expect studio.ask("sliders") == "ok 100 400:still 1023:still"
  expect studio.ask("undo") == "ok 0:1:100 1:1:100"
  expect studio.ask("sliders") == "ok 100 400:still 1023:still"
  studio.do(["snap"])
  expect studio.ask("sliders") == "ok 100 300:still 1000:still"
}

test "a snap in a blend goes to the latest frame played, and the pass goes on" {
  var studio = studio_after(["song 1 100", "load 0 100 0:500", "motors 1"])
  studio.do(["write 0 10 20 10 11:900", "cut 0 40 50", "play 25"])
  expect studio.ask("curve 0 24 26") == "ok 26 24:740 25:500"
  studio.do(["snap"])
  expect studio.ask("sliders") == "ok 25 740:driven"
  expect studio.ask("undo") == "error recording"
  studio.do(["play 100"])
  expect studio.ask("stop") == "ok 0:11:50"
  expect studio.ask("curve 0 24 100") == "ok 100 24:740 25:700 26:660 27:620 28:580 29:540 30:500"
}

test "a finger that lands after a snap finds its slider there" {
  var studio = studio_after(["song 1 100", "load 0 100 0:800", "locate 50"])
  studio.do(["trim 0 52 60 2 53:-100", "snap", "play 55"])
  expect studio.ask("sliders") == "ok 55 700:touched"
  studio.do(["play 100"])
  expect studio.ask("stop") == "ok 0:53:62"
  expect studio.ask("curve 0 0 100") == "ok 100 0:800 53:700 61:750 62:800"
}

test "a snap goes to the latest frame played once a finger or a press has landed on any fader" {
  script = each("trim 1 0 5 1", "cut 1 0 5")
  var studio = studio_after(["song 2 100", "load 0 100 0:500 10:900", script, "play 10", "snap"])
  expect studio.ask("sliders") == "ok 10 500:driven 0:still"
  studio.do(["stop", "trim 1 10 20 1", "cut 1 10 20", "snap"])
  expect studio.ask("sliders") == "ok 10 900:still 0:still"
}

test "a snap leaves a slider with its finger, and moves the rest of its group" {
  var studio = studio_after(["song 2 100", "load 0 100 0:500", "load 1 100 0:800", "group 0 1"])
  studio.do(["ride 0 10 20 4 12:+100", "play 15"])
  expect studio.ask("sliders") == "ok 15 200:touched 150:driven"
  expect studio.ask("snap") == "ok"
  expect studio.ask("sliders") == "ok 15 200:touched 900:driven"
  studio.do(["play 16"])
  expect studio.ask("sliders") == "ok 16 200:touched 900:still"
}

test "a finger keeps a snap from its slider just while that reads as touched" {
  (commands, slider) = each(
    ("play 10", "10 500:driven"),
    ("play 11", "11 100:touched"),
    ("play 20", "20 100:touched"),
    ("play 21", "21 500:driven"),
    ("play 15,stop", "15 500:still"),
  )
  var studio = studio_after(["song 1 100", "load 0 100 0:500"])
  studio.do(["{each("write", "trim")} 0 10 20 1"])
  studio.do(commands.split(',').list())
  studio.do(["snap"])
  expect studio.ask("sliders") == "ok {slider}"
}
