type Studio { song: Desk? = none }

// Returns the reply without its id, as in "ok 100 0:5" or "error no_song".
fn Studio.ask(edit self, command: Str) -> Text {
  reply_to(edit @song, Request { id: 1, text: command })
    .trim_end()
    .replace("ok 1", "ok")
    .replace("error 1", "error")
}

fn Studio.do(edit self, commands: [Str]) {
  for command in commands { expect @ask(command).starts_with("ok") }
}

// Returns a studio with four faders and a song of 100 frames, once it has run the commands.
fn studio_after(commands: [Str]) -> Studio {
  var studio = Studio {}
  studio.do(["song 4 100"])
  studio.do(commands)
  studio
}

// ## Loading

test "a loaded curve comes back as its moves" {
  var studio = studio_after(["load 1 100 0:500 10:520 20:520 99:0"])
  expect studio.ask("curve 1 0 100") == "ok 100 0:500 10:520 99:0"
  expect studio.ask("curve 1 15 99") == "ok 99 15:520"
  expect studio.ask("curve 0 0 100") == "ok 100 0:0"
}

test "a load replaces only the stretch that it covers" {
  var studio = studio_after(["load 0 100 0:500 30:600", "load 0 40 20:1023"])
  expect studio.ask("curve 0 0 100") == "ok 100 0:500 20:1023 40:600"
}

test "a long curve comes in pages that can be loaded again" {
  var studio = studio_after(["song 2 360000"])
  moves = List.filled_by(501, i => "{359_000 + i}:{1000 + i % 2}")
  studio.do(["load 0 360000 {moves.join(" ")}"])

  page = "359500 {moves[..500].join(" ")}"
  expect studio.ask("curve 0 359000 360000") == "ok {page}"
  expect studio.ask("curve 0 359500 360000") == "ok 360000 359500:1000"
  studio.do(["load 1 {page}"])
  expect studio.ask("curve 1 359000 359500") == "ok {page}"
}

test "a bad load is refused, and changes nothing" {
  (command, reason) = each(
    ("load 4 100 0:1", "no_such_fader"),
    ("load 0 101 0:1", "past_end"),
    ("load 0 100 0:1 9:2 9:3", "out_of_order"),
    ("load 0 50 0:1 50:2", "out_of_order"),
    ("load 0 100 0:1 5:1024", "bad_arguments"),
    ("load 0 100 0:1 5", "bad_arguments"),
    ("load 0 100", "bad_arguments"),
    ("load 0 100 0:1{" ".repeat(8192)}", "too_large"),
    ("song 129 100", "bad_arguments"),
    ("lode 0 100 0:1", "unknown_command"),
  )
  var studio = studio_after(["load 0 100 0:500"])
  expect studio.ask(command) == "error {reason}"
  expect studio.ask("curve 0 0 100") == "ok 100 0:500"
}

test "nothing works until a song is open" {
  var studio = Studio {}
  expect studio.ask("curve 0 0 1") == "error no_song"
}

// ## Playing

test "a motor chases the mix at its own speed, and stops when it gets there" {
  var studio = studio_after(["song 2 100", "load 0 100 0:95 20:50", "load 1 100 0:1000", "play 5"])
  expect studio.ask("sliders") == "ok 5 50:driven 50:driven"
  studio.do(["play 20"])
  expect studio.ask("sliders") == "ok 20 95:still 200:driven"
  studio.do(["motors 3", "play 22"])
  expect studio.ask("sliders") == "ok 22 89:driven 206:driven"
}

test "after a jump, a slider has to travel to its new level" {
  var studio = studio_after(["song 1 100", "load 0 100 0:20 50:900", "play 10", "locate 60"])
  expect studio.ask("sliders") == "ok 60 20:still"
  studio.do(["play 100"])
  expect studio.ask("sliders") == "ok 100 420:driven"
  expect studio.ask("curve 0 0 100") == "ok 100 0:20 50:900"
}

test "the song plays only forward, and only to its end" {
  var studio = studio_after(["play 10"])
  expect studio.ask("play 10") == "ok"
  expect studio.ask("play 9") == "error passed"
  expect studio.ask("play 101") == "error past_end"
  expect studio.ask("locate 101") == "error past_end"
  expect studio.ask("motors 0") == "error bad_arguments"
}
