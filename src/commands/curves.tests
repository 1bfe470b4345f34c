// Loading a fader's moves, and reading them back with `curve`, `heard` and `travel`.
import ../strokes { Stroke }
import ./studio { Studio, studio_after, studio_with_group }

// ## Loading and reading

test "a loaded curve comes back as its moves" {
  var studio = studio_after(["load 1 100 0:500 10:520 20:520 99:0"])
  expect studio.ask("curve 1 0 100") == "ok 100 0:500 10:520 99:0"
  expect studio.ask("curve 1 15 99") == "ok 99 15:520"
  expect studio.ask("curve 0 0 100") == "ok 100 0:0"
}

test "a load replaces only the stretch that it covers" {
  var studio = studio_after(["load 0 100 0:500 30:600", "load 0 40 20:1023"])
  expect studio.ask("curve 0 0 100") == "ok 100 0:500 20:1023 40:600"
}

test "a long curve comes in pages that can be loaded again" {
  var studio = studio_after(["song 2 360000"])
  moves = List.filled_by(501, i => "{359_000 + i}:{1000 + i % 2}")
  studio.do(["load 0 360000 {moves.join(" ")}"])

  page = "359500 {moves[..500].join(" ")}"
  expect studio.ask("curve 0 359000 360000") == "ok {page}"
  expect studio.ask("curve 0 359500 360000") == "ok 360000 359500:1000"
  studio.do(["load 1 {page}"])
  expect studio.ask("curve 1 359000 359500") == "ok {page}"
}

test "a bad load is refused, and changes nothing" {
  load = each("load", "loadtravel")
  (command, reason) = each(
    ("{load} 4 100 0:1", "no_such_fader"),
    ("{load} 0 101 0:1", "past_end"),
    ("{load} 0 100 0:1 9:2 9:3", "out_of_order"),
    ("{load} 0 50 0:1 50:2", "out_of_order"),
    ("load 0 100 0:1 5:1024", "bad_arguments"),
    ("load 0 100 0:1 5:-1", "bad_arguments"),
    ("{load} 0 100 0:1 5", "bad_arguments"),
    ("{load} 0 100", "bad_arguments"),
    ("{load} 0", "bad_arguments"),
    ("{load} 0 100 0:1{" ".repeat(8192)}", "too_large"),
    ("song 129 100", "bad_arguments"),
    ("lode 0 100 0:1", "unknown_command"),
  )
  var studio = studio_after(["load 0 100 0:500"])
  expect studio.ask(command) == "error {reason}"
  expect studio.ask("curve 0 0 100") == "ok 100 0:500"
}

test "heard and travel refuse what curve does" {
  (arguments, reason) = each(
    ("4 0 100", "no_such_fader"),
    ("0 0 101", "past_end"),
    ("0 20 20", "out_of_order"),
    ("0 20", "bad_arguments"),
  )
  var studio = studio_after([])
  expect studio.ask("{each("curve", "heard", "travel")} {arguments}") == "error {reason}"
}

// ## What's heard

test "a cut is heard as level 0, and the curve keeps the moves under it" {
  var studio = studio_after(["load 0 100 0:500 15:600 40:0 60:7", "loadcuts 0 0 100 10:20 30:50"])
  expect studio.ask("heard 0 0 100") == "ok 100 0:500 10:0 20:600 30:0 60:7"
  expect studio.ask("heard 0 12 25") == "ok 25 12:0 20:600"
  expect studio.ask("curve 0 0 100") == "ok 100 0:500 15:600 40:0 60:7"
}

test "what's heard comes in pages of 500 moves" {
  cuts = List.filled_by(300, i => "{2 * i}:{2 * i + 1}")
  moves = List.filled_by(600, i => "{i}:{i % 2 * 9}")
  var studio = studio_after(["song 1 600", "load 0 600 0:9", "loadcuts 0 0 600 {cuts.join(" ")}"])
  expect studio.ask("heard 0 0 600") == "ok 500 {moves[..500].join(" ")}"
  expect studio.ask("heard 0 500 600") == "ok 600 {moves[500..].join(" ")}"
}

// ## Saving and loading travel

test "a group that's faded out, saved and loaded into a new song is ridden back in balance" {
  var studio = studio_after(["song 2 100", "load 0 100 0:800", "load 1 100 0:300", "group 0 1"])
  studio.do(["ride 0 49 100 1 50:-900", "play 100"])
  expect studio.ask("stop") == "ok 0:50:100 1:50:100"
  expect studio.ask("curve 1 0 100") == "ok 100 0:300 50:0"
  expect studio.ask("travel 0 0 100") == "ok 100 0:800 50:-100"
  expect studio.ask("travel 1 0 100") == "ok 100 0:300 50:-600"

  studio.do(["song 2 100", "loadtravel 0 100 0:800 50:-100", "loadtravel 1 100 0:300 50:-600"])
  studio.do(["group 0 1", "ride 0 49 100 1 50:+900", "play 100"])
  expect studio.ask("stop") == "ok 0:50:100 1:50:100"
  expect studio.ask("curve 0 0 100") == "ok 100 0:800"
  expect studio.ask("curve 1 0 100") == "ok 100 0:300"
}

test "travel goes to the limits of a setting, under a cut, and on a fader in no group" {
  var studio = studio_after(["song 1 100", "loadcuts 0 0 100 5:15"])
  studio.do(["loadtravel 0 100 0:32767 10:1024 20:-32768 30:7"])
  expect studio.ask("travel 0 5 100") == "ok 100 5:32767 10:1024 20:-32768 30:7"
  expect studio.ask("curve 0 0 100") == "ok 100 0:1023 20:0 30:7"
  expect studio.ask("heard 0 0 100") == "ok 100 0:1023 5:0 15:1023 20:0 30:7"
  expect studio.ask("cuts 0 0 100") == "ok 100 5:15"
  for command in ["loadtravel 0 100 0:32768", "loadtravel 0 100 0:-32769", "load 0 100 0:1024"] {
    expect studio.ask(command) == "error bad_arguments"
  }

  expect studio.ask("travel 1 0 100") == "error no_such_fader"
  studio.do(["cut 0 0 5", "play 1"])
  expect studio.ask("loadtravel 0 100 0:5") == "error recording"
}

test "the longest page of travel can be loaded again" {
  var studio = studio_after(["song 128 360000"])
  moves = List.filled_by(501, i => "{359_000 + i}:{-32_768 + i % 2}")
  studio.do(["loadtravel 127 360000 {moves.join(" ")}"])

  page = "359500 {moves[..500].join(" ")}"
  expect studio.ask("travel 127 359000 360000") == "ok {page}"
  expect studio.ask("travel 127 359500 360000") == "ok 360000 359500:-32768"
  studio.do(["loadtravel 126 {page}"])
  expect studio.ask("travel 126 359000 359500") == "ok {page}"
}

test "a load replaces the travel in just the stretch that it covers" {
  var studio =
    studio_after(["loadtravel 0 100 0:2000", "{each("load", "loadtravel")} 0 40 20:1023"])
  expect studio.ask("travel 0 0 100") == "ok 100 0:2000 20:1023 40:2000"
}

// It fits the song of `studio_with_group`.
type QuickStroke = Stroke<4, 30, 1, 30>

// Returns the replies to a whole pass, and then each fader's curve.
fn Studio.replies_to_pass(edit self, strokes: [QuickStroke]) -> List<Text> {
  commands = strokes.map(stroke => stroke.command())
    + ["play 100", "locate 0"]
    + List.filled_by(4, fader => "curve {fader} 0 100")
  commands.map(command => @ask(command))
}

type Passes = List<List<QuickStroke>> where it.size <= 4

test "a mix that's saved and loaded into a new song gives the same moves in every later pass" (
  before: Passes,
  after: Passes,
) {
  var studio = studio_with_group([]), restored = studio_after([])
  for strokes in before { _ = studio.replies_to_pass(strokes) }
  for fader in 0..4 {
    page = studio.ask("travel {fader} 0 100").trim_prefix("ok ")
    restored.do(["loadtravel {fader} {page}"])
  }

  restored.do(["group 0 1 2"])
  for strokes in after {
    expect restored.replies_to_pass(strokes) == studio.replies_to_pass(strokes)
  }
}
