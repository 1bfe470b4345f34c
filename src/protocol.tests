// The proofs start from a Command, so these check that it's the one that was sent.

type Few<T> = List<T> where it.size <= 200  // They fit in one request.
type Gap = Int where 1 <= it <= 1000

test "each number in a request reaches its own place in the command" (
  fader: Fader,
  first: Frame,
  second: Frame,
  faders: FaderCount,
  length: SongLength,
  speed: Speed,
) {
  expect parse_command("song {faders} {length}") == :song(faders, length)
  expect parse_command("curve {fader} {first} {second}") == :show(:curve, fader, first, second)
  expect parse_command("cuts {fader} {first} {second}") == :cuts(fader, first, second)
  expect parse_command("heard {fader} {first} {second}") == :show(:heard, fader, first, second)
  expect parse_command("travel {fader} {first} {second}") == :show(:travel, fader, first, second)
  expect parse_command("play {first}") == :play(first)
  expect parse_command("locate {first}") == :locate(first)
  expect parse_command("motors {speed}") == :motors(speed)
}

test "a group has every member that was named" (master: Fader, members: Few<Fader>) {
  expect parse_command("group {master} {members.map(member => "{member}").join(" ")}")
    == :group(master, members)
}

test "a load has every move that was sent" (
  fader: Fader,
  until: Frame,
  levels: Few<(Frame, Level)>,
) {
  moves = levels.map(((at, level)) => Move { at, setting: Setting(level) })
  text = "load {fader} {until} {moves.map(move => "{move.at}:{move.setting}").join(" ")}"
  expect parse_command(text) == :load(fader, :moves(Page { moves, until }))
}

test "a loadtravel has every move that was sent" (fader: Fader, until: Frame, moves: Few<Move>) {
  text = "loadtravel {fader} {until} {moves.map(move => "{move.at}:{move.setting}").join(" ")}"
  expect parse_command(text) == :load(fader, :moves(Page { moves, until }))
}

test "a loadcuts has every cut that was sent" (
  fader: Fader,
  from: Frame,
  until: Frame,
  cuts: Few<Cut>,
) {
  listed = cuts.map(cut => "{cut.from}:{cut.until}").join(" ")
  expect parse_command("loadcuts {fader} {from} {until} {listed}")
    == :load(fader, :cuts(CutPage { from, until, cuts }))
}

test "a finger has every waypoint that was sent" (
  gesture: Gesture,
  fader: Fader,
  from: Gap,
  legs: Few<(Gap, Offset)>,
  rest: Gap,
  blend: Blend,
) {
  var path = List<Waypoint>(), at: Int = from
  for (gap, value) in legs {
    at += gap
    path.push(Waypoint { at, value: if gesture is :write { value.abs() } else { value } })
  }

  waypoints = path.map(point => "{point.at}:{point.value}").join(" ")
  expect parse_command("{gesture.name} {fader} {from} {at + rest} {blend} {waypoints}")
    == :finger(Finger(gesture, fader, from, at + rest, blend, path))
}

test "a press has the frames that were sent" (
  action: Action,
  fader: Fader,
  from: Gap,
  frames: Gap,
) {
  expect parse_command("{action.name} {fader} {from} {from + frames}")
    == :press(Press(action, fader, from, from + frames))
}

test "a command may have 8,192 bytes, and has to be text" {
  expect parse_command("stop".pad_end(8192)) == :stop
  expect parse_command("stop".pad_end(8193)) fails :too_large
  expect parse_command(concat(["stop ", [0xff]])) fails :unknown_command
}
