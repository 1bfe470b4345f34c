// Reads requests. README.md describes them.
import ./finger { Finger, Gesture, Waypoint }
import ./mix { Cut, CutPage, Move, Page }
import ./press { Action, Press }
import ./refusal { Refusal }
import ./units { Blend, Fader, FaderCount, Frame, Level, Offset, Setting, SongLength, Speed }

const max_request_size = 8192

// A datagram, split into the number that its sender gave it and the command that follows.
pub data Request { id: Int, text: [u8] }

pub type Command =
  | song(faders: FaderCount, length: SongLength)
  | load(fader: Fader, page: Page)
  | curve(fader: Fader, from: Frame, until: Frame)
  | heard(fader: Fader, from: Frame, until: Frame)
  | travel(fader: Fader, from: Frame, until: Frame)
  | load_cuts(fader: Fader, page: CutPage)
  | cuts(fader: Fader, from: Frame, until: Frame)
  | play(until: Frame)
  | locate(Frame)
  | stop
  | undo
  | group(master: Fader, members: List<Fader>)
  | finger(Finger)
  | press(Press)
  | motors(Speed)
  | sliders
  | snap

// Returns none unless the datagram begins with a number. A reply never does, so two consoles can't
// be set to answering each other forever.
pub fn parse_request(datagram: [u8]) -> Request? {
  (id, text) = datagram.trim().cut(' ')
  Request { id: try id.parse_digits(10), text: text else [] }
}

pub fn parse_command(text: [u8]) -> Command fails Refusal {
  if text.size > max_request_size { fail :too_large }
  words = (text.utf8() else fail :unknown_command).words().list()
  match words[..] {
    ["song", faders, length] => :song(
      FaderCount.of(parse_number(faders)) else fail :bad_arguments,
      SongLength.of(parse_number(length)) else fail :bad_arguments,
    )
    ["load", fader, until, ..] => :load(parse_fader(fader), Page {
      moves: words[3..].map(parse_move),
      until: parse_frame(until),
    })
    ["loadtravel", fader, until, ..] => :load(parse_fader(fader), Page {
      moves: words[3..].map(parse_travel),
      until: parse_frame(until),
    })
    ["curve", fader, from, until] =>
      :curve(parse_fader(fader), parse_frame(from), parse_frame(until))
    ["heard", fader, from, until] =>
      :heard(parse_fader(fader), parse_frame(from), parse_frame(until))
    ["travel", fader, from, until] =>
      :travel(parse_fader(fader), parse_frame(from), parse_frame(until))
    ["loadcuts", fader, from, until, ..] => :load_cuts(parse_fader(fader), CutPage {
      from: parse_frame(from),
      until: parse_frame(until),
      cuts: words[4..].map(parse_cut),
    })
    ["cuts", fader, from, until] => :cuts(parse_fader(fader), parse_frame(from), parse_frame(until))
    ["play", until] => :play(parse_frame(until))
    ["locate", frame] => :locate(parse_frame(frame))
    ["stop"] => :stop
    ["undo"] => :undo
    ["group", master, ..] => :group(parse_fader(master), words[2..].map(parse_fader))
    [name, ..] if Gesture.from_name(name) is some(gesture) =>
      :finger(parse_finger(gesture, words[1..]))
    [name, ..] if Action.from_name(name) is some(action) => :press(parse_press(action, words[1..]))
    ["motors", speed] => :motors(Speed.of(parse_number(speed)) else fail :bad_arguments)
    ["sliders"] => :sliders
    ["snap"] => :snap
    [name, ..] if is_command(name) => fail :bad_arguments
    else => fail :unknown_command
  }
}

fn is_command(name: Str) -> Bool {
  name is "song" | "load" | "curve" | "play" | "locate" | "stop" | "undo" | "group" | "motors"
    | "sliders" | "loadcuts" | "cuts" | "heard" | "snap" | "travel" | "loadtravel"
}

fn parse_number(word: Str) -> Int { word.to_int() else fail Refusal.bad_arguments }

fn parse_fader(word: Str) -> Fader { Fader.of(parse_number(word)) else fail Refusal.bad_arguments }

fn parse_frame(word: Str) -> Frame { Frame.of(parse_number(word)) else fail Refusal.bad_arguments }

// Reads FRAME:NUMBER.
fn parse_pair(word: Str) -> (Frame, Int) {
  (frame, number) = word.cut(':')
  (parse_frame(frame), parse_number(number else fail Refusal.bad_arguments))
}

fn parse_move(word: Str) -> Move {
  (at, level) = parse_pair(word)
  Move { at, level: Setting(Level.of(level) else fail Refusal.bad_arguments) }
}

// Reads a move that may be past an end stop.
fn parse_travel(word: Str) -> Move {
  (at, level) = parse_pair(word)
  Move { at, level: Setting.of(level) else fail Refusal.bad_arguments }
}

fn parse_cut(word: Str) -> Cut {
  (from, until) = parse_pair(word)
  Cut { from, until: Frame.of(until) else fail Refusal.bad_arguments }
}

fn parse_waypoint(word: Str) -> Waypoint {
  (at, value) = parse_pair(word)
  Waypoint { at, value: Offset.of(value) else fail Refusal.bad_arguments }
}

fn parse_finger(gesture: Gesture, words: [Str]) -> Finger {
  [fader, from, until, blend, ..] = words else fail Refusal.bad_arguments
  Finger(
    gesture,
    parse_fader(fader),
    parse_frame(from),
    parse_frame(until),
    Blend.of(parse_number(blend)) else fail Refusal.bad_arguments,
    words[4..].map(parse_waypoint),
  )
}

fn parse_press(action: Action, words: [Str]) -> Press {
  [fader, from, until] = words else fail Refusal.bad_arguments
  Press(action, parse_fader(fader), parse_frame(from), parse_frame(until))
}
