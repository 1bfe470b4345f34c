// Reads requests. README.md describes them.
import ./finger { Finger, Gesture, NewFinger, Waypoint }
import ./mix { Cut, CutPage, Move, Page, View }
import ./press { Action, Press }
import ./recorder { Load }
import ./refusal { Refusal }
import ./units { Blend, Fader, FaderCount, Frame, Level, Offset, Setting, SongLength, Speed }

const max_request_size = 8192

// A datagram, split into the number that its sender gave it and the command that follows.
pub data Request { id: Int, text: [u8] }

pub type Command =
  | song(faders: FaderCount, length: SongLength)
  | load(fader: Fader, load: Load)
  | show(view: View, fader: Fader, from: Frame, until: Frame)
  | cuts(fader: Fader, from: Frame, until: Frame)
  | play(until: Frame)
  | locate(Frame)
  | stop
  | undo
  | group(master: Fader, members: List<Fader>)
  | finger(NewFinger)
  | press(Press)
  | motors(Speed)
  | sliders
  | snap

// Returns none unless the datagram begins with a number. A reply never does, so two consoles can't
// be set to answering each other forever.
pub fn parse_request(datagram: [u8]) -> Request? {
  (id, text) = datagram.trim().cut(' ')
  Request { id: try id.parse_digits(10), text: text else [] }
}

pub fn parse_command(text: [u8]) -> Command fails Refusal {
  if text.size > max_request_size { fail :too_large }
  words = (text.utf8() else fail :unknown_command).words().list()
  [name, ..] = words else fail :unknown_command
  arguments = words[1..]
  match name {
    "song" => parse_song(arguments)
    "load" => parse_load(arguments, parse_move)
    "loadtravel" => parse_load(arguments, parse_travel)
    _ if View.from_name(name) is some(view) => {
      (fader, from, until) = parse_stretch(arguments)
      :show(view, fader, from, until)
    }
    "loadcuts" => parse_load_cuts(arguments)
    "cuts" => {
      (fader, from, until) = parse_stretch(arguments)
      :cuts(fader, from, until)
    }
    "play" => :play(parse_frame(only_one(arguments)))
    "locate" => :locate(parse_frame(only_one(arguments)))
    "stop" => with_none(arguments, :stop)
    "undo" => with_none(arguments, :undo)
    "group" => parse_group(arguments)
    _ if Gesture.from_name(name) is some(gesture) => :finger(parse_finger(gesture, arguments))
    _ if Action.from_name(name) is some(action) => {
      (fader, from, until) = parse_stretch(arguments)
      :press(Press(action, fader, from, until))
    }
    "motors" => :motors(Speed.of(parse_number(only_one(arguments))) else fail :bad_arguments)
    "sliders" => with_none(arguments, :sliders)
    "snap" => with_none(arguments, :snap)
    else => fail :unknown_command
  }
}

fn with_none(arguments: [Str], take command: Command) -> Command {
  if arguments.is_empty() { command } else { fail Refusal.bad_arguments }
}

fn only_one(arguments: [Str]) -> Str {
  [argument] = arguments else fail Refusal.bad_arguments
  argument
}

fn parse_song(arguments: [Str]) -> Command {
  [faders, length] = arguments else fail Refusal.bad_arguments
  :song(
    FaderCount.of(parse_number(faders)) else fail Refusal.bad_arguments,
    SongLength.of(parse_number(length)) else fail Refusal.bad_arguments,
  )
}

fn parse_load(arguments: [Str], parse: fn(Str) -> Move fails Refusal) -> Command {
  [fader, until, ..] = arguments else fail Refusal.bad_arguments
  page = Page { moves: arguments[2..].map(parse), until: parse_frame(until) }
  :load(parse_fader(fader), :moves(page))
}

fn parse_load_cuts(arguments: [Str]) -> Command {
  (fader, from, until) = parse_stretch(arguments.first_items(3))
  :load(fader, :cuts(CutPage { from, until, cuts: arguments[3..].map(parse_cut) }))
}

fn parse_group(arguments: [Str]) -> Command {
  [master, ..] = arguments else fail Refusal.bad_arguments
  :group(parse_fader(master), arguments[1..].map(parse_fader))
}

fn parse_finger(gesture: Gesture, arguments: [Str]) -> NewFinger {
  [fader, from, until, blend, ..] = arguments else fail Refusal.bad_arguments
  Finger(
    gesture,
    parse_fader(fader),
    parse_frame(from),
    parse_frame(until),
    Blend.of(parse_number(blend)) else fail Refusal.bad_arguments,
    arguments[4..].map(parse_waypoint),
  )
}

// Reads FADER FROM UNTIL.
fn parse_stretch(arguments: [Str]) -> (Fader, Frame, Frame) {
  [fader, from, until] = arguments else fail Refusal.bad_arguments
  (parse_fader(fader), parse_frame(from), parse_frame(until))
}

fn parse_number(word: Str) -> Int { word.to_int() else fail Refusal.bad_arguments }

fn parse_fader(word: Str) -> Fader { Fader.of(parse_number(word)) else fail Refusal.bad_arguments }

fn parse_frame(word: Str) -> Frame { Frame.of(parse_number(word)) else fail Refusal.bad_arguments }

// Reads FRAME:NUMBER.
fn parse_pair(word: Str) -> (Frame, Int) {
  (frame, number) = word.cut(':')
  (parse_frame(frame), parse_number(number else fail Refusal.bad_arguments))
}

fn parse_move(word: Str) -> Move {
  (at, level) = parse_pair(word)
  Move { at, setting: Setting(Level.of(level) else fail Refusal.bad_arguments) }
}

// Reads a move that may be past an end stop.
fn parse_travel(word: Str) -> Move {
  (at, setting) = parse_pair(word)
  Move { at, setting: Setting.of(setting) else fail Refusal.bad_arguments }
}

fn parse_cut(word: Str) -> Cut {
  (from, until) = parse_pair(word)
  Cut { from, until: Frame.of(until) else fail Refusal.bad_arguments }
}

fn parse_waypoint(word: Str) -> Waypoint {
  (at, value) = parse_pair(word)
  Waypoint { at, value: Offset.of(value) else fail Refusal.bad_arguments }
}
