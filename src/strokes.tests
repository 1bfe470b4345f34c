// The random faders and fingers that several files of tests draw.
import ./finger { Gesture }
import ./units { Offset }

// One of the first few faders, so that fingers often meet.
pub type FaderBelow<count> = Int where 0 <= it < count

type Frames<least, most> = Int where least <= it <= most

// A finger that lands by the frame `latest`, moves to its one waypoint, rests there, and lifts. Its
// move and its blend each take from `shortest` to `longest` frames.
pub data Stroke<faders, latest, shortest, longest> {
  gesture: Gesture,
  fader: FaderBelow<faders>,
  from: Frames<1, latest>,
  move: Frames<shortest, longest>,
  rest: Frames<0, longest>,
  goal: Offset,
  blend: Frames<shortest, longest>,
}

// The command that scripts it, in a song whose one master is fader 0.
pub fn Stroke.command(self) -> Text {
  fader = if @gesture is :ride { 0 } else { @fader }
  goal = if @gesture is :write { @goal.abs() } else { @goal }
  arrival = @from + @move
  "{@gesture.name} {fader} {@from} {arrival + @rest} {@blend} {arrival}:{goal}"
}
