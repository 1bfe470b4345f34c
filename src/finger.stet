// A scripted finger: when it's on its slider, how it moves, and what that does to the mix.
import ./refusal { Refusal }
import ./units { Blend, Fader, Frame, Level, Offset, Setting, level_of }

// The finger gets to `value` at the frame `at`, in a straight line from the waypoint before.
pub data Waypoint { at: Frame, value: Offset }

// It lands at `from` and lifts at `until`. Its change then fades out over `blend` frames.
pub type Finger {
  pub readonly fader: Fader,
  pub readonly from: Frame,
  pub readonly until: Frame,
  pub readonly blend: Blend,
  path: List<Waypoint>,
}

pub fn Finger.new(
  fader: Fader,
  from: Frame,
  until: Frame,
  blend: Blend,
  take path: List<Waypoint>,
) -> Finger {
  is_in_passage = from < until and path.all(point => from < point.at <= until)
  is_rising = every index in 1..path.size { path[index - 1].at < path[index].at }
  if not is_in_passage or not is_rising { fail Refusal.out_of_order }
  Finger { fader, from, until, blend, path }
}

pub fn Finger.is_down(self, frame: Frame) -> Bool { @from <= frame < @until }

pub fn Finger.collides_with(self, other: Finger) -> Bool {
  @fader == other.fader and @from < other.until and other.from < @until
}

// The first frame at which the earlier pass has taken over again.
pub fn Finger.blend_end(self) -> Int { @until + @blend }

// Cuts the passage short, unless it has ended by `frame`.
pub fn Finger.lift_by(edit self, frame: Frame) { @until = min(@until, frame) }

// How far along its path the finger is. Once it has lifted, that's where it was when it did.
fn Finger.path_value(self, frame: Frame) -> Int {
  now = min(frame, @until)
  next = @path.partition_point(point => point.at <= now)
  last = @path.get(next - 1) else Waypoint { at: @from, value: 0 }
  goal = @path.get(next) else return last.value
  last.value + (goal.value - last.value) * (now - last.at) / (goal.at - last.at)
}

// Where the finger has its slider, if it found it at `grabbed_at`.
pub fn Finger.slider_position(self, grabbed_at: Level, frame: Frame) -> Level {
  level_of(grabbed_at + @path_value(frame))
}

// What to record at a frame of the passage or its blend, where the earlier pass has `earlier`.
pub fn Finger.recorded(self, earlier: Setting, frame: Frame) -> Int {
  earlier + @faded(@path_value(frame), frame)
}

// This rounds toward 0, so that equal and opposite changes cancel exactly.
fn Finger.faded(self, change: Int, frame: Frame) -> Int {
  if frame <= @until { change } else { change * (@blend_end() - frame) / @blend }
}
