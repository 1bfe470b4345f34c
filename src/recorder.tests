// Looks for jumps in random sessions, with no model of what the curves should be.
//
// The fingers are slow, so that an honest move is a few levels a frame, and a jump stands out.
import ./finger { Waypoint }
import ./mix { Move }
import ./protocol
import ./strokes { Stroke }
import ./units { Level, Offset, Setting }

const beat = 100  // Frames.
const length = 12 * beat

// Fader 0 is the master of fader 1.
type SlowStroke = Stroke<2, 6 * beat, beat, 3 * beat>

type Strokes = List<SlowStroke> where it.size <= 4
type Instant = Int where 0 <= it <= length
data Pass { strokes: Strokes, stop_at: Instant? }
type Passes = List<Pass> where it.size <= 3

fn finger_for(stroke: SlowStroke) -> Finger {
  :finger(finger) = protocol.parse_command(stroke.command()) else panic("a stroke is a finger")
  finger
}

fn Recorder.play_pass(edit self, fingers: [Finger], stop_at: Frame) {
  for finger in fingers {
    @script(finger) catch :already_touched {}
  }

  @play(stop_at)
  _ = @stop()
  _ = @locate(0)
}

// Rides all of the song but its first frame.
fn Recorder.shift_group(edit self, offset: Offset) {
  @play_pass([Finger(:ride, 0, 0, length, 1, [Waypoint { at: 1, value: offset }])], length)
}

fn heard_step(mix: Mix, fader: Fader, frame: Frame) -> Int {
  (mix.level(fader, frame + 1) - mix.level(fader, frame)).abs()
}

// How far the earlier pass and the fingers at work could move a fader from each frame to the next.
// No finger has further to go than from stop to stop, the earlier travel, and what the others add.
fn step_limits(fingers: [Finger], earlier: Mix, fader: Fader) -> List<Int> {
  settings = List.filled_by(length, frame => Int(earlier.setting(fader, frame)))
  travel = settings.map(setting => (setting - setting.clamp(0, 1023)).abs()).max() else 0
  on_fader = fingers.filter(finger => finger.gesture is :ride or finger.passage.fader == fader)
  furthest = 1023 * (1 + on_fader.count(finger => finger.gesture is not :write)) + travel
  List.filled_by(length - 1, frame => {
    at_work =
      on_fader.count(finger => finger.passage.from <= frame < finger.passage.until + finger.blend)
    (settings[frame + 1] - settings[frame]).abs() + at_work * (furthest / beat + 2)
  })
}

test "no join has a jump, even one that an end stop hides until the group is ridden back" (
  levels: (Level, Level),
  push: Offset,
  passes: Passes,
) {
  var recorder = Recorder(2, length)
  for fader, level in [levels.0, levels.1] {
    page = Page { moves: [Move { at: 0, setting: Setting(level) }], until: length }
    recorder.load(fader, :moves(page))
  }

  recorder.group(0, [1])
  recorder.shift_group(push)

  for pass in passes {
    earlier = recorder.mix
    fingers = pass.strokes.map(finger_for)
    recorder.play_pass(fingers, pass.stop_at else length)
    var ridden_back = copy recorder
    ridden_back.shift_group(-push)

    for fader in 0..2 {
      limits = step_limits(fingers, earlier, fader)
      for frame in 1..length - 1 {
        expect heard_step(recorder.mix, fader, frame) <= limits[frame]
        expect heard_step(ridden_back.mix, fader, frame) <= limits[frame]
      }
    }
  }
}
