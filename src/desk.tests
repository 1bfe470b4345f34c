// Random sessions, which are checked against a plain model and against the rules in NOTES.md.
import ./finger { Finger, Gesture, Waypoint }
import ./mix { Move, Page }
import ./units { Level, Offset }

// The desk is small, so that fingers often meet. Fader 0 is the master of fader 1.
const faders = 3
const length = 40

type Strip = Int where 0 <= it < faders
type Instant = Int where 0 <= it < length
type Gap = Int where 1 <= it <= 6

data Touch {
  gesture: Gesture,
  fader: Strip,
  wait: Gap,
  legs: (Gap, Gap, Gap),
  values: (Offset, Offset),
  blend: Gap,
}

// Fingers are scripted before each stretch is played, and so also while others are down.
data Leg { touches: List<Touch>, frames: Gap }
data Pass { start: Instant, legs: List<Leg>, is_undone: Bool }
data Session { moves: List<(Strip, Instant, Level)>, passes: List<Pass> }

data Script {
  gesture: Gesture,
  fader: Strip,
  from: Int,
  until: Int,
  blend: Gap,
  path: List<(Int, Offset)>,
}

fn Touch.script(self, position: Int) -> Script {
  from = position + @wait - 1
  values = [@values.0, @values.1].map(value => if @gesture is :write { value.abs() } else { value })
  second = from + @legs.0 + @legs.1
  Script {
    gesture: @gesture,
    fader: if @gesture is :ride { 0 } else { @fader },
    from,
    until: second + @legs.2 - 1,
    blend: @blend,
    path: [(from + @legs.0, values[0]), (second, values[1])],
  }
}

// Returns false if the desk refused it.
fn Desk.try_script(edit self, script: Script) -> Bool {
  path = script.path.map(((at, value)) => Waypoint { at, value })
  finger = Finger(script.gesture, script.fader, script.from, script.until, script.blend, path)
  @recorder.script(finger) catch _ { return false }
  true
}

fn desk_for(session: Session, speed: Speed) -> Desk {
  var desk = Desk(faders, length)
  desk.motor_speed = speed
  desk.recorder.group(0, [1])
  for (fader, at, level) in session.moves {
    desk.recorder.load(fader, Page { moves: [Move { at, level }], until: length })
  }

  desk
}

fn Desk.curves(self) -> List<List<Int>> {
  List.filled_by(
    faders,
    fader => List.filled_by(length, frame => Int(@recorder.mix.setting(fader, frame))),
  )
}

// ## The model

// It works a frame at a time, where the desk works a finger at a time.
type Model {
  curves: List<List<Int>>,
  scripts: List<Script> = [],
  found: Map<(Int, Int), Int> = Map(),  // By a script's fader and first frame.
  sliders: List<Int> = List.filled(faders, 0),
  grabbed_at: List<Int> = List.filled(faders, 0),
}

fn Script.value(self, start: Int, frame: Int) -> Int {
  now = min(frame, @until)
  var since = @from, value = start
  for (at, goal) in @path {
    if now < at { return value + (goal - value) * (now - since) / (at - since) }
    since = at
    value = goal
  }

  value
}

fn Model.try_script(edit self, script: Script) -> Bool {
  is_taken = @scripts.any(
    other => other.fader == script.fader
      and max(other.from, script.from) < min(other.until, script.until)
  )
  if is_taken or script.until > length { return false }
  @scripts.push(script)
  true
}

fn Model.record(edit self, frame: Int) {
  rides = @scripts.filter(script => script.gesture is :ride)
  others = @scripts.filter(script => script.gesture is not :ride).sorted_by(script => script.from)
  for script in rides + others {
    if frame < script.from { continue }
    share = (script.until + script.blend - frame).clamp(0, script.blend)
    for fader in 0..faders {
      if fader != script.fader and not (script.gesture is :ride and fader == 1) { continue }
      earlier = @curves[fader][frame]
      var change = script.value(0, frame)
      if script.gesture is :write {
        if frame == script.from { @found[(fader, script.from)] = earlier }
        found = @found.get((fader, script.from)) else panic("it has landed")
        change = script.value(found, frame) - earlier
      }

      @curves[fader][frame] += change * share / script.blend
    }
  }
}

fn Model.move_sliders(edit self, frame: Int, speed: Int) {
  for fader in 0..faders {
    holder =
      @scripts.first_where(script => script.fader == fader and script.from <= frame < script.until)
    if holder is some(script) {
      if frame == script.from { @grabbed_at[fader] = @sliders[fader] }
      grabbed_at = @grabbed_at[fader]
      wanted = if script.gesture is :write {
        script.value(grabbed_at, frame)
      } else {
        grabbed_at + script.value(0, frame)
      }

      @sliders[fader] = wanted.clamp(0, 1023)
    } else {
      target = @curves[fader][frame].clamp(0, 1023)
      @sliders[fader] = target.clamp(@sliders[fader] - speed, @sliders[fader] + speed)
    }
  }
}

fn Model.stop(edit self, position: Int) {
  @scripts.retain(script => script.from < position)
  for edit script in @scripts { script.until = min(script.until, position) }
  for frame in position..length { @record(frame) }
  @scripts.clear()
}

// ## The tests

// Plays a session on a desk and on the model, and returns the desk's curves.
fn play_on_both(session: Session, speed: Speed) -> List<List<Int>> {
  var desk = desk_for(session, speed)
  var model = Model { curves: desk.curves() }
  for pass in session.passes.first_items(6) {
    before = desk.curves()
    _ = desk.recorder.locate(pass.start / 2)
    for leg in pass.legs {
      from = desk.recorder.position
      for touch in leg.touches {
        script = touch.script(from)
        expect desk.try_script(script) == model.try_script(script)
      }

      until = min(from + leg.frames, length)
      desk.play(until)
      for frame in from..until {
        model.record(frame)
        model.move_sliders(frame, speed)
      }

      expect desk.curves() == model.curves
      expect desk.sliders().map(slider => Int(slider.position)) == model.sliders
    }

    revised = desk.recorder.stop()
    model.stop(desk.recorder.position)
    expect desk.curves() == model.curves
    for fader in 0..faders {
      changed = List
        .filled_by(length, frame => frame)
        .filter(frame => model.curves[fader][frame] != before[fader][frame])
      stretch = revised.first_where(stretch => stretch.fader == fader)
      expect stretch?.from == changed.first()
        and stretch?.until == changed.last().map(last => last + 1)
    }

    if pass.is_undone and not revised.is_empty() {
      expect desk.recorder.undo() == revised
      expect desk.curves() == before
      model.curves = before
    }
  }

  desk.curves()
}

test "a desk agrees with the model, and records the same however slow its motors are" (
  session: Session,
  speed: Speed,
) {
  expect play_on_both(session, speed) == play_on_both(session, 1)
}

test "a change to a steady level starts from that level, and returns to it in even steps" (
  level: Level,
  touch: Touch,
  stop_at: Instant,
) {
  var desk =
    desk_for(Session { moves: [(0, 0, level), (1, 0, level), (2, 0, level)], passes: [] }, 1)
  script = touch.script(0)
  expect desk.try_script(script)
  desk.play(stop_at)
  _ = desk.recorder.stop()

  curve = desk.curves()[script.fader]
  lifted = min(script.until, stop_at)
  expect curve[script.from] == level
  steepest = (curve[lifted] - level).abs().ceil_div(script.blend)
  for frame in lifted..length - 1 { expect (curve[frame + 1] - curve[frame]).abs() <= steepest }
  expect curve[length - 1] == level
}
