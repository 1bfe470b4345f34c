// Random sessions, which are checked against a plain model and against the rules in NOTES.md.
import ./finger { Finger, Gesture, Waypoint }
import ./mix { Move, Page, Stretch }
import ./press { Action, Press }
import ./slider { Motion }
import ./strokes { FaderBelow }
import ./units { Level, Offset, Setting }

// The desk is small, so that fingers often meet. Fader 0 is the master of fader 1, except early in
// some passes, and fader 2 is in no group.
const faders = 3
const loner = 2
const length = 40

type Instant = Int where 0 <= it < length
type Gap = Int where 1 <= it <= 6

// There are none after most passes, so that a history builds up.
type Undos = Int where -3 <= it <= 3

// How many of a pass's legs are played before the group is made. Most often that's none.
type LegsApart = Int where -3 <= it <= 2

data Touch {
  gesture: Gesture,
  fader: FaderBelow<faders>,
  wait: Gap,
  legs: (Gap, Gap, Gap),
  values: (Offset, Offset),
  blend: Gap,
}

data Tap { action: Action, fader: FaderBelow<faders>, wait: Gap, held: (Gap, Gap) }

// What's loaded before the first pass. Each sets a fader's level from a frame to the song's end.
type Moves = List<(FaderBelow<faders>, Instant, Level)>

// Fingers and presses are scripted before each stretch is played, and so also while others are
// down. A snap may come between the scripting and the playing, and after a pass and its undos.
data Leg { touches: List<Touch>, taps: List<Tap>, has_snap: Bool, frames: Gap }
data Pass { start: Instant, legs: List<Leg>, legs_apart: LegsApart, undos: Undos, has_snap: Bool }
data Session { moves: Moves, passes: List<Pass> }

data Script {
  gesture: Gesture,
  fader: FaderBelow<faders>,
  from: Int,
  until: Int,
  blend: Gap,
  path: List<(Int, Offset)>,
  last_played: Int? = none,  // If it was lifted early.
}

fn Touch.script(self, position: Int) -> Script {
  from = position + @wait - 1
  values = [@values.0, @values.1].map(value => if @gesture is :write { value.abs() } else { value })
  second = from + @legs.0 + @legs.1
  Script {
    gesture: @gesture,
    fader: if @gesture is :ride { 0 } else { @fader },
    from,
    until: second + @legs.2 - 1,
    blend: @blend,
    path: [(from + @legs.0, values[0]), (second, values[1])],
  }
}

fn Script.is_down(self, frame: Int) -> Bool { @from <= frame < @until }

fn Script.moves(self, fader: Int) -> Bool { fader == @fader or (@gesture is :ride and fader == 1) }

// Returns false if the desk refused it.
fn Desk.try_script(edit self, script: Script) -> Bool {
  path = script.path.map(((at, value)) => Waypoint { at, value })
  finger = Finger(script.gesture, script.fader, script.from, script.until, script.blend, path)
  @recorder.script(finger) catch _ { return false }
  true
}

fn Tap.press(self, position: Int) -> Press {
  from = position + @wait - 1
  Press(@action, if @action is :cutgroup { 0 } else { @fader }, from, from + @held.0 + @held.1 - 1)
}

// Returns false if the desk refused it.
fn Desk.try_press(edit self, press: Press) -> Bool {
  @recorder.script_press(press) catch _ { return false }
  true
}

fn desk_for(moves: Moves, speed: Speed = 1) -> Desk {
  var desk = Desk(faders, length)
  desk.motor_speed = speed
  desk.recorder.group(0, [1])
  for (fader, at, level) in moves {
    page = Page { moves: [Move { at, setting: Setting(level) }], until: length }
    desk.recorder.load(fader, :moves(page))
  }

  desk
}

fn Desk.curves(self) -> List<List<Int>> {
  List.filled_by(
    faders,
    fader => List.filled_by(length, frame => Int(@recorder.mix.setting(fader, frame))),
  )
}

fn Desk.cuts(self) -> List<List<Bool>> {
  List.filled_by(
    faders,
    fader => List.filled_by(length, frame => @recorder.mix.is_cut(fader, frame)),
  )
}

// ## The model

data Version { curves: List<List<Int>>, cuts: List<List<Bool>> }

// It works a frame at a time, where the desk works a finger at a time. It never sorts the fingers,
// as the desk does, but piles them up on each fader as they land.
type Model {
  curves: List<List<Int>>,
  cuts: List<List<Bool>> = List.filled(faders, List.filled(length, false)),
  history: List<Version> = [],
  own_presses: List<Press> = [],
  group_presses: List<Press> = [],
  scripts: List<Script> = [],
  piles: List<List<Script>> = List.filled(faders, []),
  found: Map<(Int, Int), Int> = Map(),  // By a script's fader and first frame.
  is_grouped: Bool = true,
  landed_alone: List<(Int, Int)> = [],  // Likewise.
  sliders: List<Int> = List.filled(faders, 0),
  motions: List<Motion> = List.filled(faders, :still),
  grabbed_at: List<Int> = List.filled(faders, 0),
}

fn Model.version(self) -> Version { Version { curves: @curves, cuts: @cuts } }

fn Script.value(self, start: Int, frame: Int) -> Int {
  now = min(frame, @last_played else @until)
  var since = @from, value = start
  for (at, goal) in @path {
    if now < at { return value + (goal - value) * (now - since) / (at - since) }
    since = at
    value = goal
  }

  value
}

fn Model.try_script(edit self, script: Script) -> Bool {
  is_taken = @scripts.any(
    other => other.fader == script.fader
      and max(other.from, script.from) < min(other.until, script.until)
  )
  if is_taken or script.until > length { return false }
  if script.gesture is :ride and not @is_grouped { return false }
  @scripts.push(script)
  true
}

fn Model.try_press(edit self, press: Press) -> Bool {
  edit presses = if press.action is :cutgroup { @group_presses } else { @own_presses }
  is_taken = presses.any(
    other => other.passage.fader == press.passage.fader
      and max(other.passage.from, press.passage.from)
        < min(other.passage.until, press.passage.until)
  )
  if is_taken or press.passage.until > length { return false }
  if press.action is :cutgroup and not @is_grouped { return false }
  presses.push(press)
  true
}

fn Model.switch(edit self, frame: Int) {
  is_group_cut = @group_presses.any(press => press.passage.from <= frame < press.passage.until)
  for fader in 0..faders {
    own = @own_presses.first_where(
      press => press.passage.fader == fader and press.passage.from <= frame < press.passage.until
    )
    if own is some(press) {
      @cuts[fader][frame] = press.action is :cut
    } else if is_group_cut and fader != loner {
      @cuts[fader][frame] = true
    }
  }
}

// A finger starts from all that's there already, but a ride slips under a finger on a member.
fn Model.land(edit self, frame: Int) {
  for script in @scripts.filter(script => script.from == frame) {
    if script.fader == loner or not @is_grouped { @landed_alone.push((script.fader, frame)) }
    for fader, edit pile in @piles {
      if not script.moves(fader) { continue }
      holder = pile.find_where(other => other.fader == fader and other.is_down(frame))
      pile.insert(holder else pile.size, script)
    }
  }
}

fn Model.record(edit self, frame: Int) {
  for fader, pile in @piles {
    var ridden = 0
    for script in pile {
      earlier = @curves[fader][frame]
      var change = script.value(0, frame)
      if script.gesture is :write {
        if frame == script.from { @found[(fader, script.from)] = earlier }
        found = @found.get((fader, script.from)) else panic("it has landed")
        change = script.value(found, frame) - earlier
      } else if @landed_alone.has((script.fader, script.from)) {
        // It goes as far as it would with no ride, and never further past an end stop.
        unridden = earlier - ridden
        change = (unridden + change).clamp(min(unridden, 0), max(unridden, 1023)) - unridden
      }

      share = (script.until + script.blend - frame).clamp(0, script.blend)
      @curves[fader][frame] += change * share / script.blend
      if script.gesture is :ride { ridden += change * share / script.blend }
    }
  }
}

fn Model.move_sliders(edit self, frame: Int, speed: Int) {
  for fader in 0..faders {
    holder = @scripts.first_where(script => script.fader == fader and script.is_down(frame))
    if holder is some(script) {
      if frame == script.from { @grabbed_at[fader] = @sliders[fader] }
      grabbed_at = @grabbed_at[fader]
      wanted = if script.gesture is :write {
        script.value(grabbed_at, frame)
      } else {
        grabbed_at + script.value(0, frame)
      }

      @sliders[fader] = wanted.clamp(0, 1023)
      @motions[fader] = :touched
    } else {
      target = @curves[fader][frame].clamp(0, 1023)
      @motions[fader] = if @sliders[fader] == target { :still } else { :driven }
      @sliders[fader] = target.clamp(@sliders[fader] - speed, @sliders[fader] + speed)
    }
  }
}

fn Model.snap(edit self, position: Int) {
  landed = @scripts.filter(script => script.from < position)
  is_recording = not landed.is_empty()
    or (@own_presses + @group_presses).any(press => press.passage.from < position)
  frame = if is_recording { position - 1 } else { min(position, length - 1) }
  for fader in 0..faders {
    if landed.any(script => script.fader == fader and script.is_down(position - 1)) { continue }
    @sliders[fader] = @curves[fader][frame].clamp(0, 1023)
  }
}

fn Model.stop(edit self, position: Int) {
  for edit pile in @piles {
    for edit script in pile {
      if position < script.until {
        script.until = position
        script.last_played = position - 1
      }
    }
  }

  for frame in position..length { @record(frame) }
  @piles = List.filled(faders, [])
  @scripts.clear()
  @landed_alone.clear()
  @own_presses.clear()
  @group_presses.clear()
  @motions = List.filled(faders, :still)
}

fn stretches_between(one: Version, other: Version) -> List<Stretch> {
  var stretches = List<Stretch>()
  for fader in 0..faders {
    changed = List
      .filled_by(length, frame => frame)
      .filter(
        frame => one.curves[fader][frame] != other.curves[fader][frame]
          or one.cuts[fader][frame] != other.cuts[fader][frame]
      )
    if changed.first() is some(from) and changed.last() is some(last) {
      stretches.push(Stretch { fader, from, until: last + 1 })
    }
  }

  stretches
}

// ## The desk against the model

// Each step is taken on both, and they have to agree after it.
type Twins { desk: Desk, model: Model, speed: Speed }

fn Twins.expect_same(self) {
  expect @desk.curves() == @model.curves
  expect @desk.cuts() == @model.cuts
  expect @desk.sliders().map(slider => Int(slider.position)) == @model.sliders
  expect @desk.sliders().map(slider => slider.motion) == @model.motions
}

fn Twins.set_grouped(edit self, is_grouped: Bool) {
  @model.is_grouped = is_grouped
  @desk.recorder.group(0, if is_grouped { [1] } else { [] })
}

fn Twins.script(edit self, leg: Leg) {
  position = @desk.recorder.position
  for script in leg.touches.map(touch => touch.script(position)) {
    expect @desk.try_script(script) == @model.try_script(script)
  }

  for press in leg.taps.map(tap => tap.press(position)) {
    expect @desk.try_press(press) == @model.try_press(press)
  }
}

// The desk snaps twice, and the model only once.
fn Twins.snap(edit self) {
  @model.snap(@desk.recorder.position)
  for _ in 0..2 {
    @desk.snap()
    @expect_same()
  }
}

fn Twins.play(edit self, frames: Gap) {
  from = @desk.recorder.position
  until = min(from + frames, length)
  @desk.play(until)
  for frame in from..until {
    @model.land(frame)
    @model.record(frame)
    @model.switch(frame)
    @model.move_sliders(frame, @speed)
  }

  @expect_same()
}

// `before` is the mix that the pass began with.
fn Twins.stop(edit self, before: Version) {
  revised = @desk.stop()
  @model.stop(@desk.recorder.position)
  @expect_same()
  expect revised == stretches_between(before, @model.version())
  if @model.version() != before { @model.history.push(before) }
}

fn Twins.undo(edit self) {
  if @model.history.pop() is some(restored) {
    expect @desk.recorder.undo() == stretches_between(restored, @model.version())
    @model.curves = restored.curves
    @model.cuts = restored.cuts
  } else {
    expect @desk.recorder.undo() fails :nothing_to_undo
  }

  @expect_same()
}

fn Twins.play_pass(edit self, pass: Pass) {
  before = @model.version()
  _ = @desk.locate(pass.start / 2)
  for index, leg in pass.legs {
    if index == 0 or index == pass.legs_apart { @set_grouped(index >= pass.legs_apart) }
    @script(leg)
    if leg.has_snap { @snap() }
    @play(leg.frames)
  }

  @stop(before)
  for _ in 0..pass.undos { @undo() }
  if pass.has_snap { @snap() }
}

// Plays a session on a desk and on the model, and returns the desk's curves.
fn play_on_both(session: Session, speed: Speed) -> List<List<Int>> {
  desk = desk_for(session.moves, speed)
  var twins = Twins { desk, model: Model { curves: desk.curves() }, speed }
  for pass in session.passes.first_items(6) { twins.play_pass(pass) }
  twins.desk.curves()
}

test "a desk agrees with the model, and records the same however slow its motors are" (
  session: Session,
  speed: Speed,
) {
  expect play_on_both(session, speed) == play_on_both(session, 1)
}

// ## Rules that need no model

// Returns the curves after a pass that has just these fingers.
fn curves_after(take desk: Desk, scripts: [Script]) -> List<List<Int>> {
  for script in scripts { expect desk.try_script(script) }
  desk.play(length)
  desk.curves()
}

// This knows of no order among the fingers. It compares a pass with the same pass less one finger.
test "a finger starts from what the others left, and moves as fast as its script says" (
  moves: Moves,
  touches: List<(Instant, Touch)>,
) {
  desk = desk_for(moves)
  var trial = copy desk, scripts = List<Script>()
  for (start, touch) in touches {
    script = touch.script(start / 2)
    if trial.try_script(script) { scripts.push(script) }
  }

  with_all = curves_after(desk, scripts)
  for script in scripts {
    without = curves_after(desk, scripts.filter(other => other != script))
    for fader in 0..faders {
      if not script.moves(fader) { continue }
      for frame in script.from..script.until {
        is_overridden = fader != script.fader
          and scripts.any(
            other => other.gesture is :write
              and other.fader == fader
              and other.from <= frame < other.until + other.blend
              and script.from < other.until
          )
        if is_overridden { continue }
        expect with_all[fader][frame]
          == if script.gesture is :write {
            script.value(without[fader][script.from], frame)
          } else if fader == loner {
            (without[fader][frame] + script.value(0, frame)).clamp(0, 1023)
          } else {
            without[fader][frame] + script.value(0, frame)
          }
      }
    }
  }
}

// This compares a pass with the same pass less its rides. Fader 2, which no finger touches, shows
// how far they go.
test "a ride moves each member as far as its master, trimmed or not, whenever the group was made" (
  moves: Moves,
  was_grouped: Bool,
  legs: (Gap, Gap, Instant),
  touches: List<(Gap, Touch)>,
  rides: List<(Gap, Touch)>,
) {
  var unridden = desk_for(moves), writes = List<Script>()
  for (start, touch) in touches {
    gesture: Gesture = if touch.gesture is :write { :write } else { :trim }
    script = Touch { ..touch, gesture, fader: min(touch.fader, 1) }.script(2 * start - 2)
    if unridden.try_script(script) and script.gesture is :write { writes.push(script) }
  }

  if not was_grouped { unridden.recorder.group(0, []) }
  grouped_at = legs.0 + legs.1 - 2
  unridden.play(grouped_at)
  unridden.recorder.group(0, [1, 2])

  var ridden = copy unridden
  for (wait, touch) in rides {
    _ = ridden.try_script(Touch { ..touch, gesture: :ride }.script(grouped_at + wait - 1))
  }

  stop_at = max(length - legs.2, grouped_at)
  ridden.play(stop_at)
  unridden.play(stop_at)
  _ = (ridden.stop(), unridden.stop())

  (after, before) = (ridden.curves(), unridden.curves())
  for fader in 0..2 {
    for frame in 0..length {
      is_written = writes.any(
        write => write.fader == fader
          and grouped_at < write.until
          and write.from <= frame < write.until + write.blend
      )
      expect is_written
        or after[fader][frame] - before[fader][frame] == after[2][frame] - before[2][frame]
    }
  }
}

test "a change to a steady level starts from that level, and returns to it in even steps" (
  level: Level,
  touch: Touch,
  stop_at: Instant,
) {
  var desk = desk_for([(0, 0, level), (1, 0, level), (2, 0, level)])
  script = touch.script(0)
  expect desk.try_script(script)
  desk.play(stop_at)
  _ = desk.stop()

  curve = desk.curves()[script.fader]
  lifted = min(script.until, stop_at)
  expect curve[script.from] == level
  if script.from < stop_at < script.until { expect curve[stop_at] == curve[stop_at - 1] }
  steepest = (curve[lifted] - level).abs().ceil_div(script.blend)
  for frame in lifted..length - 1 { expect (curve[frame + 1] - curve[frame]).abs() <= steepest }
  expect curve[length - 1] == level
}

// This plays the same passes on three desks, and leaves out one's presses and another's fingers.
test "presses make no difference to the moves or the sliders, nor fingers to the cuts" (
  session: Session,
  speed: Speed,
) {
  var both = desk_for(session.moves, speed), no_presses = copy both, no_fingers = copy both
  for pass in session.passes.first_items(6) {
    _ = (
      both.locate(pass.start / 2),
      no_presses.locate(pass.start / 2),
      no_fingers.locate(pass.start / 2),
    )
    for leg in pass.legs {
      from = both.recorder.position
      for script in leg.touches.map(touch => touch.script(from)) {
        expect both.try_script(script) == no_presses.try_script(script)
      }

      for press in leg.taps.map(tap => tap.press(from)) {
        expect both.try_press(press) == no_fingers.try_press(press)
      }

      until = min(from + leg.frames, length)
      both.play(until)
      no_presses.play(until)
      no_fingers.play(until)
      expect both.sliders() == no_presses.sliders()
    }

    _ = (both.stop(), no_presses.stop(), no_fingers.stop())
    expect both.curves() == no_presses.curves() and both.cuts() == no_fingers.cuts()
  }
}

// ## A fader that's in no group
//
// These look only at its levels within the end stops, which are what `curve` gives.

fn Desk.loner_levels(self) -> List<Level> {
  List.filled_by(length, frame => @recorder.mix.level(loner, frame))
}

fn Touch.script_on_loner(self, position: Int) -> Script {
  Touch { ..self, gesture: if @gesture is :write { :write } else { :trim }, fader: loner }.script(
    position
  )
}

test "saving a lone fader's curve and loading it again makes no difference to the next pass" (
  moves: Moves,
  passes: List<List<(Instant, Touch)>>,
) {
  var desk = desk_for(moves)
  for touches in passes.first_items(6) {
    var restored = desk_for([])
    restored.recorder.load(loner, :moves(desk.recorder.mix.page(loner, 0, length, length, :curve)))
    for (start, touch) in touches {
      script = touch.script_on_loner(start / 2)
      expect desk.try_script(script) == restored.try_script(script)
    }

    desk.play(length)
    restored.play(length)
    expect desk.loner_levels() == restored.loner_levels()
    _ = desk.locate(0)
  }
}

test "a lone fader is heard to return to a steady level in even steps" (
  level: Level,
  touch: Touch,
) {
  var desk = desk_for([(loner, 0, level)])
  script = touch.script_on_loner(0)
  expect desk.try_script(script)
  desk.play(length)

  levels = desk.loner_levels()
  steepest = (levels[script.until] - level).abs().ceil_div(script.blend)
  for frame in script.until..length - 1 {
    expect (levels[frame + 1] - levels[frame]).abs() <= steepest
  }
}
