// A scripted finger: when it's on its slider, how it moves, and what that does to the mix.
part joins

import ./passage { Passage }
import ./refusal { Refusal }
import ./units { Blend, Fader, Frame, Level, Offset, Setting, level_of, top }

pub type Gesture =
  | write  // Replaces the earlier pass. Its waypoints are levels.
  | trim   // Adds to the earlier pass. Its waypoints are offsets.
  | ride   // Trims a master, and each member of its group by the same amount.

// Whether a finger's fader was in a group when it landed. layers.stet says what follows from that.
pub type Landing = not_yet | alone | in_group

// The finger gets to `value` at the frame `at`, in a straight line from the waypoint before.
pub data Waypoint { at: Frame, value: Offset }

// The difference between two Settings.
type Change = Int where -65_535 <= it <= 65_535

// It's down during its passage. Its change then fades out over `blend` frames.
pub type Finger {
  pub readonly gesture: Gesture,
  pub readonly passage: Passage,
  pub readonly blend: Blend,
  path: List<Waypoint>,
  pub readonly landing: Landing = :not_yet,
  // What the mix had when it landed, which is where a write starts from.
  pub readonly found: Setting = 0,
  was_lifted_early: Bool = false,  // By a stop or a jump.
}
  claim @gesture is :ride or @passage.members.is_empty()
  claim every point in @path { @passage.from < point.at }
  claim @gesture is not :write or every point in @path { point.value >= 0 }
  claim every later in 0..@path.size {
    every earlier in 0..later { @path[earlier].at < @path[later].at }
  }

// A finger that can be scripted.
pub type NewFinger = Finger where it.landing is :not_yet

pub fn Finger.new(
  gesture: Gesture,
  fader: Fader,
  from: Frame,
  until: Frame,
  blend: Blend,
  take path: List<Waypoint>,
) -> NewFinger {
  claim if succeeds {
    (result.gesture, result.blend) == (gesture, blend)
      and (result.passage.fader, result.passage.from, result.passage.until) == (fader, from, until)
      and result.path == old path
      and not result.was_lifted_early
  }

  if gesture is :write and path.any(point => point.value < 0) { fail Refusal.bad_arguments }
  is_in_passage = path.all(point => from < point.at <= until)
  is_rising = every index in 1..path.size { path[index - 1].at < path[index].at }
  if not is_in_passage or not is_rising { fail Refusal.out_of_order }
  Finger { gesture, passage: Passage(fader, from, until), blend, path }
}

pub spec fn Finger.has_script_of(self, other: Finger) -> Bool {
  (@gesture, @blend) == (other.gesture, other.blend)
    and @passage.has_script_of(other.passage)
    and @path == other.path
    and @was_lifted_early == other.was_lifted_early
}

pub fn Finger.lead(edit self, take members: List<Fader>) {
  proved require @gesture is :ride

  @passage.set_members(members)
}

// The first frame at which the earlier pass has taken over again.
pub fn Finger.blend_end(self) -> Int { @passage.until + @blend }

// Whether this fader and frame are in the finger's passage or its blend.
pub spec fn Finger.reaches(self, fader: Int, frame: Int) -> Bool {
  @passage.covers(fader) and @passage.from <= frame < @passage.until + @blend
}

// The same, if the pass ends at `stop`, which lifts a finger that's down and drops one that isn't
// yet.
pub spec fn Finger.reaches_by(self, stop: Int, fader: Int, frame: Int) -> Bool {
  @reaches(fader, frame) and @passage.from < stop and frame < stop + @blend
}

pub fn Finger.land(edit self, found: Setting, is_in_group: Bool) {
  @found = found
  @landing = if is_in_group { :in_group } else { :alone }
}

// Whether it's a trim that the end stops limit.
pub fn Finger.is_lone_trim(self) -> Bool { @gesture is :trim and @landing is :alone }

// Whether it adds its whole offset to each fader that it moves, whatever the end stops.
pub spec fn Finger.adds_in_full(self) -> Bool {
  @gesture is :ride or (@gesture is :trim and @landing is not :alone)
}

pub spec fn Finger.lifted_by(self, frame: Frame) -> Finger {
  if @passage.from < frame < @passage.until {
    Finger { ..self, passage: @passage.lifted_by(frame), was_lifted_early: true }
  } else {
    self
  }
}

// Cuts the passage short, unless it has ended by `frame`.
pub fn Finger.lift_by(edit self, frame: Frame) {
  proved require @passage.from < frame
  claim self == (old self).lifted_by(frame)

  if frame < @passage.until {
    @passage.lift_by(frame)
    @was_lifted_early = true
  }
}

// Whether a value is less than one level from the straight line through two (frame, value) points.
spec fn is_on_line(start: (Int, Int), end: (Int, Int), frame: Int, value: Int) -> Bool {
  frames = end.0 - start.0
  -frames < (value - start.1) * frames - (end.1 - start.1) * (frame - start.0) < frames
}

// Follows the path, which begins at `start`. Once the finger has lifted, the value stays as it was.
// One that was lifted early got only as far as the latest frame played.
fn Finger.path_value(self, start: Setting, frame: Frame) -> Setting {
  proved require @passage.from <= frame
  spec stops =
    [(Int(@passage.from), Int(start))] + @path.map(point => (Int(point.at), Int(point.value)))
  spec time = min(frame, if @was_lifted_early { @passage.until - 1 } else { @passage.until })

  // It goes straight from each waypoint to the next, and rests after the last.
  claim every index in 1..stops.size {
    if stops[index - 1].0 <= time <= stops[index].0 {
      is_on_line(stops[index - 1], stops[index], time, result)
    }
  }

  claim if time >= stops[stops.size - 1].0 { result == stops[stops.size - 1].1 }

  now = min(frame, if @was_lifted_early { @passage.until - 1 } else { @passage.until })
  next = @path.partition_point(point => point.at <= now)
  (since, value): (Frame, Int) = if @path.get(next - 1) is some(last) {
    (last.at, last.value)
  } else {
    (@passage.from, start)
  }

  goal = @path.get(next) else return Setting(value)
  Setting(value + (goal.value - value) * (now - since) / (goal.at - since))
}

// Where the finger has its slider, if it found it at `grabbed_at`.
pub fn Finger.slider_position(self, grabbed_at: Level, frame: Frame) -> Level {
  proved require @passage.is_down(frame)

  match @gesture {
    :write => level_of(@path_value(Setting(grabbed_at), frame))
    :trim | :ride => level_of(grabbed_at + @path_value(0, frame))
  }
}

// What a ride or a trim adds at a frame, if no end stop holds it back. It's the same for every
// fader that the finger moves.
fn Finger.offset(self, frame: Frame) -> Int {
  proved require @passage.from <= frame < @blend_end()

  @faded(@path_value(0, frame), frame)
}

// How far from `under` the finger has a fader, or would have if it hadn't lifted.
pub spec fn Finger.full_change(self, under: Int, frame: Frame) -> Int {
  if frame < @passage.from {
    0
  } else if @gesture is :write {
    @path_value(@found, frame) - under
  } else if @adds_in_full() {
    @path_value(0, frame)
  } else {
    // A fader that has left a group may still be past an end stop. It goes no further out.
    (under + @path_value(0, frame)).clamp(min(under, 0), max(under, 1023)) - under
  }
}

// What a fader that the finger moves has at a frame, if it would have had `under` without it.
pub spec fn Finger.over(self, under: Int, frame: Frame) -> Int {
  opaque

  frames_left = @passage.until + @blend - frame
  if frames_left >= @blend {
    under + @full_change(under, frame)
  } else if frames_left > 0 {
    under + @full_change(under, frame) * frames_left / @blend
  } else {
    under
  }
}

// What to record at a frame of the passage or its blend, where the earlier pass has `earlier`.
pub fn Finger.recorded(self, earlier: Setting, frame: Frame) -> Int {
  proved require @passage.from <= frame < @blend_end()

  claim result == @over(earlier, frame)

  // A change begins at the earlier pass's own level.
  claim if frame == @passage.from {
    result == if @gesture is :write { @found } else { earlier }
  }

  // A ride has its own arm, and the first, as that's faster where there's the most to record.
  match @gesture {
    :ride => earlier + @offset(frame)
    :write => earlier + @faded(Int(@path_value(@found, frame)) - earlier, frame)
    :trim if @is_lone_trim() => {
      room_below = max(Int(earlier), 0)
      room_above = max(top - Int(earlier), 0)
      earlier + @faded(Int(@path_value(0, frame)).clamp(-room_below, room_above), frame)
    }
    :trim => earlier + @offset(frame)
  }
}

// This rounds toward 0, so that equal and opposite changes cancel exactly.
fn Finger.faded(self, change: Change, frame: Frame) -> Int {
  if frame <= @passage.until { change } else { change * (@blend_end() - frame) / @blend }
}
