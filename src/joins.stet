// Proofs that a finger joins whatever is under it with no jump, and lifts where it should.
part of finger

// A finger changes nothing where it lands. Its blend is a straight line, from its whole change
// where it lifts to none at the end.
pub proof fn joins_are_straight(finger: Finger, under: Int, frame: Frame) {
  claim if frame == finger.passage.from
      and (finger.gesture is not :write or finger.found == under) {
    finger.over(under, frame) == under
  }

  claim if finger.passage.until <= frame <= finger.passage.until + finger.blend {
    is_on_line(
      (finger.passage.until, finger.full_change(under, frame)),
      (finger.passage.until + finger.blend, 0),
      frame,
      finger.over(under, frame) - under,
    )
  }
}

// A finger that's lifted early goes no further along its script than was played, and its blend
// starts at the stop. One that has been played up to its end is left as it was.
pub proof fn early_lift_goes_no_further(finger: Finger, stop: Frame, under: Int, frame: Frame) {
  require finger.passage.from < stop

  spec lifted = finger.lifted_by(stop)
  claim if stop < finger.passage.until {
    lifted.full_change(under, frame) == finger.full_change(under, min(frame, stop - 1))
      and (lifted.passage.from, lifted.passage.until, lifted.blend)
        == (finger.passage.from, stop, finger.blend)
  } else {
    lifted == finger
  }
}

// A finger on a fader that's in no group never takes it past an end stop, so all of its lines are
// heard.
pub proof fn loner_hides_nothing(finger: Finger, under: Level, frame: Frame) {
  require finger.landing is :alone and finger.gesture is not :ride and 0 <= finger.found <= 1023
  claim 0 <= finger.over(under, frame) <= 1023
}

// From the lift on, a fader moves in one frame by no more than what's under it does, plus an even
// share of the way back, plus rounding.
pub proof fn blend_has_no_jump(
  finger: Finger,
  under: Int,
  next_under: Int,
  frame: Frame,
  next: Frame,
) {
  require finger.passage.until <= frame and next == frame + 1

  spec step = finger.over(next_under, next) - finger.over(under, frame)
  spec change = finger.full_change(under, frame)
  claim step.abs() <= (next_under - under).abs() + change.abs() / finger.blend + 2

  spec blend = finger.blend
  spec left = finger.passage.until + blend - frame
  spec drift = next_under - under
  if left > 0 {
    spec held = change - finger.full_change(next_under, next)

    // A write holds its own level, as does a trim at an end stop, so less of the drift gets
    // through.
    prove 0 <= held <= drift or drift <= held <= 0
    share_is_small(step, drift, held, left - 1, change, blend)
  }
}

proof fn share_is_small(step: Int, drift: Int, held: Int, left: Int, change: Int, blend: Int) {
  require 0 <= left < blend
  require 0 <= held <= drift or drift <= held <= 0
  require -2 * blend < step * blend - (drift * blend - held * left - change) < 2 * blend
  claim step.abs() <= drift.abs() + change.abs() / blend + 2
}
