// The terms that the recorder's claims are written in. None of this runs.
part of recorder

// Whether two mixes agree everywhere but in the passages and blends that these fingers have in a
// pass that ends at `stop`.
pub spec fn is_same_outside(fingers: [Finger], stop: Int, one: Mix, other: Mix) -> Bool {
  every fader in 0..one.faders() {
    every frame in 0..one.length {
      one.at(fader, frame) == other.at(fader, frame)
        or any finger in fingers { finger.reaches_by(stop, fader, frame) }
    }
  }
}

pub spec fn is_same_between(from: Int, until: Int, one: Mix, other: Mix) -> Bool {
  every fader in 0..one.faders() {
    every frame in from..until { one.at(fader, frame) == other.at(fader, frame) }
  }
}

// Whether a finger, if it's a ride, moves the faders that `group` named and no others.
pub spec fn ride_covers_its_group(groups: Groups, finger: Finger) -> Bool {
  finger.gesture is not :ride or every fader: Fader {
    finger.passage.covers(fader) == groups.leads(finger.passage.fader, fader)
  }
}

// Whether any two faders of a group are as far apart in one mix as in the other, except where a
// write or a trim edits one of the two, in a pass that ends at `stop`.
pub spec fn keeps_balance(
  groups: Groups,
  fingers: [Finger],
  stop: Int,
  one: Mix,
  other: Mix,
) -> Bool {
  every a: Fader {
    every b: Fader {
      if a < one.faders() and b < one.faders() and groups.are_together(a, b) {
        every frame in 0..one.length {
          one.at(a, frame) - one.at(b, frame) == other.at(a, frame) - other.at(b, frame)
            or any finger in fingers {
              finger.gesture is not :ride
                and (finger.reaches_by(stop, a, frame) or finger.reaches_by(stop, b, frame))
            }
        }
      }
    }
  }
}

// What a fader has at a frame once each of these fingers has gone over `earlier` in turn.
pub spec fn layered(fingers: [Finger], earlier: Int, fader: Int, frame: Frame) -> Int {
  top = fingers.last() else return earlier
  under = layered(fingers[..fingers.size - 1], earlier, fader, frame)
  if top.reaches(fader, frame) { top.over(under, frame) } else { under }
}

// Whether a stretch of a mix is just what these fingers make of the earlier one, where each that
// lands there starts from what those under it have left.
pub spec fn is_recorded(
  fingers: [Finger],
  from: Frame,
  until: Frame,
  mix: Mix,
  earlier: Mix,
) -> Bool {
  opaque

  every fader in 0..mix.faders() {
    every frame in from..until {
      mix.at(fader, frame) == layered(fingers, earlier.at(fader, frame), fader, frame)
    }
  }
    and every index, finger in fingers {
      if from <= finger.passage.from < until {
        finger.found == layered(
          fingers[..index],
          earlier.at(finger.passage.fader, finger.passage.from),
          finger.passage.fader,
          finger.passage.from,
        )
      }
    }
}

// Whether the frames that have been played since `before` are recorded, and the ones before them
// and the scripts are as they were. Each finger that landed knows if it did so alone.
pub spec fn Recorder.has_played_on_from(self, before: Recorder) -> Bool {
  is_recorded(@fingers, before.position, @position, @mix, @earlier)
    and is_same_between(0, before.position, @mix, before.mix)
    and @presses == before.presses
    and @fingers.size == before.fingers.size
    and every index, finger in before.fingers {
      if before.position <= finger.passage.from < @position {
        @fingers[index].has_script_of(finger)
          and (@fingers[index].landing is :alone)
            != @groups.are_together(finger.passage.fader, finger.passage.fader)
      } else {
        @fingers[index] == finger
      }
    }
}

// The fingers that have landed before `stop`, once any that are still down there have lifted.
pub spec fn lifted(fingers: [Finger], stop: Frame) -> [Finger] {
  fingers.filter(finger => finger.passage.from < stop).map(finger => finger.lifted_by(stop))
}

// Whether a fader is cut at a frame once these presses have been played, in any order. Its own
// press decides, and failing that its group's.
pub spec fn is_cut_under(presses: [Press], was_cut: Bool, fader: Int, frame: Int) -> Bool {
  if is_pressed(presses, :cut, fader, frame) {
    true
  } else if is_pressed(presses, :uncut, fader, frame) {
    false
  } else {
    was_cut or is_pressed(presses, :cutgroup, fader, frame)
  }
}

spec fn is_pressed(presses: [Press], action: Action, fader: Int, frame: Int) -> Bool {
  any press in presses { press.action == action and press.reaches(fader, frame) }
}

// Whether each switch has one press at a time, and the groups' presses come first.
pub spec fn are_in_recording_order(presses: [Press]) -> Bool {
  every upper in 0..presses.size {
    every lower in 0..upper {
      not presses[lower].collides_with(presses[upper])
        and (presses[lower].action is :cutgroup or presses[upper].action is not :cutgroup)
    }
  }
}

// Whether a cutgroup cuts the faders that `group` named, or any other press just its own fader.
pub spec fn press_covers_its_faders(groups: Groups, press: Press) -> Bool {
  every fader: Fader {
    press.passage.covers(fader)
      == if press.action is :cutgroup {
        groups.leads(press.passage.fader, fader)
      } else {
        fader == press.passage.fader
      }
  }
}

// Whether a mix has just the cuts that these presses make of the earlier one's, in a pass that has
// played as far as `stop`. No finger has any part in that.
pub spec fn has_cuts_of(presses: [Press], stop: Int, mix: Mix, earlier: Mix) -> Bool {
  every fader in 0..mix.faders() {
    every frame in 0..mix.length {
      mix.cut_at(fader, frame)
        == if frame < stop {
          is_cut_under(presses, earlier.cut_at(fader, frame), fader, frame)
        } else {
          earlier.cut_at(fader, frame)
        }
    }
  }
}

// How many passes NOTES.md says can be undone.
pub spec fn promised_undos(mix: Mix) -> Int {
  claim 4 <= result <= 100

  size = mix.faders() * mix.length
  if size <= 1_843_200 { 100 } else { 184_320_000 / size }
}

pub spec fn Recorder.has_same_past_as(self, before: Recorder) -> Bool {
  @earlier == before.earlier and @history == before.history
}

// Whether the pass that was open in `before` has been closed, and will be the next to be undone if
// it changed anything. The older ones follow in order, less the oldest if there's no room for it.
pub spec fn Recorder.has_kept_for_undo(self, before: Recorder) -> Bool {
  @earlier == @mix
    and if @mix == before.earlier {
      @history == before.history
    } else if before.history.size < promised_undos(@mix) {
      @history == before.history + [before.earlier]
    } else {
      @history == before.history[1..] + [before.earlier]
    }
}

// Whether the pass that was open in `before` has ended at its song position, as a stop or a jump
// ends it, and changed nothing outside the stretches in `revised`.
pub spec fn Recorder.has_ended_pass_of(self, before: Recorder, revised: [Stretch]) -> Bool {
  stop = before.position
  @mix.differs_only_in(revised, before.earlier)
    and has_cuts_of(before.presses, stop, @mix, before.earlier)
    and is_recorded(lifted(before.fingers, stop), stop, @mix.length, @mix, before.earlier)
    and is_same_between(0, stop, @mix, before.mix)
    and is_same_outside(before.fingers, stop, @mix, before.earlier)
    and keeps_balance(@groups, before.fingers, stop, @mix, before.earlier)
    and @has_kept_for_undo(before)
}
