// The mixing desk: a recorder, and the sliders that follow its mix. It has no clock of its own, and
// time passes only when it's told that the song has moved on.
import ./finger { Finger }
import ./mix { Stretch }
import ./recorder { Recorder }
import ./refusal { Refusal }
import ./slider { Slider }
import ./units { Fader, FaderCount, Frame, SongLength, Speed, max_faders }

const usual_motor_speed = 10  // About a second from one end stop to the other.

pub type Desk {
  pub recorder: Recorder,
  bank: [Slider; max_faders],  // A song uses as many of these as it has faders.
  pub motor_speed: Speed = usual_motor_speed,
}

pub fn Desk.new(faders: FaderCount, length: SongLength) -> Desk {
  Desk { recorder: Recorder(faders, length), bank: [Slider(); max_faders] }
}

pub fn Desk.sliders(self) -> [Slider] { @bank[..@recorder.mix.faders()] }

// Whether the sliders that read as touched are just those that a finger of the open pass had in the
// latest frame.
pub spec fn Desk.senses_its_fingers(self) -> Bool {
  every fader in 0..@recorder.mix.faders() {
    senses(@bank[fader], fader, @recorder.fingers, @recorder.position)
  }
}

spec fn senses(slider: Slider, fader: Fader, fingers: [Finger], position: Frame) -> Bool {
  (slider.motion is :touched) == any finger in fingers {
    finger.passage.fader == fader and finger.passage.from < position <= finger.passage.until
  }
}

// Whether a finger that's down for all of `from..until` is the only thing that moved its slider.
spec fn has_yielded(
  slider: Slider,
  before: Slider,
  fader: Fader,
  fingers: [Finger],
  from: Frame,
  until: Frame,
) -> Bool {
  every finger in fingers {
    if finger.passage.fader == fader
        and finger.passage.from <= from < until <= finger.passage.until {
      slider.has_followed(finger, before, from, until - 1)
    }
  }
}

// What a recorder makes of a `play` with no sliders around it, and its refusal if there is one.
fn played_alone(take recorder: Recorder, until: Frame) -> (Recorder, Refusal?) {
  recorder.play(until) catch refusal { return (recorder, refusal) }
  (recorder, none)
}

// Plays each frame from the song position to just before `until`.
pub fn Desk.play(edit self, until: Frame) {
  spec alone = played_alone(old @recorder, until)
  claim identical(@recorder, alone.0)
  claim if alone.1 is some(reason) { fails refusal and refusal == reason } else { succeeds }

  claim if (old self).senses_its_fingers() { @senses_its_fingers() }
  claim if succeeds {
    every fader in 0..@recorder.mix.faders() {
      has_yielded(
        @bank[fader],
        (old @bank)[fader],
        fader,
        @recorder.fingers,
        old @recorder.position,
        until,
      )
    }
  }

  from = @recorder.position
  @recorder.play(until) catch :too_far { @give_up_pass() }

  for fader in 0..@recorder.mix.faders() {
    catch_up(edit @bank[fader], fader, @recorder, from, @motor_speed)
  }
}

// Takes one slider through the frames that the recorder has played since `from`.
fn catch_up(edit slider: Slider, fader: Fader, recorder: Recorder, from: Frame, speed: Speed) {
  proved require fader < recorder.mix.faders() and from <= recorder.position
  claim has_yielded(slider, old slider, fader, recorder.fingers, from, recorder.position)
  claim if from < recorder.position {
    senses(slider, fader, recorder.fingers, recorder.position)
  } else {
    slider == old slider
  }

  // This copies their scripts, so it leaves out those that aren't down in these frames.
  fingers = recorder.fingers.filter(
    finger => finger.passage.fader == fader
      and finger.passage.from < recorder.position
      and from < finger.passage.until
  )
  for frame in from..recorder.position {
    invariant has_yielded(slider, old slider, fader, recorder.fingers, from, frame)
    invariant if from < frame {
      senses(slider, fader, recorder.fingers, frame)
    } else {
      slider == old slider
    }

    spec was_at = slider.position
    slider.step(frame, fingers, recorder.mix.level(fader, frame), speed)

    // Unless a finger has the slider, its motor follows the moves, whether or not they're cut.
    holds(
      proof_only(
        slider.motion is :touched
          or slider.position
            == recorder.mix.at(fader, frame).clamp(0, 1023).clamp(was_at - speed, was_at + speed)
      )
    )

    // In every frame, a slider that has any of the pass's fingers on it has its motor off.
    holds(
      proof_only(
        every finger in recorder.fingers {
          if finger.passage.fader == fader and finger.passage.from <= frame < finger.passage.until {
            slider.motion is :touched
          }
        }
      )
    )
  }
}

// Takes each slider that no finger has straight to its level in the mix. No frame is played.
pub fn Desk.snap(edit self) {
  claim identical(@recorder, old @recorder) and @motor_speed == old @motor_speed
  claim every fader in 0..@recorder.mix.faders() {
    @bank[fader].motion == (old @bank)[fader].motion
      and (@bank[fader].motion is :touched
        or @bank[fader].position
          == @recorder.mix.at(fader, @recorder.current_frame()).clamp(0, 1023))
  }

  // No motor pushes against a finger that has landed, and that the song hasn't yet seen lift.
  claim if (old self).senses_its_fingers() {
    every finger in @recorder.fingers {
      if finger.passage.from < @recorder.position <= finger.passage.until {
        @bank[finger.passage.fader] == (old @bank)[finger.passage.fader]
      }
    }
  }

  frame = @recorder.current_frame()
  for fader in 0..@recorder.mix.faders() { @bank[fader].snap(@recorder.mix.level(fader, frame)) }
}

pub fn Desk.stop(edit self) -> List<Stretch> {
  revised = @recorder.stop() catch :too_far { @give_up_pass() }
  @come_to_rest()
  revised
}

pub fn Desk.locate(edit self, frame: Frame) -> List<Stretch> {
  revised = @recorder.locate(frame) catch :too_far { @give_up_pass() }
  @come_to_rest()
  revised
}

// However a pass ends, its fingers lift and the motors stop.
fn Desk.come_to_rest(edit self) {
  for edit slider in @bank { slider.come_to_rest() }
}

// The recorder has discarded the pass.
fn Desk.give_up_pass(edit self) -> never {
  @come_to_rest()
  fail Refusal.too_far
}

// Makes a claim partway through a function.
fn holds(fact: ProofOnly<Bool>) {
  proved require fact
}

pub fn second_snap_changes_nothing(take desk: Desk) -> ProofOnly<Bool> {
  claim result

  desk.snap()
  spec once = desk
  desk.snap()
  proof_only(identical(desk, once))
}
