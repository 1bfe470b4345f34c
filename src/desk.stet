// The mixing desk: a recorder, and the sliders that follow its mix. It has no clock of its own, and
// time passes only when it's told that the song has moved on.
import ./recorder { Recorder }
import ./slider { Slider }
import ./units { FaderCount, Frame, SongLength, Speed }

const usual_motor_speed = 10  // About a second from one end stop to the other.

pub type Desk {
  pub recorder: Recorder,
  pub readonly sliders: List<Slider>,
  pub motor_speed: Speed = usual_motor_speed,
}

pub fn Desk.new(faders: FaderCount, length: SongLength) -> Desk {
  Desk { recorder: Recorder(faders, length), sliders: List.filled(faders, Slider()) }
}

// Plays each frame from the song position to just before `until`.
pub fn Desk.play(edit self, until: Frame) {
  from = @recorder.position
  @recorder.play(until)

  for fader, edit slider in @sliders {
    fingers = @recorder.fingers.filter(finger => finger.fader == fader)
    for frame in from..until {
      slider.step(frame, fingers, @recorder.mix.level(fader, frame), @motor_speed)
    }
  }
}
