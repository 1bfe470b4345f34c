// The mixing desk: a mix, and the sliders that play it. It has no clock of its own, and time passes
// only when it's told that the song has moved on.
import ./mix { Mix, Page }
import ./refusal { Refusal }
import ./slider { Slider }
import ./units { Fader, FaderCount, Frame, SongLength, Speed }

const usual_motor_speed = 10  // About a second from one end stop to the other.

pub type Desk {
  pub readonly mix: Mix,
  pub readonly position: Frame = 0,  // The next frame to be played.
  pub readonly sliders: List<Slider>,
  pub motor_speed: Speed = usual_motor_speed,
}

pub fn Desk.new(faders: FaderCount, length: SongLength) -> Desk {
  Desk { mix: Mix(faders, length), sliders: List.filled(faders, Slider()) }
}

pub fn Desk.load(edit self, fader: Fader, page: Page) { @mix.load(fader, page) }

// Plays each frame from the song position to just before `until`.
pub fn Desk.play(edit self, until: Frame) {
  if until < @position { fail Refusal.passed }
  if until > @mix.length { fail Refusal.past_end }

  for fader, edit slider in @sliders {
    for frame in @position..until { slider.step(@mix.level(fader, frame), @motor_speed) }
  }

  @position = until
}

// Jumps to a frame. No time passes, so the sliders stay where they are until the song plays.
pub fn Desk.locate(edit self, frame: Frame) {
  if frame > @mix.length { fail Refusal.past_end }
  @position = frame
}
