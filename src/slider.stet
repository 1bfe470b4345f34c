// One physical slider and its motor.
import ./units { Level, Speed }

// What moved the slider in the latest frame.
pub type Motion = still | driven

pub type Slider { pub readonly position: Level = 0, pub readonly motion: Motion = :still }

pub fn Slider.new() -> Slider { Slider {} }

// Simulates one frame, in which the mix calls for the level `target`.
pub fn Slider.step(edit self, target: Level, speed: Speed) {
  @motion = if @position == target { :still } else { :driven }
  @position += (target - @position).clamp(-speed, speed)
}
