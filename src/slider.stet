// One physical slider, with its motor and its touch sensor.
import ./finger { Finger }
import ./units { Frame, Level, Speed }

// What had the slider in the latest frame of the open pass. The motor was only powered in that
// frame if it's `driven`.
pub type Motion = still | driven | touched

pub type Slider {
  pub readonly position: Level = 0,
  pub readonly motion: Motion = :still,
  grabbed_at: Level = 0,  // Where the latest finger found it.
}

pub fn Slider.new() -> Slider { Slider {} }

// Whether this slider is just where a finger has taken it, in the frames from `first` to `last`.
// Nothing here depends on the mix or on the motor.
pub spec fn Slider.has_followed(
  self,
  finger: Finger,
  before: Slider,
  first: Frame,
  last: Frame,
) -> Bool {
  finger.passage.from <= first <= last < finger.passage.until
    and @motion is :touched
    and @grabbed_at
      == (if first == finger.passage.from { before.position } else { before.grabbed_at })
    and @position == finger.slider_position(@grabbed_at, last)
}

// Simulates one frame, in which the mix calls for the level `target`. `fingers` are those that
// are scripted for this slider.
pub fn Slider.step(edit self, frame: Frame, fingers: [Finger], target: Level, speed: Speed) {
  // The motor is off exactly when a finger is down, and then only the finger moves the slider.
  claim (@motion is :touched)
    == any finger in fingers { finger.passage.from <= frame < finger.passage.until }
  claim if @motion is :touched {
    any finger in fingers { @has_followed(finger, old self, frame, frame) }
  }

  // Otherwise the slider goes as far toward the target as the motor's speed allows.
  claim if @motion is not :touched {
    @position == target.clamp(old @position - speed, old @position + speed)
  }

  match fingers.first_where(finger => finger.passage.is_down(frame)) {
    some(finger) => @follow(finger, frame)
    none => @drive(target, speed)
  }
}

// Goes straight to the target, unless the motor would have to push against a finger.
pub fn Slider.snap(edit self, target: Level) {
  if @motion is not :touched { @position = target }
}

pub fn Slider.come_to_rest(edit self) { @motion = :still }

fn Slider.follow(edit self, finger: Finger, frame: Frame) {
  proved require finger.passage.is_down(frame)

  if frame == finger.passage.from { @grabbed_at = @position }
  @motion = :touched
  @position = finger.slider_position(@grabbed_at, frame)
}

fn Slider.drive(edit self, target: Level, speed: Speed) {
  @motion = if @position == target { :still } else { :driven }
  @position += (target - @position).clamp(-speed, speed)
}
