// The numbers that the console works in. The spec gives no limits, so these are our own.

pub const max_faders = 128
pub const max_frames = 360_000  // An hour, at 100 frames a second.
pub const top = 1023            // The upper end stop. The lower one is 0.

pub type Fader = Int where 0 <= it < max_faders
pub type FaderCount = Int where 1 <= it <= max_faders

// A position in the song. A stretch `from..until` includes its start, and not its end.
pub type Frame = Int where 0 <= it <= max_frames
pub type SongLength = Int where 1 <= it <= max_frames

// A place between a slider's end stops. Equal distances are equal steps in decibels.
pub type Level = Int where 0 <= it <= top

// How far a motor can move its slider in one frame.
pub type Speed = Int where 1 <= it <= top

// A number of levels, up or down.
pub type Offset = Int where -top <= it <= top

// Where a fader would be if it had no end stops. Curves hold these, and not Levels, so that a group
// that's pushed past a stop comes back to the right place. The distance past the stop is called
// travel, and there's room for 30 times the distance between the stops.
pub type Setting = i16

// How many frames a change takes to fade back into the earlier pass.
pub type Blend = Int where 1 <= it <= 1000

// The end stops.
pub fn level_of(setting: Int) -> Level { setting.clamp(0, top) }
