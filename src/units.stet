// The numbers that the console works in. The spec gives no limits, so these are our own.

pub const max_faders = 128
pub const max_frames = 360_000  // An hour, at 100 frames a second.
pub const top = 1023            // The upper end stop. The lower one is 0.

pub type Fader = Int where 0 <= it < max_faders
pub type FaderCount = Int where 1 <= it <= max_faders

// A position in the song. A stretch `from..until` includes its start, and not its end.
pub type Frame = Int where 0 <= it <= max_frames
pub type SongLength = Int where 1 <= it <= max_frames

// A place along a slider's travel. Equal distances are equal steps in decibels.
pub type Level = Int where 0 <= it <= top

// How far a motor can move its slider in one frame.
pub type Speed = Int where 1 <= it <= top
