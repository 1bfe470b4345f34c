// A scripted press of a cut switch. It has no level and no blend, and doesn't touch the slider.
import ./refusal { Refusal }
import ./units { Fader, Frame }

pub type Action = cut | uncut

// It lands at `from`, and holds the switch until just before `until`.
pub type Press {
  pub readonly action: Action,
  pub readonly fader: Fader,
  pub readonly from: Frame,
  pub readonly until: Frame,
}
  claim @from < @until

pub fn Press.new(action: Action, fader: Fader, from: Frame, until: Frame) -> Press {
  if from >= until { fail Refusal.out_of_order }
  Press { action, fader, from, until }
}

pub fn Press.collides_with(self, other: Press) -> Bool {
  @fader == other.fader and @from < other.until and other.from < @until
}

// Ends the press early, unless it has ended by `frame`.
pub fn Press.lift_by(edit self, frame: Frame) {
  proved require @from < frame

  @until = min(@until, frame)
}
