// A scripted press of a cut switch. It has no level and no blend, and doesn't touch the slider.
import ./refusal { Refusal }
import ./units { Fader, Frame }

pub type Action =
  | cut
  | uncut
  | cutgroup  // Cuts a master, and each member of its group.

// It lands at `from`, and holds the switch until just before `until`.
pub type Press {
  pub readonly action: Action,
  pub readonly fader: Fader,
  pub readonly from: Frame,
  pub readonly until: Frame,
  members: List<Fader> = [],  // The other faders that a cutgroup cuts.
}
  claim @from < @until
  claim @action is :cutgroup or @members.is_empty()

pub fn Press.new(action: Action, fader: Fader, from: Frame, until: Frame) -> Press {
  claim succeeds == (from < until)
  claim if succeeds {
    (result.action, result.fader, result.from, result.until) == (action, fader, from, until)
  }

  if from >= until { fail Refusal.out_of_order }
  Press { action, fader, from, until }
}

pub spec fn Press.has_script_of(self, other: Press) -> Bool {
  (@action, @fader, @from, @until) == (other.action, other.fader, other.from, other.until)
}

pub fn Press.lead(edit self, take members: List<Fader>) {
  proved require @action is :cutgroup

  @members = members
}

pub fn Press.switches(self, fader: Size) -> Bool {
  fader == @fader or @members.any(member => member == fader)
}

pub spec fn Press.covers(self, fader: Int) -> Bool {
  fader == @fader or any member in @members { member == fader }
}

pub spec fn Press.reaches(self, fader: Int, frame: Int) -> Bool {
  @covers(fader) and @from <= frame < @until
}

// A master has two switches: its own, and its group's.
pub fn Press.collides_with(self, other: Press) -> Bool {
  @fader == other.fader
    and (@action is :cutgroup) == (other.action is :cutgroup)
    and @from < other.until
    and other.from < @until
}

// Ends the press early, unless it has ended by `frame`.
pub fn Press.lift_by(edit self, frame: Frame) {
  proved require @from < frame

  @until = min(@until, frame)
}
