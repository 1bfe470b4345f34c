// Where and when a finger or a press acts.
import ./refusal { Refusal }
import ./units { Fader, Frame }

// It lands on its fader at `from`, and lifts at `until`.
pub type Passage {
  pub readonly fader: Fader,
  pub readonly from: Frame,
  pub readonly until: Frame,
  pub readonly members: List<Fader> = [],  // The other faders of a ride or a cutgroup.
}
  claim @from < @until

pub fn Passage.new(fader: Fader, from: Frame, until: Frame) -> Passage {
  claim succeeds == (from < until)
  claim if succeeds {
    (result.fader, result.from, result.until) == (fader, from, until)
  }

  if from >= until { fail Refusal.out_of_order }
  Passage { fader, from, until }
}

pub fn Passage.set_members(edit self, take members: List<Fader>) { @members = members }

pub fn Passage.acts_on(self, fader: Size) -> Bool {
  fader == @fader or @members.any(member => member == fader)
}

pub fn Passage.is_down(self, frame: Frame) -> Bool { @from <= frame < @until }

// Whether both are on one fader at once. Members don't count.
pub fn Passage.overlaps(self, other: Passage) -> Bool {
  @fader == other.fader and @from < other.until and other.from < @until
}

// Cuts it short, unless it has ended by `frame`.
pub fn Passage.lift_by(edit self, frame: Frame) {
  proved require @from < frame

  @until = min(@until, frame)
}

// A script doesn't name the members.
pub spec fn Passage.has_script_of(self, other: Passage) -> Bool {
  (@fader, @from, @until) == (other.fader, other.from, other.until)
}

pub spec fn Passage.covers(self, fader: Int) -> Bool {
  fader == @fader or any member in @members { member == fader }
}

pub spec fn Passage.lifted_by(self, frame: Frame) -> Passage {
  if @from < frame < @until { Passage { ..self, until: frame } } else { self }
}
