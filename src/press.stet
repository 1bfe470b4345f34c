// A scripted press of a cut switch. It has no level and no blend, and doesn't touch the slider.
import ./passage { Passage }
import ./units { Fader, Frame }

pub type Action =
  | cut
  | uncut
  | cutgroup  // Cuts a master, and each member of its group.

// It holds the switch during its passage.
pub type Press { pub readonly action: Action, pub readonly passage: Passage }
  claim @action is :cutgroup or @passage.members.is_empty()

pub fn Press.new(action: Action, fader: Fader, from: Frame, until: Frame) -> Press {
  claim succeeds == (from < until)
  claim if succeeds {
    result.action == action
      and (result.passage.fader, result.passage.from, result.passage.until) == (fader, from, until)
  }

  Press { action, passage: Passage(fader, from, until) }
}

pub spec fn Press.has_script_of(self, other: Press) -> Bool {
  @action == other.action and @passage.has_script_of(other.passage)
}

pub fn Press.lead(edit self, take members: List<Fader>) {
  proved require @action is :cutgroup

  @passage.set_members(members)
}

pub spec fn Press.reaches(self, fader: Int, frame: Int) -> Bool {
  @passage.covers(fader) and @passage.from <= frame < @passage.until
}

// A master has two switches: its own, and its group's.
pub fn Press.collides_with(self, other: Press) -> Bool {
  @passage.overlaps(other.passage) and (@action is :cutgroup) == (other.action is :cutgroup)
}

// Ends the press early, unless it has ended by `frame`.
pub fn Press.lift_by(edit self, frame: Frame) {
  proved require @passage.from < frame

  @passage.lift_by(frame)
}
