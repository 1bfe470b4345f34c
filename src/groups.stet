// Which faders follow which master. A fader is in one group at most, as its master or a member.
import ./refusal { Refusal }
import ./units { Fader }

pub type Groups { by_master: Map<Fader, List<Fader>> = Map() }

pub fn Groups.new() -> Groups { Groups {} }

pub fn Groups.members(self, master: Fader) -> List<Fader> {
  @by_master.get(master) else fail Refusal.not_a_master
}

// Replaces a master's members. With none, it's no longer a master.
pub fn Groups.assign(edit self, master: Fader, members: [Fader]) {
  faders = Set.of([master] + members)
  if faders.size != 1 + members.size { fail Refusal.bad_arguments }
  for other, its_members in @by_master {
    if other != master and (faders.has(other) or its_members.any(member => faders.has(member))) {
      fail Refusal.already_grouped
    }
  }

  if members.is_empty() { @by_master.swap_remove(master) } else { @by_master[master] = members }
}
