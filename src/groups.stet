// Which faders follow which master. A fader is in one group at most, as its master or a member.
import ./refusal { Refusal }
import ./units { Fader }

pub type Groups { by_master: Map<Fader, List<Fader>> = Map() }
  // No fader is in two groups.
  claim every one, its_members in @by_master {
    every other, other_members in @by_master {
      one == other
        or (not its_members.has(other)
          and every member in its_members { not other_members.has(member) })
    }
  }

// Whether a fader is this master, or one of its members.
pub spec fn Groups.leads(self, master: Fader, fader: Int) -> Bool {
  @by_master.get(master) is some(members)
    and (fader == master or any member in members { member == fader })
}

pub spec fn Groups.are_together(self, a: Fader, b: Fader) -> Bool {
  any master: Fader { @leads(master, a) and @leads(master, b) }
}

pub fn Groups.new() -> Groups { Groups {} }

pub fn Groups.has(self, fader: Fader) -> Bool {
  claim result == @are_together(fader, fader)

  @by_master.any((master, members) => master == fader or members.has(fader))
}

pub fn Groups.members(self, master: Fader) -> List<Fader> {
  claim succeeds == @leads(master, master)
  claim if succeeds {
    every fader: Fader {
      @leads(master, fader) == (fader == master or result.has(fader))
    }
  }

  @by_master.get(master) else fail Refusal.not_a_master
}

// Whether this master now leads just these members, and every other group is as it was.
pub spec fn Groups.has_assigned(self, before: Groups, master: Fader, members: [Fader]) -> Bool {
  every fader: Fader {
    @leads(master, fader) == (members.has(fader) or (fader == master and members.size > 0))
      and every other: Fader {
        other == master or @leads(other, fader) == before.leads(other, fader)
      }
  }
}

// Replaces a master's members. With none, it's no longer a master.
pub fn Groups.assign(edit self, master: Fader, members: [Fader]) {
  claim if succeeds { @has_assigned(old self, master, members) } else { identical(self, old self) }

  faders = Set.of([master] + members)
  if faders.size != 1 + members.size { fail Refusal.bad_arguments }
  for other, its_members in @by_master {
    if other != master and (faders.has(other) or its_members.any(member => faders.has(member))) {
      fail Refusal.already_grouped
    }
  }

  if members.is_empty() { @by_master.swap_remove(master) } else { @by_master[master] = members }
}
