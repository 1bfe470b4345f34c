// The cut switches' half of a mix. In each frame of the song, a fader is either cut or open.
part of mix

// A fader is cut from the frame `from` to just before `until`.
pub data Cut { from: Frame, until: Frame }

// All the cuts that a fader has in `from..until`. It's open in the rest of that range.
pub data CutPage { from: Frame, until: Frame, cuts: List<Cut> }

pub spec fn Mix.cut_at(self, fader: Int, frame: Int) -> Bool {
  0 <= fader < @switches.size
    and 0 <= frame < @switches[fader].value.size
    and @switches[fader].value[frame]
}

pub fn Mix.is_cut(self, fader: Size, frame: Frame) -> Bool {
  require fader < @faders() and frame < @length

  @switches[fader].value[frame]
}

// Replaces a fader's cuts in the range that the page covers.
pub fn Mix.load_cuts(edit self, fader: Fader, page: CutPage) {
  @check_stretch(fader, page.from, page.until)
  if not page.is_in_order() { fail Refusal.out_of_order }

  @switches[fader].edit_value(is_cut => {
    is_cut[page.from..page.until].fill(false)
    for cut in page.cuts { is_cut[cut.from..cut.until].fill(true) }
  })
}

fn CutPage.is_in_order(self) -> Bool {
  claim if result {
    every cut in @cuts { @from <= cut.from < cut.until <= @until }
  }

  @cuts.all(cut => @from <= cut.from < cut.until <= @until)
    and every index in 1..@cuts.size { @cuts[index - 1].until <= @cuts[index].from }
}

// Returns a fader's cuts in `from..until`. If there are more than `max_cuts`, the page ends where
// the first one that's left out begins.
pub fn Mix.cut_page(self, fader: Fader, from: Frame, until: Frame, max_cuts: Size) -> CutPage {
  @check_stretch(fader, from, until)

  var cuts = List<Cut>()
  for at in from..until {
    if not @is_cut(fader, at) { continue }
    if edit cuts.last() is some(last) and last.until == at {
      last.until = at + 1
    } else if cuts.size == max_cuts {
      return CutPage { from, until: at, cuts }
    } else {
      cuts.push(Cut { from: at, until: at + 1 })
    }
  }

  CutPage { from, until, cuts }
}

// Records as much of a press as lies in `from..until`.
pub fn Mix.record_press(edit self, press: Press, from: Frame, until: Frame) {
  proved require until <= @length

  first = max(from, press.from)
  end = min(until, press.until)
  if first >= end { return }

  for fader, edit switch in @switches {
    if press.switches(fader) {
      switch.edit_value(is_cut => is_cut[first..end].fill(press.action is not :uncut))
    }
  }
}
