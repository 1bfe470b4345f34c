// The cut switches' half of a mix. In each frame of the song, a fader is either cut or open.
part of mix

// A fader is cut from the frame `from` to just before `until`.
pub data Cut { from: Frame, until: Frame }

// All the cuts that a fader has in `from..until`. It's open in the rest of that range.
pub data CutPage { from: Frame, until: Frame, cuts: List<Cut> }

pub spec fn Mix.cut_at(self, fader: Int, frame: Int) -> Bool {
  0 <= fader < @switches.size
    and 0 <= frame < @switches[fader].value.size
    and @switches[fader].value[frame]
}

pub fn Mix.is_cut(self, fader: Size, frame: Frame) -> Bool {
  require fader < @faders() and frame < @length

  @switches[fader].value[frame]
}

// Whether a fader is cut in just those frames of a page's range that the page lists.
pub spec fn Mix.is_cut_like(self, fader: Fader, page: CutPage) -> Bool {
  every frame in page.from..page.until { @cut_at(fader, frame) == lists(page.cuts, frame) }
}

spec fn lists(cuts: [Cut], frame: Int) -> Bool {
  any cut in cuts { cut.from <= frame < cut.until }
}

// Whether these cuts are in order within a range, with at least `gap` open frames between them.
pub spec fn are_in_order(cuts: [Cut], from: Int, until: Int, gap: Int) -> Bool {
  every cut in cuts { from <= cut.from < cut.until <= until }
    and every index in 1..cuts.size { cuts[index - 1].until + gap <= cuts[index].from }
}

// Whether a fader is now cut like a page, and every other cut and all the moves are as they were.
pub spec fn Mix.has_loaded_cuts(self, before: Mix, fader: Fader, page: CutPage) -> Bool {
  @is_cut_like(fader, page) and @has_moves_of(before) and every other in 0..@faders() {
    every frame in 0..@length {
      @cut_at(other, frame) == before.cut_at(other, frame)
        or (other == fader and page.from <= frame < page.until)
    }
  }
}

// Replaces a fader's cuts in the range that the page covers.
pub fn Mix.load_cuts(edit self, fader: Fader, page: CutPage) {
  claim succeeds
    == (fader < @faders()
      and page.from < page.until <= @length
      and are_in_order(page.cuts, page.from, page.until, 0))
  claim if succeeds { @has_loaded_cuts(old self, fader, page) } else { self == old self }

  @check_stretch(fader, page.from, page.until)
  if not page.is_in_order() { fail Refusal.out_of_order }

  @switches[fader].edit_value(is_cut => {
    is_cut[page.from..page.until].fill(false)
    for cut in page.cuts { is_cut[cut.from..cut.until].fill(true) }
  })
}

fn CutPage.is_in_order(self) -> Bool {
  claim result == are_in_order(@cuts, @from, @until, 0)

  @cuts.all(cut => @from <= cut.from < cut.until <= @until)
    and every index in 1..@cuts.size { @cuts[index - 1].until <= @cuts[index].from }
}

// Returns a fader's cuts in `from..until`. If there are more than `max_cuts`, the page ends where
// the first one that's left out begins.
pub fn Mix.cut_page(self, fader: Fader, from: Frame, until: Frame, max_cuts: Size) -> CutPage {
  claim succeeds == (fader < @faders() and from < until <= @length)
  claim if succeeds and max_cuts > 0 {
    @is_cut_like(fader, result)
      and result.from == from < result.until <= until
      and are_in_order(result.cuts, from, result.until, 1)
      and result.cuts.size <= max_cuts
  }

  // It ends early only when it's full, and then at the start of a cut.
  claim if succeeds and max_cuts > 0 and result.until < until {
    result.cuts.size == max_cuts
      and @cut_at(fader, result.until)
      and not @cut_at(fader, result.until - 1)
  }

  @check_stretch(fader, from, until)

  var cuts = List<Cut>()
  for at in from..until {
    if not @is_cut(fader, at) { continue }
    if edit cuts.last() is some(last) and last.until == at {
      last.until = at + 1
    } else if cuts.size == max_cuts {
      return CutPage { from, until: at, cuts }
    } else {
      cuts.push(Cut { from: at, until: at + 1 })
    }
  }

  CutPage { from, until, cuts }
}

// A page of cuts that's saved from one mix is accepted by any other of its size, and gives it the
// same cuts, whatever it had there.
pub fn saved_cuts_load_again(
  saved: Mix,
  take other: Mix,
  fader: Fader,
  from: Frame,
  until: Frame,
  max_cuts: Size,
) -> ProofOnly<Bool> {
  proved require other.has_shape_of(saved) and fader < saved.faders()
  proved require from < until <= saved.length and max_cuts > 0
  claim succeeds and result

  page = saved.cut_page(fader, from, until, max_cuts)
  other.load_cuts(fader, page)
  proof_only(
    every frame in from..page.until { other.cut_at(fader, frame) == saved.cut_at(fader, frame) }
  )
}

// Records as much of a press as lies in `from..until`.
pub fn Mix.record_press(edit self, press: Press, from: Frame, until: Frame) {
  proved require until <= @length
  claim @has_moves_of(old self)
  claim press.passage.from < until or self == old self
  claim every fader in 0..@faders() {
    every frame in 0..@length {
      @cut_at(fader, frame)
        == if from <= frame < until and press.reaches(fader, frame) {
          press.action is not :uncut
        } else {
          (old self).cut_at(fader, frame)
        }
    }
  }

  first = max(from, press.passage.from)
  end = min(until, press.passage.until)
  if first >= end { return }

  for fader, edit switch in @switches {
    if press.passage.acts_on(fader) {
      switch.edit_value(is_cut => is_cut[first..end].fill(press.action is not :uncut))
    }
  }
}
