type Short = Int where 1 <= it <= 5

test "a curve that's read in pages of any size, and loaded again, has the same levels" (
  holds: List<(Short, Level)>,
  moves_per_page: Short,
) {
  var levels: List<Level> = [7], moves: List<Move> = [Move { at: 0, setting: 7 }]
  for (frames, level) in holds {
    moves.push(Move { at: levels.size, setting: Setting(level) })
    levels.grow_by(frames, level)
  }

  var mix = Mix(2, levels.size), from = 0
  mix.load(0, Page { moves, until: levels.size })
  while from < levels.size {
    page = mix.page(0, from, levels.size, moves_per_page, :curve)
    expect page.moves.size <= moves_per_page
    mix.load(1, page)
    from = page.until
  }

  for frame, level in levels {
    expect mix.level(0, frame) == level and mix.level(1, frame) == level
  }
}

test "cuts that are read in pages of any size, and loaded over any others, are the same cuts" (
  frames: List<(Bool, Bool)>,
  cuts_per_page: Short,
) {
  length = frames.size + 1
  var mix = Mix(2, length), from = 0
  for at, (is_saved_cut, is_other_cut) in frames {
    page = CutPage { from: at, until: at + 1, cuts: [Cut { from: at, until: at + 1 }] }
    if is_saved_cut { mix.load_cuts(0, page) }
    if is_other_cut { mix.load_cuts(1, page) }
  }

  while from < length {
    page = mix.cut_page(0, from, length, cuts_per_page)
    expect page.cuts.size <= cuts_per_page
    mix.load_cuts(1, page)
    from = page.until
  }

  for at, (is_saved_cut, _) in frames {
    expect mix.is_cut(0, at) == is_saved_cut and mix.is_cut(1, at) == is_saved_cut
  }
}
