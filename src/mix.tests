type Short = Int where 1 <= it <= 5

test "a curve that's read in pages of any size, and loaded again, has the same levels" (
  holds: List<(Short, Level)>,
  moves_per_page: Short,
) {
  var levels: List<Level> = [7], moves: List<Move> = [Move { at: 0, level: 7 }]
  for (frames, level) in holds {
    moves.push(Move { at: levels.size, level })
    levels.grow_by(frames, level)
  }

  var mix = Mix(2, levels.size), from = 0
  mix.load(0, Page { moves, until: levels.size })
  while from < levels.size {
    page = mix.page(0, from, levels.size, moves_per_page)
    expect page.moves.size <= moves_per_page
    mix.load(1, page)
    from = page.until
  }

  for frame, level in levels {
    expect mix.level(0, frame) == level and mix.level(1, frame) == level
  }
}
