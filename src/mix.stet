// A mix has a curve and a cut switch for each fader, and each has a value for every frame of the
// song. Since no frame depends on its neighbors, an edit can't disturb the frames around it.
part cuts

import ./finger { Finger }
import ./press { Press }
import ./refusal { Refusal }
import ./units { Fader, FaderCount, Frame, Level, Setting, SongLength, level_of, max_faders }

// The fader has this setting from the frame `at` until its next move.
pub data Move { at: Frame, setting: Setting }

// The moves that make up a curve, from the first one's frame to just before `until`.
pub data Page { moves: List<Move>, until: Frame }

// What a page shows of a curve. Each has the name of the command that asks for it.
pub type View =
  | travel  // All that the console remembers, as far past the end stops as it goes.
  | curve   // That, within the end stops.
  | heard   // That, with silence under each cut.

// A stretch of the song, on one fader.
pub data Stretch { fader: Size, from: Size, until: Size }

// A copy of a mix shares its curves and switches, until one of them is edited.
pub type Mix {
  pub readonly length: SongLength,
  curves: List<Frozen<List<Setting>>>,
  switches: List<Frozen<List<Bool>>>,  // True where the fader is cut.
}
  claim 1 <= @curves.size <= max_faders
  claim every curve in @curves { curve.value.size == @length }
  claim @switches.size == @curves.size
    and every switch in @switches { switch.value.size == @length }

pub fn Mix.new(faders: FaderCount, length: SongLength) -> Mix {
  Mix {
    length,
    curves: List.filled(faders, Frozen.of(List.filled(length, Setting(0)))),
    switches: List.filled(faders, Frozen.of(List.filled(length, false))),
  }
}

pub fn Mix.faders(self) -> Size { @curves.size }

pub spec fn Mix.has_shape_of(self, other: Mix) -> Bool {
  @faders() == other.faders() and @length == other.length
}

pub spec fn Mix.has_moves_of(self, other: Mix) -> Bool {
  @length == other.length and @curves == other.curves
}

pub spec fn Mix.at(self, fader: Int, frame: Int) -> Int {
  if 0 <= fader < @curves.size and 0 <= frame < @curves[fader].value.size {
    @curves[fader].value[frame]
  } else {
    0
  }
}

pub fn Mix.setting(self, fader: Size, frame: Frame) -> Setting {
  require fader < @faders() and frame < @length

  @curves[fader].value[frame]
}

pub fn Mix.level(self, fader: Size, frame: Frame) -> Level {
  require fader < @faders() and frame < @length

  level_of(@setting(fader, frame))
}

// Whether a fader's curve has each of a page's settings, from that move until the next.
pub spec fn Mix.moves_like(self, fader: Fader, page: Page, view: View) -> Bool {
  fader < @curves.size and describes(page.moves, page.until, @curve_in(view, fader))
}

spec fn Mix.curve_in(self, view: View, fader: Fader) -> [Setting] {
  curve = @curves.get(fader) else return []
  match view {
    :travel => curve.value
    :curve => curve.value.map(setting => setting.clamp(0, 1023))
    :heard => range_list(0, @length).map(frame => if @cut_at(fader, frame) {
      Setting(0)
    } else {
      curve.value[frame].clamp(0, 1023)
    })
  }
}

spec fn describes(moves: [Move], until: Int, curve: [Setting]) -> Bool {
  every index, move in moves {
    is_held(curve, move, if index + 1 < moves.size { moves[index + 1].at } else { until })
  }
}

spec fn is_held(curve: [Setting], move: Move, until: Int) -> Bool {
  move.at < until <= curve.size and every frame in move.at..until { curve[frame] == move.setting }
}

// Whether a fader now has a page's settings, and the cuts and all the other moves are as they were.
pub spec fn Mix.has_loaded(self, before: Mix, fader: Fader, page: Page) -> Bool {
  @moves_like(fader, page, :travel)
    and @switches == before.switches
    and every other in 0..@faders() {
      every frame in 0..@length {
        @at(other, frame) == before.at(other, frame)
          or (other == fader and frame < page.until and any move in page.moves { move.at <= frame })
      }
    }
}

pub spec fn Mix.differs_only_in(self, stretches: [Stretch], other: Mix) -> Bool {
  every fader in 0..@faders() {
    every frame in 0..@length {
      (@at(fader, frame) == other.at(fader, frame)
          and @cut_at(fader, frame) == other.cut_at(fader, frame))
        or any stretch in stretches {
          stretch.fader == fader and stretch.from <= frame < stretch.until
        }
    }
  }
}

pub fn Mix.check_stretch(self, fader: Fader, from: Frame, until: Frame) {
  if fader >= @curves.size { fail Refusal.no_such_fader }
  if from >= until { fail Refusal.out_of_order }
  if until > @length { fail Refusal.past_end }
}

// Replaces the part of a fader's curve that the page covers.
pub fn Mix.load(edit self, fader: Fader, page: Page) {
  claim if succeeds { @has_loaded(old self, fader, page) } else { self == old self }

  first = page.moves.first() else fail Refusal.bad_arguments
  @check_stretch(fader, first.at, page.until)
  if not page.is_in_order() { fail Refusal.out_of_order }

  @curves[fader].edit_value(curve => {
    for index, move in page.moves {
      invariant every done in 0..index { is_held(curve, page.moves[done], page.end_of_move(done)) }

      for frame in move.at..page.end_of_move(index) { curve[frame] = move.setting }
    }
  })
}

fn Page.end_of_move(self, index: Size) -> Frame { @moves.get(index + 1)?.at else @until }

fn Page.is_in_order(self) -> Bool {
  claim if result {
    every later, move in @moves {
      move.at < @until and every earlier in 0..later { @moves[earlier].at < move.at }
    }
  }

  every index in 0..@moves.size { @moves[index].at < min(@end_of_move(index), @until) }
}

// Returns a stretch of a fader's curve, or as much of it as `max_moves` moves can describe.
pub fn Mix.page(
  self,
  fader: Fader,
  from: Frame,
  until: Frame,
  max_moves: Size,
  view: View,
) -> Page {
  claim succeeds == (fader < @faders() and from < until <= @length)
  claim if succeeds and max_moves > 0 {
    @moves_like(fader, result, view)
      and result.moves.first()?.at == from
      and (result.until == until or (result.until < until and result.moves.size == max_moves))
  }

  @check_stretch(fader, from, until)

  // Each view gets its own copy of the loop. One that tests the view in every frame is slower.
  match view {
    :travel => @read_page(fader, from, until, max_moves, :travel)
    :curve => @read_page(fader, from, until, max_moves, :curve)
    :heard => @read_page(fader, from, until, max_moves, :heard)
  }
}

inline fn Mix.read_page(
  self,
  fader: Fader,
  from: Frame,
  until: Frame,
  max_moves: Size,
  view: View,
) -> Page {
  proved require fader < @faders() and from < until <= @length

  var moves = List<Move>()
  for at in from..until {
    // The moves so far describe the curve up to here.
    invariant describes(moves, at, @curve_in(view, fader))
    invariant if at == from { moves.is_empty() } else { moves.first()?.at == from }

    setting: Setting = match view {
      :travel => @setting(fader, at)
      :heard if @is_cut(fader, at) => 0
      :curve | :heard => Setting(@level(fader, at))
    }

    if moves.last()?.setting == setting { continue }
    if moves.size == max_moves { return Page { moves, until: at } }
    moves.push(Move { at, setting })
  }

  Page { moves, until }
}

// A page of travel that's saved from one mix is accepted by any other of its size, and gives it the
// same settings, however far past an end stop they are.
pub fn saved_moves_load_again(
  saved: Mix,
  take other: Mix,
  fader: Fader,
  from: Frame,
  until: Frame,
  max_moves: Size,
) -> ProofOnly<Bool> {
  proved require other.has_shape_of(saved) and fader < saved.faders()
  proved require from < until <= saved.length and max_moves > 0
  claim succeeds and result

  page = saved.page(fader, from, until, max_moves, :travel)
  proof pages_are_in_order(page, 0, saved.curve_in(:travel, fader))
  other.load(fader, page)
  proof pages_leave_no_gap(page, 0, saved.curve_in(:travel, fader), other.curve_in(:travel, fader))
  proof_only(every frame in from..page.until { other.at(fader, frame) == saved.at(fader, frame) })
}

// Each move of a page that describes a curve comes before the page's end.
proof fn pages_are_in_order(page: Page, index: Size, curve: [Setting]) {
  require describes(page.moves, page.until, curve)
  claim every later in index..page.moves.size { page.moves[later].at < page.until }

  if index < page.moves.size { pages_are_in_order(page, index + 1, curve) }
}

// Two curves that a page describes are the same, from any of its moves to its end.
proof fn pages_leave_no_gap(page: Page, index: Size, one: [Setting], other: [Setting]) {
  require index < page.moves.size and page.until <= one.size and page.until <= other.size
  require describes(page.moves, page.until, one) and describes(page.moves, page.until, other)
  claim every frame in page.moves[index].at..page.until { one[frame] == other[frame] }

  if index + 1 < page.moves.size { pages_leave_no_gap(page, index + 1, one, other) }
}

// Records as much of a finger's passage and blend as lies in `from..until`.
pub fn Mix.record(edit self, finger: Finger, from: Frame, until: Frame) {
  proved require until <= @length
  claim succeeds or fails :too_far
  claim @has_shape_of(old self) and @switches == old @switches
  claim every fader in 0..@faders() {
    every frame in 0..@length {
      if not (from <= frame < until and finger.reaches(fader, frame)) {
        @at(fader, frame) == (old self).at(fader, frame)
      }
    }
  }

  claim if succeeds {
    every fader in 0..@faders() {
      every frame in from..until {
        if finger.reaches(fader, frame) {
          @at(fader, frame) == finger.over((old self).at(fader, frame), frame)
        }
      }
    }
  }

  first = max(from, finger.passage.from)
  end = min(until, finger.blend_end())
  if first >= end { return }

  for fader, edit shared_curve in @curves {
    invariant every other in fader..@curves.size { @curves[other] == (old @curves)[other] }

    if finger.passage.acts_on(fader) {
      shared_curve.edit_value(curve => record_on(edit curve, finger, first, end))
    }
  }
}

fn record_on(edit curve: List<Setting>, finger: Finger, first: Frame, end: Frame) {
  proved require finger.passage.from <= first < end <= finger.blend_end() and end <= curve.size
  claim succeeds or fails :too_far
  claim curve.size == old curve.size
  claim every frame in 0..curve.size { first <= frame < end or curve[frame] == (old curve)[frame] }
  claim if succeeds {
    every frame in first..end { curve[frame] == finger.over((old curve)[frame], frame) }
  }

  for frame in first..end {
    curve[frame] = Setting.of(finger.recorded(curve[frame], frame)) else fail Refusal.too_far
  }
}

// For each fader that differs from another version of this mix, returns the shortest stretch that
// has all of the differences, in its moves and in its cuts.
pub fn Mix.differences(self, other: Mix) -> List<Stretch> {
  proved require @has_shape_of(other)
  claim result.is_empty() == (self == other)
  claim @differs_only_in(result, other)

  var stretches = List<Stretch>()
  for fader in 0..@faders() {
    invariant stretches.is_empty() == every done in 0..fader {
      @curves[done] == other.curves[done] and @switches[done] == other.switches[done]
    }

    moves = differing_frames(@curves[fader].value, other.curves[fader].value)
    cuts = differing_frames(@switches[fader].value, other.switches[fader].value)
    from = min(moves.0, cuts.0)
    until = max(moves.1, cuts.1)
    if from < until { stretches.push(Stretch { fader, from, until }) }
  }

  stretches
}

// Returns the first frame that differs, and the one after the last. If none does, that's the end
// and then the start, which widen no other stretch.
fn differing_frames<T: Equal>(ours: [T], theirs: [T]) -> (Size, Size) {
  proved require ours.size == theirs.size
  claim if ours == theirs { result == (ours.size, 0) } else { result.0 < result.1 <= ours.size }
  claim every frame in 0..ours.size { ours[frame] == theirs[frame] or result.0 <= frame < result.1 }

  if ours == theirs { return (ours.size, 0) }

  var from = 0, until = ours.size
  while from < until and ours[from] == theirs[from] { from += 1 }
  while from < until and ours[until - 1] == theirs[until - 1] { until -= 1 }
  (from, until)
}
