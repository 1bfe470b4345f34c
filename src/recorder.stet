// Merges the fingers' moves and the presses' cuts into the mix as the song plays. It knows nothing
// of the sliders, so a motor's lag can't get into a recording.
//
// A pass is everything that's played until the song stops or jumps.
part layers, lemmas, rules

import ./finger { Finger, NewFinger }
import ./groups { Groups }
import ./mix { CutPage, Mix, Page, Stretch }
import ./passage { Passage }
import ./press { Action, Press }
import ./refusal { Refusal }
import ./units { Fader, FaderCount, Frame, SongLength, max_faders, max_frames }

const max_fingers_and_presses = 4096  // In one pass.
const max_undo_depth = 100
const max_settings_kept_for_undo = 4 * max_faders * max_frames  // About 550 MB, with their cuts.

// What a load replaces on a fader.
pub type Load = moves(Page) | cuts(CutPage)

pub type Recorder {
  pub readonly mix: Mix,
  pub readonly position: Frame = 0,         // The next frame to be played.
  pub readonly fingers: List<Finger> = [],  // Each records over those before it.
  presses: List<Press> = [],                // So does each of these.
  groups: Groups = Groups(),
  earlier: Mix,             // The mix as it was before this pass.
  history: List<Mix> = [],  // The mix as it was before each of the latest passes, oldest first.
}
  claim @position <= @mix.length
  claim every finger in @fingers {
    finger.passage.fader < @mix.faders() and finger.passage.from < @mix.length
  }
  claim @earlier.has_shape_of(@mix) and every mix in @history { mix.has_shape_of(@mix) }

  // Until a finger or a press has landed, `earlier` is the mix itself.
  claim @mix == @earlier
    or any finger in @fingers { finger.passage.from < @position }
    or any press in @presses { press.passage.from < @position }

  // One slider has one finger at a time, and each finger is recorded in its proper place.
  claim are_in_layers(@groups, @fingers) and have_true_landings(@fingers, @position)

  // An open pass has changed only the passages and blends, and only as far as it has played.
  claim is_same_outside(@fingers, @position, @mix, @earlier)
  claim is_same_between(@position, @mix.length, @mix, @earlier)

  // A ride moves the faders that `group` named, and no others, and they keep their balance.
  claim every finger in @fingers { ride_covers_its_group(@groups, finger) }
  claim keeps_balance(@groups, @fingers, @position, @mix, @earlier)
  claim every method except [group] { identical(@groups, old @groups) }

  // An open pass has the cuts that its presses call for, as far as it has played, and no others.
  claim has_cuts_of(@presses, @position, @mix, @earlier)
  claim are_in_recording_order(@presses)
  claim every press in @presses { press_covers_its_faders(@groups, press) }

  // No other method can edit the mix, move the song, or lose a finger or a press.
  claim every method except [load, play, advance, stop, locate, undo] { @mix == old @mix }
  claim every method except [play, advance, stop, locate] { @position == old @position }
  claim every method except [group, script, play, advance, stop, locate] {
    @fingers == old @fingers
  }
  claim every method except [script_press, play, advance, stop, locate] { @presses == old @presses }

  // Only a load, an undo or the end of a pass changes what can be gone back to.
  claim every method except [load, stop, locate, undo] { @has_same_past_as(old self) }
  claim @history.size <= promised_undos(@mix)

pub fn Recorder.new(faders: FaderCount, length: SongLength) -> Recorder {
  mix = Mix(faders, length)
  Recorder { mix, earlier: mix }
}

fn Recorder.is_recording(self) -> Bool {
  @fingers.any(finger => finger.passage.from < @position)
    or @presses.any(press => press.passage.from < @position)
}

// The frame that has the mix's levels as they stand. That's the one at the song position, unless a
// pass has yet to write it, or the song has ended.
pub fn Recorder.current_frame(self) -> Frame {
  spec nothing_has_landed = every finger in @fingers { finger.passage.from >= @position }
    and every press in @presses { press.passage.from >= @position }
  claim result == if nothing_has_landed { min(@position, @mix.length - 1) } else { @position - 1 }

  // It's never outside the song, nor a frame that a pass with changes has yet to write.
  claim result < @mix.length and (@mix == @earlier or result < @position)

  if @is_recording() or @position == @mix.length { @position - 1 } else { @position }
}

// An undo never goes back past a load, since that would lose what was loaded.
pub fn Recorder.load(edit self, fader: Fader, load: Load) {
  claim if succeeds {
    @earlier == @mix and @history.is_empty() and match load {
      :moves(page) => @mix.has_loaded(old @mix, fader, page)
      :cuts(page) => @mix.has_loaded_cuts(old @mix, fader, page)
    }
  } else {
    @mix == old @mix and @has_same_past_as(old self)
  }

  if @is_recording() { fail Refusal.recording }
  match load {
    :moves(page) => @mix.load(fader, page)
    :cuts(page) => @mix.load_cuts(fader, page)
  }

  @earlier = @mix
  @history.clear()
}

pub fn Recorder.group(edit self, master: Fader, members: [Fader]) {
  claim if succeeds {
    @groups.has_assigned(old @groups, master, members)
  } else {
    identical(@groups, old @groups) and @fingers == old @fingers
  }

  claim is_permutation(@fingers, old @fingers)

  if ([master] + members).any(fader => fader >= @mix.faders()) { fail Refusal.no_such_fader }
  if @fingers.any(finger => finger.gesture is :ride) { fail Refusal.riding }
  if @presses.any(press => press.action is :cutgroup) { fail Refusal.riding }
  @groups.assign(master, members)

  // This may have changed which trims will land alone.
  @fingers.sort_by_int(finger => layer(finger, @groups))
  proof permutation_all_pairs(
    @fingers,
    old @fingers,
    (one, other) => not one.passage.overlaps(other.passage),
  )
}

pub fn Recorder.script(edit self, take finger: NewFinger) {
  // The passages that the other claims speak of are the ones that were asked for.
  claim if succeeds {
    any at, added in @fingers {
      added.has_script_of(old finger) and @fingers.without(at) == old @fingers
    }
  } else {
    @fingers == old @fingers
  }

  @check_can_script(
    finger.passage,
    () => @fingers.any(other => other.passage.overlaps(finger.passage)),
  )
  if finger.gesture is :ride { finger.lead(@groups.members(finger.passage.fader)) }
  its_layer = layer(finger, @groups)
  @fingers.insert(@fingers.partition_point(other => layer(other, @groups) <= its_layer), finger)
}

pub fn Recorder.script_press(edit self, take press: Press) {
  claim if succeeds {
    any at, added in @presses {
      added.has_script_of(old press) and @presses.without(at) == old @presses
    }
  } else {
    @presses == old @presses
  }

  @check_can_script(press.passage, () => @presses.any(other => other.collides_with(press)))

  // A fader's own press overrides its group's, so the groups' are recorded first.
  if press.action is :cutgroup {
    press.lead(@groups.members(press.passage.fader))
    @presses.insert(0, press)
  } else {
    @presses.push(press)
  }
}

// The refusals that a finger and a press have in common, in the order that a client gets them.
fn Recorder.check_can_script(self, passage: Passage, is_taken: fn() -> Bool) {
  @mix.check_stretch(passage.fader, passage.from, passage.until)
  if passage.from < @position { fail Refusal.passed }
  if is_taken() { fail Refusal.already_touched }
  if @fingers.size + @presses.size >= max_fingers_and_presses { fail Refusal.too_many_fingers }
}

// Records each frame from the song position to just before `until`.
pub fn Recorder.play(edit self, until: Frame) {
  claim if succeeds {
    @position == until and @has_played_on_from(old self)
  } else {
    @position == old @position and (@mix == old @mix or @mix == @earlier)
  }

  claim if old @position <= until <= @mix.length { succeeds or fails :too_far }
  claim if fails :too_far { @fingers.is_empty() } else { succeeds or @fingers == old @fingers }
  claim if fails :too_far { @presses.is_empty() } else { @presses == old @presses }

  if until < @position { fail Refusal.passed }
  if until > @mix.length { fail Refusal.past_end }
  @advance(until)
}

// Ends the pass. Fingers and presses that are down lift here, and those that haven't landed are
// dropped. Returns what the pass revised.
pub fn Recorder.stop(edit self) -> List<Stretch> {
  claim succeeds or fails :too_far
  claim @position == old @position and @fingers.is_empty() and @presses.is_empty()
  claim if succeeds {
    @has_ended_pass_of(old self, result)
  } else {
    @mix == @earlier and @has_same_past_as(old self)
  }

  @presses.retain(press => press.passage.from < @position)
  for edit press in @presses { press.lift_by(@position) }
  prove every press in @presses { press.passage.until <= @position }
  @fingers.retain(finger => finger.passage.from < @position)
  for edit finger in @fingers { finger.lift_by(@position) }
  prove @fingers == lifted(old @fingers, @position)

  // The blends are finished now, though the song won't play through them.
  stopped_at = @position
  @advance(@mix.length)
  proof lifting_reaches_no_further(@groups, old @fingers, stopped_at, @mix, @earlier)
  prove every fader in 0..@mix.faders() {
    every frame in 0..stopped_at { @mix.cut_at(fader, frame) == (old @mix).cut_at(fader, frame) }
  }

  @position = stopped_at
  @fingers.clear()
  @presses.clear()

  revised = @mix.differences(@earlier)
  if not revised.is_empty() {
    if @history.size >= undo_depth(@mix) { _ = @history.remove(0) }
    @history.push(replace(edit @earlier, @mix))
  }

  revised
}

// Any pass might change every curve, so the largest songs keep fewer.
fn undo_depth(mix: Mix) -> Int {
  claim result == promised_undos(mix)

  min(max_undo_depth, max_settings_kept_for_undo / (mix.faders() * mix.length))
}

// Takes back the latest pass that changed anything, and returns what that revised.
pub fn Recorder.undo(edit self) -> List<Stretch> {
  claim if succeeds { (old @mix).differs_only_in(result, @mix) }
  claim succeeds
    == (old @history.size > 0
      and (old @fingers).all(finger => finger.passage.from >= @position)
      and (old @presses).all(press => press.passage.from >= @position))
  claim if succeeds {
    old @history == @history + [@mix] and @earlier == @mix
  } else {
    @mix == old @mix and @has_same_past_as(old self)
  }

  if @is_recording() { fail Refusal.recording }
  @earlier = @history.pop() else fail Refusal.nothing_to_undo
  revised = @mix.differences(@earlier)
  @mix = @earlier
  revised
}

// Ends the pass and jumps to a frame. Fingers and presses that haven't landed, and are still ahead,
// are kept.
pub fn Recorder.locate(edit self, frame: Frame) -> List<Stretch> {
  claim if frame <= @mix.length { succeeds or fails :too_far }
  claim if succeeds {
    @position == frame
      and @fingers == (old @fingers).filter(
        finger => finger.passage.from >= old @position and finger.passage.from >= frame
      )
      and @presses == (old @presses).filter(
        press => press.passage.from >= old @position and press.passage.from >= frame
      )
  } else {
    @position == old @position
  }

  claim if succeeds { @has_ended_pass_of(old self, result) } else { @has_same_past_as(old self) }
  claim if fails :too_far {
    @mix == @earlier and @fingers.is_empty() and @presses.is_empty()
  }

  if frame > @mix.length { fail Refusal.past_end }
  waiting_fingers = @fingers.filter(finger => finger.passage.from >= max(@position, frame))
  waiting_presses = @presses.filter(press => press.passage.from >= max(@position, frame))
  revised = @stop()
  @fingers = waiting_fingers
  @presses = waiting_presses
  @position = frame
  revised
}

// Records up to a frame. If a fader is pushed too far to keep track of, this discards the whole
// pass.
fn Recorder.advance(edit self, until: Frame) {
  proved require @position <= until <= @mix.length
  claim succeeds or fails :too_far
  claim succeeds or (@fingers.is_empty() and @presses.is_empty() and @position == old @position)
  claim if succeeds { @position == until and @has_played_on_from(old self) }
  claim if succeeds { is_same_outside(old @fingers, until, @mix, old @earlier) }
  claim if succeeds {
    keeps_balance(@groups, old @fingers, until, @mix, old @earlier)
  }

  {
    for index, edit finger in @fingers {
      invariant keeps_balance(@groups, old @fingers, until, @mix, @earlier)
      invariant every later in index..@fingers.size { @fingers[later] == (old @fingers)[later] }
      invariant are_in_layers(@groups, @fingers)
      invariant is_recorded(@fingers[..index], @position, until, @mix, @earlier)

      proof rides_move_whole_groups(@groups, finger)
      (fader, from) = (finger.passage.fader, finger.passage.from)
      if @position <= from < until {
        finger.land(@mix.setting(fader, from), is_in_group: @groups.has(fader))
      }

      @mix.record(finger, @position, until)
    }
  } catch refusal {
    @mix = @earlier
    @fingers.clear()
    @presses.clear()
    fail refusal
  }

  record_presses(edit @mix, @earlier, @presses, @position, until)
  @position = until
}

// Records the presses in `from..until`. Only the claims need `earlier`.
fn record_presses(edit mix: Mix, earlier: Mix, presses: [Press], from: Frame, until: Frame) {
  proved require from <= until <= mix.length and has_cuts_of(presses, from, mix, earlier)
  proved require are_in_recording_order(presses)
  claim mix.has_moves_of(old mix) and has_cuts_of(presses, until, mix, earlier)
  claim mix == old mix or any press in presses { press.passage.from < until }

  for index, press in presses {
    invariant every fader in 0..mix.faders() {
      every frame in 0..mix.length {
        mix.cut_at(fader, frame)
          == if from <= frame < until {
            is_cut_under(presses[..index], earlier.cut_at(fader, frame), fader, frame)
          } else {
            (old mix).cut_at(fader, frame)
          }
      }
    }

    mix.record_press(press, from, until)
  }
}
