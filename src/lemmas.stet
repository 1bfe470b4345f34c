// The recorder's proofs: which finger goes over which, what that does to a ride, and two steps that
// its methods use. They don't mention how the recorder sorts the fingers.
part of recorder

// Where two fingers move one fader, the one underneath had lifted when the other landed. The one
// exception is a ride that lands before a finger on a member lifts. It goes over a trim that had
// landed in no group, and under any other.
pub proof fn later_fingers_go_over(recorder: Recorder, lower: Size, upper: Size, fader: Fader) {
  require lower < upper < recorder.fingers.size

  spec under = recorder.fingers[lower]
  spec over = recorder.fingers[upper]
  claim if under.passage.covers(fader) and over.passage.covers(fader) {
    under.passage.until <= over.passage.from
      or (under.gesture is :ride
        and over.gesture is not :ride
        and not over.is_lone_trim()
        and fader != under.passage.fader
        and under.passage.from < over.passage.until)
      or (under.is_lone_trim()
        and over.gesture is :ride
        and fader != over.passage.fader
        and under.passage.from < over.passage.from)
  }
}

// While a finger is down, nothing holds its own fader back, and nothing adds to it but a ride over
// a lone trim.
pub proof fn finger_has_last_word(recorder: Recorder, index: Size, earlier: Int, frame: Frame) {
  require index < recorder.fingers.size and recorder.fingers[index].passage.is_down(frame)
  require not recorder.fingers[index].is_lone_trim() or every ride in recorder.fingers {
    ride.gesture is not :ride or not ride.reaches(recorder.fingers[index].passage.fader, frame)
  }

  spec finger = recorder.fingers[index]
  spec under = layered(recorder.fingers[..index], earlier, finger.passage.fader, frame)
  claim layered(recorder.fingers, earlier, finger.passage.fader, frame)
    == under + finger.full_change(under, frame)

  // Any finger above it lands later, or is on another fader.
  prove every upper in index + 1..recorder.fingers.size {
    not recorder.fingers[upper].reaches(finger.passage.fader, frame)
  } by {
    // If the two share a fader, this one would have had to lift first.
    later_fingers_go_over(recorder, index, upper, finger.passage.fader)
  }

  idle_fingers_add_nothing(recorder.fingers, index + 1, earlier, finger.passage.fader, frame)
}

proof fn idle_fingers_add_nothing(
  fingers: [Finger],
  first: Int,
  earlier: Int,
  fader: Int,
  frame: Frame,
) {
  require 0 <= first <= fingers.size
  require every index in first..fingers.size { not fingers[index].reaches(fader, frame) }
  claim layered(fingers, earlier, fader, frame) == layered(fingers[..first], earlier, fader, frame)

  if first < fingers.size {
    idle_fingers_add_nothing(fingers[..fingers.size - 1], first, earlier, fader, frame)
  }
}

// Rides move a member just as far as they move its master, from wherever its other fingers would
// have left it, wherever the pass ends. Only a write that hadn't lifted when one of them landed can
// prevent that.
pub proof fn rides_add_in_full(
  recorder: Recorder,
  stop: Frame,
  master: Fader,
  fader: Fader,
  earlier: Int,
  frame: Frame,
) {
  require recorder.groups.leads(master, fader)
  require not is_overridden(recorder.fingers, fader, frame)
  claim adds_rides(recorder.fingers, master, fader, earlier, frame)
  claim adds_rides(lifted(recorder.fingers, stop), master, fader, earlier, frame)

  rides_can_go_last(recorder.fingers, master, fader, earlier, frame)
  rides_can_go_last(lifted(recorder.fingers, stop), master, fader, earlier, frame)
}

// Whether a fader has what it would with no rides, plus all that they add to its master.
pub spec fn adds_rides(
  fingers: [Finger],
  master: Fader,
  fader: Fader,
  earlier: Int,
  frame: Frame,
) -> Bool {
  rides = fingers.filter(finger => finger.gesture is :ride)
  others = fingers.filter(finger => finger.gesture is not :ride)
  layered(fingers, earlier, fader, frame)
    == layered(others, earlier, fader, frame) + layered(rides, 0, master, frame)
}

// Whether a fader and frame have both a ride, and a write that hadn't lifted when that landed.
pub spec fn is_overridden(fingers: [Finger], fader: Fader, frame: Frame) -> Bool {
  any write in fingers {
    write.gesture is :write and write.reaches(fader, frame) and any ride in fingers {
      ride.gesture is :ride
        and ride.reaches(fader, frame)
        and ride.passage.from < write.passage.until
    }
  }
}

// The order makes no difference, so long as each finger that's over a ride only adds to it.
proof fn rides_can_go_last(
  fingers: [Finger],
  master: Fader,
  fader: Fader,
  earlier: Int,
  frame: Frame,
) {
  require every ride in fingers {
    ride.gesture is not :ride or ride.passage.covers(fader) == ride.passage.covers(master)
  }

  require every upper in 0..fingers.size {
    every lower in 0..upper {
      if fingers[lower].gesture is :ride and fingers[lower].reaches(fader, frame) {
        fingers[upper].adds_in_full() or not fingers[upper].reaches(fader, frame)
      }
    }
  }

  claim adds_rides(fingers, master, fader, earlier, frame)

  if fingers.last() is some(top) {
    spec rest = fingers[..fingers.size - 1]
    rides_can_go_last(rest, master, fader, earlier, frame)
    if top.reaches(fader, frame) and not top.adds_in_full() {
      idle_fingers_add_nothing(rest.filter(finger => finger.gesture is :ride), 0, 0, master, frame)
    }
  }
}

// A ride moves all of a group or none of it.
proof fn rides_move_whole_groups(groups: Groups, finger: Finger) {
  require ride_covers_its_group(groups, finger)
  claim every a: Fader {
    every b: Fader {
      if finger.gesture is :ride and groups.are_together(a, b) {
        finger.passage.covers(a) == finger.passage.covers(b)
      }
    }
  }
}

// Fingers that have been lifted at `stop` change no more than they would in a pass that ends there.
proof fn lifting_reaches_no_further(
  groups: Groups,
  fingers: [Finger],
  stop: Frame,
  mix: Mix,
  earlier: Mix,
) {
  require is_same_outside(lifted(fingers, stop), mix.length, mix, earlier)
  require keeps_balance(groups, lifted(fingers, stop), mix.length, mix, earlier)
  claim is_same_outside(fingers, stop, mix, earlier)
  claim keeps_balance(groups, fingers, stop, mix, earlier)
}
