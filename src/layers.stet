// Proofs about which finger goes over which. They don't mention how the recorder sorts them.
part of recorder

// Where two fingers move one fader, the one underneath had lifted when the other landed. The one
// exception is a ride, which goes under a finger on a member that hadn't lifted when it landed.
pub proof fn later_fingers_go_over(recorder: Recorder, lower: Size, upper: Size, fader: Fader) {
  require lower < upper < recorder.fingers.size

  spec under = recorder.fingers[lower]
  spec over = recorder.fingers[upper]
  claim if under.covers(fader) and over.covers(fader) {
    under.until <= over.from
      or (under.gesture is :ride
        and over.gesture is not :ride
        and fader != under.fader
        and under.from < over.until)
  }
}

// While a finger is down, nothing holds its own fader back, or adds to it.
pub proof fn finger_has_last_word(recorder: Recorder, index: Size, earlier: Int, frame: Frame) {
  require index < recorder.fingers.size and recorder.fingers[index].is_down(frame)

  spec finger = recorder.fingers[index]
  spec under = layered(recorder.fingers[..index], earlier, finger.fader, frame)
  claim layered(recorder.fingers, earlier, finger.fader, frame)
    == under + finger.full_change(under, frame)

  // Any finger above it lands later, or is on another fader.
  prove every upper in index + 1..recorder.fingers.size {
    not recorder.fingers[upper].reaches(finger.fader, frame)
  } by {
    // If the two share a fader, this one would have had to lift first.
    later_fingers_go_over(recorder, index, upper, finger.fader)
  }

  idle_fingers_add_nothing(recorder.fingers, index + 1, earlier, finger.fader, frame)
}

proof fn idle_fingers_add_nothing(
  fingers: [Finger],
  first: Int,
  earlier: Int,
  fader: Int,
  frame: Frame,
) {
  require 0 <= first <= fingers.size
  require every index in first..fingers.size { not fingers[index].reaches(fader, frame) }
  claim layered(fingers, earlier, fader, frame) == layered(fingers[..first], earlier, fader, frame)

  if first < fingers.size {
    idle_fingers_add_nothing(fingers[..fingers.size - 1], first, earlier, fader, frame)
  }
}

// Rides move a member just as far as they move its master, from wherever its other fingers would
// have left it. Only a write that hadn't lifted when one of them landed can prevent that.
pub proof fn rides_add_in_full(
  recorder: Recorder,
  master: Fader,
  fader: Fader,
  earlier: Int,
  frame: Frame,
) {
  require recorder.groups.leads(master, fader)
  require not is_overridden(recorder.fingers, fader, frame)

  spec rides = recorder.fingers.filter(finger => finger.gesture is :ride)
  spec others = recorder.fingers.filter(finger => finger.gesture is not :ride)
  claim layered(recorder.fingers, earlier, fader, frame)
    == layered(others, earlier, fader, frame) + layered(rides, 0, master, frame)
}

// Whether a fader and frame have both a ride, and a write that hadn't lifted when that landed.
pub spec fn is_overridden(fingers: [Finger], fader: Fader, frame: Frame) -> Bool {
  any write in fingers {
    write.gesture is :write and write.reaches(fader, frame) and any ride in fingers {
      ride.gesture is :ride and ride.reaches(fader, frame) and ride.from < write.until
    }
  }
}
