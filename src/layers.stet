// The order in which a pass's fingers are recorded, each over those before it.
//
// A finger records over the blend of any that had lifted when it landed. But a finger on a member
// has the last word over each ride that lands before it lifts. So a ride takes its place when it
// lands, and any other finger when it lifts.
//
// The one exception is the lone trim, which is a trim that lands on a fader in no group:
// - That's settled once, as it lands, and later groups don't change it (`Finger.land`).
// - Its fader has no balance to keep, so the end stops limit it (`Finger.recorded`).
// - It takes its place when it lands. If its fader then joins a group, the rides land later, and so
//   go over it, where those stops can't take anything from them.
// - Until a trim lands, the groups say if it will be a lone one, so `group` may change its layer.
part of recorder

// Each frame has two layers: first for the fingers that lift in it, and then for those that land.
// They're packed into one Int, which sorts faster than a pair.
fn layer(finger: Finger, groups: Groups) -> Int {
  will_be_lone_trim =
    finger.gesture is :trim and finger.landing is :not_yet and not groups.has(finger.passage.fader)
  if finger.gesture is :ride or finger.is_lone_trim() or will_be_lone_trim {
    2 * finger.passage.from + 1
  } else {
    2 * finger.passage.until
  }
}

// Whether each slider has one finger at a time, and the fingers are in the order of their layers.
spec fn are_in_layers(groups: Groups, fingers: [Finger]) -> Bool {
  every upper in 0..fingers.size {
    every lower in 0..upper {
      not fingers[lower].passage.overlaps(fingers[upper].passage)
        and layer(fingers[lower], groups) <= layer(fingers[upper], groups)
    }
  }
}

// Whether each finger knows if it has landed, and any that landed alone did so before each ride
// that moves its fader.
spec fn have_true_landings(fingers: [Finger], position: Frame) -> Bool {
  every finger in fingers {
    (finger.landing is :not_yet) == (finger.passage.from >= position) and every ride in fingers {
      if finger.landing is :alone
          and ride.gesture is :ride
          and ride.passage.covers(finger.passage.fader) {
        finger.passage.from < ride.passage.from
      }
    }
  }
}
