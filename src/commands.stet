// Carries out requests, and words their replies.
import ./desk { Desk }
import ./mix { Stretch }
import ./protocol { Command, Request }
import ./refusal { Refusal }

// A page of this many is small enough to be sent back in a `load`, a `loadtravel` or a `loadcuts`.
const moves_per_page = 500
const cuts_per_page = 500

// `song` is none until a client has opened one.
pub fn reply_to(edit song: Desk?, request: Request) -> Text {
  words = run(edit song, protocol.parse_command(request.text)) catch refusal {
    return "error {request.id} {refusal.name}\n"
  }

  var reply = "ok {request.id}"
  for word in words { reply.add(" {word}") }
  reply + "\n"
}

fn run(edit song: Desk?, command: Command) -> List<Text> fails Refusal {
  // No refusal changes anything, but for a pass that's discarded.
  claim succeeds or fails :too_far or identical(song, old song)

  // The touch sensors are right in a new song, and every command leaves them right.
  claim if (old song)?.senses_its_fingers() else true { song?.senses_its_fingers() else true }

  match command {
    :song(faders, length) => {
      song = Desk(faders, length)
      []
    }
    :load(fader, load) => {
      opened(edit song).recorder.load(fader, load)
      []
    }
    :show(view, fader, from, until) => {
      page = opened(edit song).recorder.mix.page(fader, from, until, moves_per_page, view)
      ["{page.until}"] + page.moves.map(move => "{move.at}:{move.setting}")
    }
    :cuts(fader, from, until) => {
      page = opened(edit song).recorder.mix.cut_page(fader, from, until, cuts_per_page)
      ["{page.until}"] + page.cuts.map(cut => "{cut.from}:{cut.until}")
    }
    :play(until) => {
      opened(edit song).play(until)
      []
    }
    :locate(frame) => opened(edit song).locate(frame).map(describe)
    :stop => opened(edit song).stop().map(describe)
    :undo => opened(edit song).recorder.undo().map(describe)
    :group(master, members) => {
      opened(edit song).recorder.group(master, members)
      []
    }
    :finger(finger) => {
      opened(edit song).recorder.script(finger)
      []
    }
    :press(press) => {
      opened(edit song).recorder.script_press(press)
      []
    }
    :motors(speed) => {
      opened(edit song).motor_speed = speed
      []
    }
    :sliders => {
      desk = opened(edit song)
      ["{desk.recorder.position}"]
        + desk.sliders().map(slider => "{slider.position}:{slider.motion.name}")
    }
    :snap => {
      opened(edit song).snap()
      []
    }
  }
}

fn opened(edit song: Desk?) -> edit Desk fails Refusal {
  edit desk = song else fail :no_song
  desk
}

fn describe(stretch: Stretch) -> Text { "{stretch.fader}:{stretch.from}:{stretch.until}" }

// Whatever the command, two desks are left with the same recording, and give the same reply unless
// it's to `sliders`, wherever their sliders are and however slow their motors.
pub fn no_command_sees_lag(take one: Desk, take other: Desk, command: Command) -> ProofOnly<Bool> {
  proved require identical(one.recorder, other.recorder)

  // The search is quicker with `play` by itself.
  claim if command is :play(_) { result }
  claim if command is not :play(_) { result }

  var first: Desk? = one, second: Desk? = other
  first_reply = run(edit first, command) catch refusal { [refusal.name] }
  second_reply = run(edit second, command) catch refusal { [refusal.name] }
  proof_only(
    first is some(a)
      and second is some(b)
      and identical(a.recorder, b.recorder)
      and (command is :sliders or first_reply == second_reply)
  )
}
