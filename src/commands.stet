// Carries out requests, and words their replies.
import ./desk { Desk }
import ./mix { Stretch }
import ./protocol { Command, Request }
import ./refusal { Refusal }

// A page of this many moves is small enough to be sent back in a `load`.
const moves_per_page = 500

// `song` is none until a client has opened one.
pub fn reply_to(edit song: Desk?, request: Request) -> Text {
  words = run(edit song, protocol.parse_command(request.text)) catch refusal {
    return "error {request.id} {refusal.name}\n"
  }

  var reply = "ok {request.id}"
  for word in words { reply.add(" {word}") }
  reply + "\n"
}

fn run(edit song: Desk?, command: Command) -> List<Text> fails Refusal {
  match command {
    :song(faders, length) => {
      song = Desk(faders, length)
      []
    }
    :load(fader, page) => {
      opened(edit song).recorder.load(fader, page)
      []
    }
    :curve(fader, from, until) => {
      page = opened(edit song).recorder.mix.page(fader, from, until, moves_per_page)
      ["{page.until}"] + page.moves.map(move => "{move.at}:{move.level}")
    }
    :play(until) => {
      opened(edit song).play(until)
      []
    }
    :locate(frame) => opened(edit song).recorder.locate(frame).map(describe)
    :stop => opened(edit song).recorder.stop().map(describe)
    :undo => opened(edit song).recorder.undo().map(describe)
    :group(master, members) => {
      opened(edit song).recorder.group(master, members)
      []
    }
    :finger(finger) => {
      opened(edit song).recorder.script(finger)
      []
    }
    :motors(speed) => {
      opened(edit song).motor_speed = speed
      []
    }
    :sliders => {
      desk = opened(edit song)
      ["{desk.recorder.position}"]
        + desk.sliders().map(slider => "{slider.position}:{slider.motion.name}")
    }
  }
}

fn opened(edit song: Desk?) -> edit Desk fails Refusal {
  edit desk = song else fail :no_song
  desk
}

fn describe(stretch: Stretch) -> Text { "{stretch.fader}:{stretch.from}:{stretch.until}" }
