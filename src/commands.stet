// Carries out requests, and words their replies.
import ./mix { Mix }
import ./protocol { Command, Request }
import ./refusal { Refusal }

// A page of this many moves is small enough to be sent back in a `load`.
const moves_per_page = 500

// `song` is none until a client has opened one.
pub fn reply_to(edit song: Mix?, request: Request) -> Text {
  words = run(edit song, protocol.parse_command(request.text)) catch refusal {
    return "error {request.id} {refusal.name}\n"
  }

  var reply = "ok {request.id}"
  for word in words { reply.add(" {word}") }
  reply + "\n"
}

fn run(edit song: Mix?, command: Command) -> List<Text> fails Refusal {
  match command {
    :song(faders, length) => {
      song = Mix(faders, length)
      []
    }
    :load(fader, page) => {
      opened(edit song).load(fader, page)
      []
    }
    :curve(fader, from, until) => {
      page = opened(edit song).page(fader, from, until, moves_per_page)
      ["{page.until}"] + page.moves.map(move => "{move.at}:{move.level}")
    }
  }
}

fn opened(edit song: Mix?) -> edit Mix fails Refusal {
  edit mix = song else fail :no_song
  mix
}
