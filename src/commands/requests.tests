// What goes for any request, and opening a song.
import ./studio { Studio, studio_after, studio_with_group }

test "nothing works until a song is open" {
  var studio = Studio()
  expect studio.ask("curve 0 0 1") == "error no_song"
}

test "a new song starts afresh even during a pass, with the motors back at 10" {
  var studio = studio_after(["motors 1", "trim 0 0 9 1 1:5", "play 20", "locate 0"])
  studio.do(["trim 0 0 50 1 1:5", "play 10", "song 1 100"])
  expect studio.ask("undo") == "error nothing_to_undo"
  expect studio.ask("curve 0 0 100") == "ok 100 0:0"
  studio.do(["load 0 100 0:500", "play 3"])
  expect studio.ask("sliders") == "ok 3 30:driven"
}

type Word = number(u8) | pair(u8, Int) | junk(List<u8>)

test "whatever is sent, the reply is a line that says ok or error" (
  requests: List<(u8, List<Word>)>,
) {
  names = "song load curve play locate stop undo group write trim ride motors sliders".words()
      .list()
    + "loadcuts cuts heard cut uncut cutgroup snap travel loadtravel".words().list()
  var studio = studio_with_group([])
  for (name, words) in requests {
    arguments = words.map(word => match word {
      :number(number) => "{number}"
      :pair(frame, value) => "{frame}:{value}"
      :junk(bytes) => bytes.utf8_lossy()
    })

    reply = studio.ask("{names[name % names.size]} {arguments.join(" ")}")
    expect reply.lines().size == 1 and reply.words().first() is some("ok" | "error")
  }
}
