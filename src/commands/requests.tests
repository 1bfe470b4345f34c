// What goes for any request, and opening a song.
import ./studio { Studio, studio_after, studio_with_group }

const command_names: [Str; _] = [
  "song", "load", "loadtravel", "loadcuts", "curve", "travel", "heard", "cuts", "play", "stop",
  "locate", "undo", "write", "trim", "ride", "cut", "uncut", "cutgroup", "group", "motors",
  "sliders", "snap",
]

test "nothing works until a song is open" {
  var studio = Studio()
  expect studio.ask(each("curve 0 0 1", "stop", "travel 0 0 1", "motors 5")) == "error no_song"
}

test "before there's a song, a request's own faults come first" {
  var studio = Studio()
  for name in command_names {
    takes_no_arguments = name is "stop" | "undo" | "sliders" | "snap"
    expect studio.ask(if takes_no_arguments { "{name} 1" } else { name }) == "error bad_arguments"
  }

  for command in ["moves 0 0 1", "load_cuts 0 0 1", "finger 0 0 1 1", "press 0 0 1"] {
    expect studio.ask(command) == "error unknown_command"
  }
}

test "a request that has earned two refusals during a pass gets the one that's checked first" {
  (command, reason) = each(
    ("load 5 100 0:1", "recording"),
    ("loadtravel 0 101 0:1", "recording"),
    ("loadcuts 0 20 20", "recording"),
    ("trim 0 5 101 1", "past_end"),
    ("cut 0 5 101", "past_end"),
    ("ride 0 5 20 1", "passed"),
    ("cutgroup 1 5 20", "passed"),
    ("ride 0 20 30 1", "already_touched"),
    ("cutgroup 0 20 30", "not_a_master"),
  )
  var studio = studio_after(["song 2 100", "trim 0 0 50 1", "cut 0 0 50", "play 10"])
  expect studio.ask(command) == "error {reason}"
}

test "a new song starts afresh even during a pass, with the motors back at 10" {
  var studio = studio_after(["motors 1", "trim 0 0 9 1 1:5", "play 20", "locate 0"])
  studio.do(["trim 0 0 50 1 1:5", "play 10", "song 1 100"])
  expect studio.ask("undo") == "error nothing_to_undo"
  expect studio.ask("curve 0 0 100") == "ok 100 0:0"
  studio.do(["load 0 100 0:500", "play 3"])
  expect studio.ask("sliders") == "ok 3 30:driven"
}

type Word = number(u8) | pair(u8, Int) | junk(List<u8>)

test "whatever is sent, the reply is a line that says ok or error" (
  requests: List<(u8, List<Word>)>,
) {
  var studio = studio_with_group([])
  for (name, words) in requests {
    arguments = words.map(word => match word {
      :number(number) => "{number}"
      :pair(frame, value) => "{frame}:{value}"
      :junk(bytes) => bytes.utf8_lossy()
    })

    reply = studio.ask("{command_names[name % command_names.size]} {arguments.join(" ")}")
    expect reply.lines().size == 1 and reply.words().first() is some("ok" | "error")
  }
}
