// The client that the tests in this folder use. It sends requests as text, with no network.
import ../commands { reply_to }
import ../desk { Desk }
import ../protocol { Request }

pub type Studio { song: Desk? = none }

pub fn Studio.new() -> Studio { Studio {} }

// Returns the reply without its id, as in "ok 100 0:5" or "error no_song".
pub fn Studio.ask(edit self, command: Str) -> Text {
  reply_to(edit @song, Request { id: 1, text: command })
    .trim_end()
    .replace("ok 1", "ok")
    .replace("error 1", "error")
}

pub fn Studio.do(edit self, commands: [Str]) {
  for command in commands { expect @ask(command).starts_with("ok") }
}

// Returns a studio with four faders and a song of 100 frames, once it has run the commands.
pub fn studio_after(commands: [Str]) -> Studio {
  var studio = Studio {}
  studio.do(["song 4 100"])
  studio.do(commands)
  studio
}

// Fader 0 is the master of 1 and 2, and 3 is on its own.
pub fn studio_with_group(commands: [Str]) -> Studio {
  var studio = studio_after(["load 0 100 0:500", "load 1 100 0:1000", "load 2 100 0:100"])
  studio.do(["group 0 1 2"])
  studio.do(commands)
  studio
}
