// Runs the built server over a real socket, with the largest song and the most fingers, presses
// and cuts that it allows. The test runner sets PROGRAM and PORT.
import exec
import net
import settings

const faders = 128
const length = 360_000
const fingers = 4096

type Client { socket: net.Socket, id: Int = 0 }

// Returns the words of the reply that follow "ok ID".
fn Client.ask(edit self, command: Str) -> Text {
  @id += 1
  if Udp.write(@socket, "{@id} {command}") is not :sent { panic("couldn't send {command}") }

  var bytes = List<u8>()
  :ok(_, _) = Udp.receive(@socket, edit bytes, 65_536) else panic("no reply to {command}")
  reply = bytes.utf8_lossy()
  (reply.strip_prefix("ok {@id}") else panic("{command} got {reply}")).trim()
}

fn Client.do(edit self, command: Str) { _ = @ask(command) }

fn Client.check(edit self, command: Str, expected: Str) {
  reply = @ask(command)
  if reply != expected { panic("{command} got {reply}, and not {expected}") }
}

// The curve moves in every frame, so it takes the most pages there can be.
fn busy_page(from: Int) -> Text {
  "{from + 500} {List.filled_by(500, i => "{from + i}:{(from + i) % 1024}").join(" ")}"
}

fn load_song(edit client: Client) {
  client.do("song {faders} {length}")
  for fader in 1..faders { client.do("load {fader} {length} 0:{fader * 8}") }
  for from in 0..length by 500 { client.do("load 0 {busy_page(from)}") }
  client.do("group {List.filled_by(faders, fader => "{fader}").join(" ")}")
}

fn check_song_is_as_loaded(edit client: Client) {
  for fader in 1..faders {
    client.check("curve {fader} 0 {length}", "{length} 0:{fader * 8}")
  }

  for from in 0..length by 500 { client.check("curve 0 {from} {length}", busy_page(from)) }
}

// One finger after another rides every fader, each with the longest blend.
fn ride_whole_song(edit client: Client, offset: Int) {
  gap = length / fingers
  for finger in 0..fingers {
    from = finger * gap
    client.do("ride 0 {from} {from + gap} 1000 {from + 10}:{offset}")
  }

  client.do("play {length}")
  if client.ask("locate 0").words().count() != faders { panic("a fader wasn't revised") }
}

// Fader 0 is cut in every other frame, so its cuts take the most pages there can be.
fn busy_cuts(from: Int) -> Text {
  "{from + 1000} {List.filled_by(500, i => "{from + 2 * i}:{from + 2 * i + 1}").join(" ")}"
}

fn check_cuts_are_as_loaded(edit client: Client) {
  for fader in 1..faders { client.check("cuts {fader} 0 {length}", "{length}") }
  for from in 0..length by 1000 { client.check("cuts 0 {from} {length}", busy_cuts(from)) }
}

// One press after another cuts every fader, from the start of the song to its end.
fn cut_whole_song(edit client: Client) {
  for press in 0..fingers {
    client.do("cutgroup 0 {length * press / fingers} {length * (press + 1) / fingers}")
  }

  client.do("play {length}")
  client.do("locate 0")
  for fader in 0..faders {
    client.check("cuts {fader} 0 {length}", "{length} 0:{length}")
    client.check("heard {fader} 0 {length}", "{length} 0:0")
  }
}

// A snap has to look through the most fingers that a pass can have, as none of them has landed.
fn snap_every_slider(edit client: Client) {
  client.do("locate 1000")
  for finger in 0..fingers { client.do("ride 0 {1000 + finger} {1001 + finger} 1000") }
  client.do("snap")

  members = List.filled_by(faders - 1, member => "{(member + 1) * 8}:still")
  client.check("sliders", "1000 1000:still {members.join(" ")}")
  client.do("stop")
  client.do("locate 0")
}

// The largest song can undo four passes, even if each changes every fader's moves and cuts.
fn undo_four_passes(edit client: Client) {
  for pass in 0..4 {
    client.do("ride 0 0 1 1 1:1")
    client.do("cutgroup 0 {2 * pass + 1} {2 * pass + 2}")
    client.do("play 10")
    client.do("locate 0")
  }

  for _ in 0..4 { client.do("undo") }
}

// It moves in every frame, and its levels take the most digits there can be.
fn busy_travel(from: Int) -> Text {
  "{from + 500} {List.filled_by(500, i => "{from + i}:{i - 32_768}").join(" ")}"
}

fn load_and_save_travel(edit client: Client) {
  last = faders - 1
  for from in 0..length by 500 { client.do("loadtravel {last} {busy_travel(from)}") }
  for from in 0..length by 500 {
    client.check("travel {last} {from} {length}", busy_travel(from))
  }
}

// The group is made when the most fingers are scripted, and the first of them is down.
fn group_during_trims(edit client: Client) {
  client.do("song {faders} {length}")
  client.do("trim 1 0 {length} 1000 1:-100")
  for finger in 2..fingers {
    client.do("trim {2 + finger % (faders - 2)} {50 * finger} {50 * finger + 100} 1000")
  }

  client.do("play 10")
  client.do("group {List.filled_by(faders, fader => "{fader}").join(" ")}")
  client.do("ride 0 10 {length} 1 11:+300")
  client.do("play 300000")
  client.do("stop")
  for fader in 0..faders {
    client.check("travel {fader} 0 {length}", "{length} 0:0 11:300 300001:0")
  }
}

fn main() {
  program = Env.get("PROGRAM") else panic("PROGRAM isn't set")
  port = settings.port("PORT") else panic("PORT isn't set")
  command = exec.any_program(program, ["--port", "{port}"])
  :started(server) = exec.start(command, exec.Start { output: :pipe, error: :inherit })
    else panic("the server didn't start")
  if Exec.stream(server, :output)?.next() is none { panic("the server didn't start") }

  :ok(socket) = Udp.connect("127.0.0.1", port) else panic("couldn't connect")
  var client = Client { socket }
  load_song(edit client)
  snap_every_slider(edit client)

  ride_whole_song(edit client, 300)
  ride_whole_song(edit client, -300)
  check_song_is_as_loaded(edit client)

  client.do("undo")
  client.check("curve 1 180000 180001", "180001 180000:1023")
  client.do("undo")
  check_song_is_as_loaded(edit client)

  for from in 0..length by 1000 { client.do("loadcuts 0 {from} {busy_cuts(from)}") }
  cut_whole_song(edit client)
  check_song_is_as_loaded(edit client)
  client.do("undo")
  undo_four_passes(edit client)
  check_song_is_as_loaded(edit client)
  check_cuts_are_as_loaded(edit client)

  load_and_save_travel(edit client)
  group_during_trims(edit client)

  if exec.stop(server, :term, 10s) is not :exited(0) { panic("the server didn't stop cleanly") }
}
