// These tests run the real main on a simulated network and clock.
import tasks
import server/scenarios { checkpoint, send_sigterm, udp_connect_to, write_bytes }

with scenarios

fn with_server(scenario: fn()) {
  scenarios.run(main, settings: ["--port", "8090"], () => {
    udp_connect_to("studio", 8090)
    scenario()
  })
}

// Sends a datagram, and returns the next one that arrives, which is empty if none does.
fn send(client: Str, text: Str) -> Text { write_bytes(client, text, 100ms).bytes().utf8_lossy() }

test "each request gets a reply that has its id" {
  with_server(() => {
    expect send("studio", "1 song 2 100") == "ok 1\n"
    expect send("studio", "2 load 0 100 0:700\n") == "ok 2\n"
    expect send("studio", "3 curve 0 0 100") == "ok 3 100 0:700\n"
    expect send("studio", "4") == "error 4 unknown_command\n"
  })
}

test "a datagram that isn't a request gets no reply" {
  with_server(() => {
    for text in ["ok 1\n", "error 1 no_song\n", "song 2 100", "-1 song 2 100", "\0"] {
      expect send("studio", text) == ""
    }

    expect send("studio", "1 curve 0 0 1") == "error 1 no_song\n"
  })
}

test "a repeated request gets the same reply, and a late one is refused" {
  with_server(() => {
    udp_connect_to("assistant", 8090)
    expect send("studio", "1 song 2 100") == "ok 1\n"
    expect send("assistant", "1 load 0 100 0:700") == "ok 1\n"
    expect send("studio", "1 song 2 100") == "ok 1\n"
    expect send("studio", "1 song 3 100") == "error 1 stale 1\n"
    expect send("studio", "5 curve 0 0 100") == "ok 5 100 0:700\n"
    expect send("studio", "4 load 0 100 0:1") == "error 4 stale 5\n"
    expect send("studio", "6 curve 0 0 100") == "ok 6 100 0:700\n"
  })
}

test "a client that takes over a port is heard, if its ids start from the clock" {
  with_server(() => {
    for started_at in [1_800_000_000_000_000, 1_800_000_001_000_000] {
      for index, command in ["song 1 100", "trim 0 0 9 1"] {
        id = started_at + index
        expect send("studio", "{id} {command}") == "ok {id}\n"
      }
    }
  })
}

test "a repeated undo takes back only one pass" {
  with_server(() => {
    pass = ["trim 0 0 9 1 1:5", "play 50", "locate 0"]
    commands: List<Str> = ["song 1 100"]
    for id, command in commands + pass + pass {
      expect send("studio", "{id} {command}").starts_with("ok")
    }

    for _ in 0..2 { expect send("studio", "7 undo") == "ok 7 0:1:10\n" }
    expect send("studio", "8 curve 0 0 100") == "ok 8 100 0:0 1:5 10:0\n"
  })
}

type Client = Int where 0 <= it < 3
type Arrival = next(Client) | again(Client, u8) | junk(Client)
type Arrivals = List<Arrival> where it.size <= 24

test "whatever the network repeats or slips in between, each undo takes back one pass" (
  arrivals: Arrivals,
) {
  with_server(() => {
    var commands: List<Str> = ["song 1 2"]
    for _ in 0..24 { commands.extend(["trim 0 0 1 1 1:1", "play 2", "locate 0"]) }
    for id, command in commands { expect send("studio", "{id} {command}").starts_with("ok") }
    for client in 0..3 { udp_connect_to("client-{client}", 8090) }

    var latest = [0; 3]
    for arrival in arrivals {
      match arrival {
        :next(client) => {
          latest[client] += 1
          expect send("client-{client}", "{latest[client]} undo") == "ok {latest[client]} 0:1:2\n"
        }
        :again(client, age) => if latest[client] > 0 {
          id = latest[client] - age % latest[client]
          expect send("client-{client}", "{id} undo")
            == if id == latest[client] {
              "ok {id} 0:1:2\n"
            } else {
              "error {id} stale {latest[client]}\n"
            }
        }
        :junk(client) => expect send("client-{client}", "undo") == ""
      }
    }

    expect send("studio", "100 curve 0 1 2") == "ok 100 2 1:{24 - latest.sum()}\n"
  })
}

test "when several clients reach for one slider at once, only one finger gets it" {
  with_server(() => {
    expect send("studio", "1 song 1 100") == "ok 1\n"
    for client in 0..3 { udp_connect_to("client-{client}", 8090) }
    replies = simulate(only: [], () => tasks.map_index(3, client => {
      send("client-{client}", "1 trim 0 10 20 1 11:{client + 1}")
    }))

    expect replies.sorted() == ["error 1 already_touched\n", "error 1 already_touched\n", "ok 1\n"]

    winner = replies.find("ok 1\n") else panic("one was accepted")
    expect send("studio", "2 play 100") == "ok 2\n"
    expect send("studio", "3 curve 0 0 100") == "ok 3 100 0:0 11:{winner + 1} 21:0\n"
  })
}

test "when several clients press one switch at once, only one press is recorded" {
  with_server(() => {
    expect send("studio", "1 song 1 100") == "ok 1\n"
    for client in 0..3 { udp_connect_to("client-{client}", 8090) }
    replies = simulate(only: [], () => tasks.map_index(3, client => {
      send("client-{client}", "1 cut 0 {10 + client} 20")
    }))

    expect replies.sorted() == ["error 1 already_touched\n", "error 1 already_touched\n", "ok 1\n"]

    winner = replies.find("ok 1\n") else panic("one was accepted")
    expect send("studio", "2 play 100") == "ok 2\n"
    expect send("studio", "3 cuts 0 0 100") == "ok 3 100 {10 + winner}:20\n"
  })
}

test "a snap from one client never takes a slider from the finger that another's play lands" {
  with_server(() => {
    for id, command in ["song 2 100", "load 0 100 0:500", "load 1 100 0:500", "trim 0 0 20 1"] {
      expect send("studio", "{id} {command}") == "ok {id}\n"
    }

    for client in 0..2 { udp_connect_to("client-{client}", 8090) }
    replies = simulate(only: [], () => tasks.map_index(2, client => {
      send("client-{client}", if client == 0 { "1 snap" } else { "1 play 5" })
    }))

    expect replies == ["ok 1\n", "ok 1\n"]

    // Either the snap came first, or the finger did.
    expect send("studio", "4 sliders") is "ok 4 5 500:touched 500:still\n"
      | "ok 4 5 0:touched 500:driven\n"
  })
}

test "the server stops cleanly when it's told to" {
  with_server(() => {
    since = checkpoint()
    send_sigterm()
    expect since.exit_codes() == [0]
  })
}
