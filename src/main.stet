// faders --port PORT
//
// A simulated bank of motorized faders, which is driven over UDP. README.md has the protocol.
//
// It listens only on this machine. There's no sign-in, and on an open network a forged sender
// could aim its long replies at someone else.
must not panic

import cli
import io
import net
import serving
import tasks
import ./commands
import ./desk { Desk }
import ./protocol
import ./senders { Senders }

const host: Host = "127.0.0.1"
const max_datagram_size = 65_536

// No command is run unless Senders has found that its request is new. It counts its calls of
// `carry_out_now`, so there must be no way around that either.
claim before commands.reply_to(_, _) inside Senders.answer { not commands.reply_to called }
claim before commands.reply_to(_, _) inside senders.carry_out_now { not commands.reply_to called }

data Options is cli.Cli {
  port: net.Port,  // where to listen, on this machine
}

// Handles one datagram at a time, so no request sees another half done. Returns true if it was
// canceled, and false if the socket failed.
fn serve(socket: net.Socket) -> Bool {
  var song: Desk? = none, senders = Senders<net.Peer>(), datagram = List<u8>()
  loop {
    datagram.clear()
    match Udp.receive(socket, edit datagram, max_datagram_size) {
      :ok(_, sender) => {
        request = protocol.parse_request(datagram) else continue
        reply = senders.answer(sender, request, () => commands.reply_to(edit song, request))

        // A client that misses its reply asks again.
        _ = Udp.reply(socket, sender, reply)
      }
      :refused | :timed_out => {}
      :closed | :canceled | :malformed => return tasks.is_canceled()
    }
  }
}

// The exit code is 2 for a bad option, and 1 for any other failure.
fn main() -> u8 {
  Options { port } = cli.read<Options>("faders")
  _serving = serving.begin()
  socket = net.listen_udp(host, port)
  Console.line("ready")
  was_told_to_stop = tasks.cancel_when(() => serve(socket), () => { _ = Signal.wait_for_term() })
  if was_told_to_stop { 0 } else { io.report(1, "faders: the socket failed") }
}
