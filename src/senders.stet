// UDP may lose, repeat or reorder datagrams, and a trim or an undo mustn't happen twice. So each
// sender numbers its requests, and the server remembers the latest one and its reply.
import ./protocol { Request }

const max_senders = 1024

data Exchange { id: Int, text: List<u8>, reply: Text, turn: Int }

pub type Senders<S: Key> { latest: Map<S, Exchange> = Map(), turn: Int = 0 }

pub fn Senders.new<S: Key>() -> Senders<S> { Senders {} }

// Calls `carry_out` for the reply, unless the sender has already used this id or a later one.
pub fn Senders.answer<S: Key + Copy + Owned>(
  edit self,
  sender: S,
  request: Request,
  carry_out: fn() -> Text,
) -> Text {
  if @latest.get(sender) is some(last) and request.id <= last.id {
    is_repeat = request.id == last.id and request.text == last.text
    return if is_repeat { last.reply } else { "error {request.id} stale {last.id}\n" }
  }

  if @latest.size >= max_senders and not @latest.has(sender) { @forget_quietest() }
  reply = carry_out()
  @turn += 1
  @latest[sender] = Exchange { id: request.id, text: request.text, reply, turn: @turn }
  reply
}

fn Senders.forget_quietest<S: Key + Copy + Owned>(edit self) {
  turns = @latest.map((sender, last) => (sender, last.turn))
  if turns.min_by(((_, turn)) => turn) is some((sender, _)) { @latest.swap_remove(sender) }
}
