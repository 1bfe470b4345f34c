// UDP may lose, repeat or reorder datagrams, and a trim or an undo mustn't happen twice. So each
// sender numbers its requests, and the server remembers the latest one and its reply.
import ./protocol { Request }

const max_senders = 1024

data Exchange<S> { sender: S, id: Int, text: List<u8>, reply: Text }

// The sender that has been quiet longest comes first, and is the first to be forgotten.
pub type Senders<S: Equal> { latest: List<Exchange<S>> = [] }

pub fn Senders.new<S: Equal>() -> Senders<S> { Senders {} }

// Calls `carry_out` for the reply, unless the sender has already used this id or a later one.
pub fn Senders.answer<S: Equal + Copy + Owned>(
  edit self,
  sender: S,
  request: Request,
  carry_out: fn() -> Text,
) -> Text {
  if @latest.find_last_where(last => last.sender == sender) is some(index) {
    last = @latest.remove(index)
    if request.id <= last.id {
      is_repeat = request.id == last.id and request.text == last.text
      reply = if is_repeat { last.reply } else { "error {request.id} stale {last.id}\n" }

      // It's still there, and may well ask again.
      @latest.push(last)
      return reply
    }
  }

  if @latest.size >= max_senders { _ = @latest.remove(0) }
  reply = carry_out()
  @latest.push(Exchange { sender, id: request.id, text: request.text, reply })
  reply
}
