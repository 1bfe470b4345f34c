// UDP may lose, repeat or reorder datagrams, and a trim or an undo mustn't happen twice. So each
// sender numbers its requests, and the server remembers the latest one and its reply.
import ./protocol { Request }

const max_senders = 1024

data Exchange<S> { sender: S, id: Int, text: List<u8>, reply: Text }

pub type Senders<S: Equal> {
  // The sender that has been quiet longest comes first, and is the first to be forgotten.
  latest: List<Exchange<S>> = [],

  // The sender and id of each request that has been carried out, until that sender is forgotten.
  done: ProofOnly<List<(S, Int)>> = proof_only([]),
}
  claim @latest.size <= max_senders
  claim every later in 0..@latest.size {
    every earlier in 0..later { @latest[earlier].sender != @latest[later].sender }
  }
  claim every request in @done {
    any last in @latest { last.sender == request.0 and last.id >= request.1 }
  }

pub fn Senders.new<S: Equal>() -> Senders<S> { Senders {} }

// Calls `carry_out` for the reply, unless the sender has already used this id or a later one.
pub fn Senders.answer<S: Equal + Copy + Owned>(
  edit self,
  sender: S,
  request: Request,
  carry_out: fn() -> Text,
) -> Text {
  spec is_new = every last in old @latest { last.sender != sender or last.id < request.id }

  // A new request is carried out once, and no other ever is.
  claim carry_out_now.calls.size == if is_new { 1 } else { 0 }
  claim if (old @done).has((sender, request.id)) { carry_out_now never called }
  claim if is_new { @done.has((sender, request.id)) }
  claim every other in old @done {
    @done.has(other) or not @latest.any(last => last.sender == other.0)
  }

  // A repeat gets the reply that the request got.
  claim if is_new {
    @latest.last() is some(last)
      and last.id == request.id
      and last.text == request.text
      and last.reply == result
  }

  claim every last in old @latest {
    if last.sender == sender and request.id <= last.id {
      @latest.last() == last
        and if last.id == request.id and last.text == request.text { result == last.reply }
    }
  }

  // This sender is now the most recent, and the 1,023 before it are remembered as they were.
  claim @latest.last() is some(last) and last.sender == sender
  claim @latest[..@latest.size - 1]
    == match (old @latest).find_where(last => last.sender == sender) {
      some(place) => (old @latest).without(place)
      none => (old @latest).last_items(1023)
    }

  if @latest.find_last_where(last => last.sender == sender) is some(index) {
    last = @latest.remove(index)
    if request.id <= last.id {
      is_repeat = request.id == last.id and request.text == last.text
      reply = if is_repeat { last.reply } else { "error {request.id} stale {last.id}\n" }

      // It's still there, and may well ask again.
      @latest.push(last)
      return reply
    }
  }

  if @latest.size >= max_senders {
    forgotten = @latest.remove(0)
    @done = proof_only(@done.filter(other => other.0 != forgotten.sender))
  }

  reply = carry_out_now(carry_out)
  @latest.push(Exchange { sender, id: request.id, text: request.text, reply })
  @done = proof_only(@done + [(sender, request.id)])
  reply
}

// A claim can count the calls of a function, but not of a parameter.
fn carry_out_now(carry_out: fn() -> Text) -> Text { carry_out() }
