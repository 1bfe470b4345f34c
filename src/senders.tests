fn Senders.ask<S: Equal + Copy + Owned>(edit self, sender: S, id: Int, fresh_reply: Str) -> Text {
  @answer(sender, Request { id, text: "undo" }, () => fresh_reply)
}

test "when there are too many senders, the one that has been quiet longest is forgotten" {
  var senders = Senders<Int>()
  for sender in 0..max_senders { _ = senders.ask(sender, 1, "first") }
  _ = senders.ask(0, 2, "first")
  _ = senders.ask(max_senders, 1, "first")

  expect senders.latest.size == max_senders
  expect senders.ask(0, 2, "again") == "first"
  expect senders.ask(2, 1, "again") == "first"
  expect senders.ask(1, 1, "again") == "again"
}

test "a sender that keeps asking for its reply isn't forgotten" {
  var senders = Senders<Int>()
  _ = senders.ask(0, 1, "first")
  for other in 1..=2 * max_senders {
    _ = senders.ask(other, 1, "first")
    expect senders.ask(0, 1, "again") == "first"
  }
}

test "however requests are repeated and reordered, none runs twice or after a later one" (
  arrivals: List<(Bool, u8)>,
) {
  var senders = Senders<Bool>(), done = List<(Bool, u8)>()
  for (sender, id) in arrivals {
    is_new = done.all(((other, other_id)) => other != sender or other_id < id)
    runs_before = done.size
    _ = senders.answer(sender, Request { id, text: "undo" }, () => {
      done.push((sender, id))
      "ok"
    })

    expect done.size == runs_before + if is_new { 1 } else { 0 }
  }
}
