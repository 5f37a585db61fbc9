// What WHO says of each extension, and to whom.
import tasks
import server/scenarios
import /src/main { ask, connect, not_free, play, receive, send, start_consultation, with_office }

with scenarios

test "in a quiet office, everyone is free" {
  with_office(["ann", "bob", "cy", "desk"], () => {
    expect send("cy", "WHO")
      == ["HERE ann free", "HERE bob free", "HERE cy free", "HERE desk free", "OK"]
    _ = send("bob", "QUIT")
    expect send("cy", "WHO") == ["HERE ann free", "HERE cy free", "HERE desk free", "OK"]
    expect send("cy", "WHO ann") == ["ERR bad_arguments"]
  })
}

test "someone who is on a call is busy, even while a second one rings them" {
  with_office(["ann", "bob", "cy", "desk"], () => {
    _ = send("ann", "DIAL bob")
    expect not_free("cy") == "ann busy, bob ringing"
    _ = send("bob", "ANSWER")
    expect not_free("cy") == "ann busy, bob busy"
    expect send("desk", "DIAL bob") == ["CALLING 2 bob", "OK"]
    expect not_free("cy") == "ann busy, bob busy, desk busy"
    _ = send("ann", "HANGUP")
    expect not_free("cy") == "bob ringing, desk busy"
  })
}

test "holding, transferring or keeping a call leaves you free" {
  with_office(["ann", "bob", "cy", "desk"], () => {
    connect("ann", "desk")
    for (name, commands, lamps) in [
      ("desk", "HOLD", "ann busy"),
      ("desk", "TRANSFER bob", "ann busy, bob ringing"),
      ("bob", "REJECT", "ann busy, desk ringing"),
      ("desk", "ANSWER\nPARK", "ann busy"),
      ("bob", "PICKUP 1", "ann busy, bob busy"),
    ] {
      expect send(name, commands).last() == "OK"
      expect not_free("cy") == lamps
    }
  })
}

test "an attendant who is resting is free" {
  with_office(["ann", "bob", "cy", "desk"], "--attendants desk", () => {
    _ = send("ann", "OPERATOR")
    expect not_free("cy") == "ann busy, desk ringing"
    _ = send("desk", "REJECT")
    expect not_free("cy") == "ann busy"
    _ = send("desk", "READY")
    expect not_free("cy") == "ann busy, desk ringing"
  })
}

test "asking WHO changes no call, and nobody else is told" {
  with_office(["ann", "bob", "cy", "desk"], () => {
    start_consultation()
    _ = send("desk", "DIAL cy")
    _ = receive("cy")
    names = ["ann", "bob", "cy", "desk"]
    before = names.map(name => ask(name, "STATUS\nHISTORY 1\nHISTORY 2"))
    expect send(each("ann", "bob", "cy", "desk"), "WHO").size == 5
    expect names.map(name => ask(name, "STATUS\nHISTORY 1\nHISTORY 2")) == before
  })
}

test "a WHO that crosses a hang-up shows the office at one moment" {
  with_office(["ann", "bob", "cy"], () => {
    connect("ann", "bob")
    (lamps, _) =
      simulate(only: [], () => tasks.all(() => send("cy", "WHO"), () => send("ann", "HANGUP")))
    word = if lamps.has("HERE ann busy") { "busy" } else { "free" }
    expect lamps == ["HERE ann {word}", "HERE bob {word}", "HERE cy free", "OK"]
  })
}

const all_hidden = "ann hidden, bob hidden, cy hidden, desk hidden"

test "a held caller can't watch in WHO whom her holder dials" {
  with_office(["ann", "bob", "cy", "desk"], () => {
    play("ann DIAL desk, desk ANSWER, desk HOLD, desk DIAL bob")
    _ = receive("ann")
    expect send("ann", "WHO")
      == ["HERE ann hidden", "HERE bob hidden", "HERE cy hidden", "HERE desk hidden", "OK"]
    expect not_free("cy") == "ann busy, bob ringing, desk busy"
    play("desk HANGUP 2, desk RESUME 1")
    expect not_free("ann") == "ann busy, desk busy"
    play("desk PARK")
    expect not_free("ann") == "ann busy"
  })
}

test "WHO is hidden from the caller on both sides of a swap, until a merge" {
  with_office(["ann", "bob", "cy", "desk"], () => {
    start_consultation()
    expect not_free("ann") == all_hidden
    play("bob SWAP")
    expect not_free("ann") == all_hidden
    expect not_free("cy") == "ann busy, bob busy, cy busy"
    play("bob MERGE")
    expect not_free(each("ann", "cy")) == "ann busy, bob busy, cy busy"
  })
}

test "when the caller leaves after a swap, WHO is hidden from the colleague, who is still on hold" {
  with_office(["ann", "bob", "cy", "desk"], () => {
    start_consultation()
    play("bob SWAP")
    expect not_free("cy") == "ann busy, bob busy, cy busy"
    play("ann HANGUP")
    expect receive("bob") == ["HOLDING 1 cy"]
    expect receive("cy") == []
    expect not_free("cy") == all_hidden
    expect not_free("ann") == "cy busy"
  })
}

test "WHO shows a consultation to everyone but its caller" {
  with_office(["ann", "bob", "cy", "dee", "desk"], () => {
    connect("ann", "bob")
    hidden = "ann hidden, bob hidden, cy hidden, dee hidden, desk hidden"
    for (name, command, is_hidden, for_others) in [
      ("bob", "CONSULT cy", true, "ann busy, bob busy, cy ringing"),
      ("cy", "ANSWER", true, "ann busy, bob busy, cy busy"),
      ("bob", "SWAP", true, "ann busy, bob busy, cy busy"),
      ("bob", "SWAP", true, "ann busy, bob busy, cy busy"),
      ("dee", "DIAL cy", true, "ann busy, bob busy, cy busy, dee busy"),
      ("dee", "HANGUP", true, "ann busy, bob busy, cy busy"),
      ("bob", "MERGE", false, "ann busy, bob busy, cy busy"),
    ] {
      expect send(name, command).last() == "OK"
      expect not_free("ann") == if is_hidden { hidden } else { for_others }
      for other in ["bob", "cy", "desk"] { expect not_free(other) == for_others }
    }
  })
}

test "while a call is in the queue, WHO is hidden from a held caller, but not from the queued one" {
  with_office(["ann", "bob", "cy", "desk"], "--attendants desk", () => {
    connect("ann", "desk")
    (command, for_others) = each(
      ("HOLD", "ann busy, bob busy, desk ringing"),
      ("CONSULT cy", "ann busy, bob busy, cy ringing, desk busy"),
    )
    _ = send("desk", command)
    _ = send("bob", "OPERATOR")
    expect not_free("ann") == all_hidden
    expect not_free("bob") == for_others
  })
}
