// What a stop does to the calls in progress.
import server/scenarios { send_sigterm, set_disk_fault }
import /src/main { ask, play, receive, restart, send, with_office }

with scenarios

// Every name comes first once, and every two come in both orders.
const sign_in_orders: List<List<Text>> = [
  ["bob", "ann", "cy", "desk"],
  ["ann", "bob", "desk", "cy"],
  ["desk", "cy", "ann", "bob"],
  ["cy", "desk", "bob", "ann"],
]

test "a stop during a hold doesn't ring the fallback, or let her read the call" {
  with_office(each(sign_in_orders), () => {
    play("ann DIAL bob, bob ANSWER, bob HOLD")
    _ = receive("ann")
    send_sigterm()
    for name in ["ann", "bob"] { expect receive(name) == ["ENDED 1 gone", "BYE shutdown"] }
    expect receive("desk") == ["BYE shutdown"]

    restart(["ann", "desk"])
    expect ask("desk", "CALLS\nHISTORY 1") == ["OK", "ERR no_call"]
    expect ask("ann", "HISTORY 1") == [
      "EVENT dialing ann to=bob",
      "EVENT connected ann bob",
      "EVENT held ann by=bob",
      "EVENT ended gone",
      "OK",
    ]
  })
}

test "a stop doesn't pass a queued call to another attendant" {
  with_office(each(sign_in_orders), "--attendants desk,cy", () => {
    play("bob DIAL cy, cy ANSWER, ann OPERATOR")
    send_sigterm()
    expect receive("cy") == ["ENDED 1 gone", "BYE shutdown"]

    restart(["ann", "cy"])
    expect ask("cy", "HISTORY 2") == ["ERR no_call"]
    expect ask("ann", "HISTORY 2") == [
      "EVENT queued ann keeper=desk",
      "EVENT offering ann to=desk keeper=desk",
      "EVENT ended gone",
      "OK",
    ]
  })
}

// These leave call 1 at each of its stages.
const ways_to_stand: List<Text> = [
  "ann DIAL bob",
  "ann DIAL bob, bob ANSWER",
  "ann DIAL bob, bob ANSWER, bob HOLD",
  "ann DIAL bob, bob ANSWER, bob HOLD, bob HANGUP",
  "ann DIAL bob, bob ANSWER, bob CONSULT cy",
  "ann DIAL bob, bob ANSWER, bob CONSULT cy, cy ANSWER",
  "ann DIAL bob, bob ANSWER, bob CONSULT cy, cy ANSWER, bob SWAP",
  "ann DIAL bob, bob ANSWER, bob CONSULT cy, cy ANSWER, bob MERGE",
  "ann DIAL bob, bob ANSWER, bob TRANSFER cy",
  "ann DIAL bob, bob ANSWER, bob PARK",
  "ann OPERATOR",
  "ann OPERATOR, desk REJECT, cy REJECT",
]

test "wherever a call stands, a stop adds only its end to what anyone is told or can read" {
  set_time_limit(120s)
  with_office(each(sign_in_orders), "--attendants desk,cy", () => {
    play(each(ways_to_stand))
    names = ["ann", "bob", "cy", "desk"]
    for name in names { _ = receive(name) }

    has_part = names.map(name => send(name, "STATUS") != ["OK"])
    known = names.map(name => ask(name, "CALLS\nHISTORY 1"))
    send_sigterm()
    for at, name in names {
      expect receive(name).join(",")
        == if has_part[at] { "ENDED 1 gone,BYE shutdown" } else { "BYE shutdown" }
    }

    restart(names)
    for at, name in names {
      var expected = copy known[at]
      if expected.last() == "OK" { expected.insert(expected.size - 1, "EVENT ended gone") }
      expect ask(name, "CALLS\nHISTORY 1") == expected
    }
  })
}

test "a command that's still on its way at a stop gives nobody a part in a call" {
  set_time_limit(120s)
  with_office(each(sign_in_orders), "--attendants desk", () => {
    play("ann DIAL bob, bob ANSWER")
    set_disk_fault(:slow(1s))
    play("bob HOLD")
    (command, reply) = each(
      ("DIAL cy", "ERR away"),
      ("OPERATOR", "ERR away"),
      ("TRANSFER cy", "ERR no_call"),
      ("QUIT", "BYE quit"),
    )

    // Each phone is waiting for the disk when the stop comes, so it's still signed in.
    expect send("bob", "CALLS\n{command}") == []
    expect send("cy", "CALLS") == [] and send("desk", "CALLS") == []
    send_sigterm()
    expect receive("bob").has(reply)
    for name in ["cy", "desk"] { expect receive(name) == ["OK", "BYE shutdown"] }

    set_disk_fault(:ok)
    restart(["cy", "desk"])
    for name in ["cy", "desk"] { expect ask(name, "CALLS") == ["OK"] }
  })
}
