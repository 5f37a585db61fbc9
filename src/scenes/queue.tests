// The queue for the attendants: who keeps a call, whom it rings, and when it gives up.
import tasks
import server/scenarios { checkpoint, close, wait }
import /src/main {
  ask, connect, play, receive, receive_after, send, token, wait_until, with_office,
}

with scenarios

test "OPERATOR is refused as DIAL is" {
  with_office(["ann", "bob", "cy", "desk"], "--attendants desk,eve", () => {
    expect send("desk", "OPERATOR") == ["ERR away"]
    expect send("ann", "OPERATOR now") == ["ERR bad_arguments"]
    expect send("ann", "DIAL bob\nOPERATOR") == ["CALLING 1 bob", "OK", "ERR line_in_use"]
  })
}

test "without attendants, there's no queue" {
  with_office(["ann", "desk", "eve"], () => {
    expect send("ann", "OPERATOR") == ["ERR away"]
    expect send("ann", "QUEUE\nREADY") == ["OK", "OK"]
  })
}

test "a caller waits 10 minutes for a busy desk, whoever keeps the call" {
  with_office(["ann", "bob", "cy", "desk", "eve"], "--attendants desk,eve", () => {
    connect("desk", "eve")
    expect send("ann", "OPERATOR") == ["QUEUED 2 desk", "OK"]
    expect send("desk", "QUEUE") == ["QUEUING 2 ann", "PLACE 1 2 ann", "OK"]
    _ = send("eve", "CONSULT cy")
    _ = send("cy", "ANSWER")
    wait(5m)
    close("desk")
    wait(298s)
    expect receive("ann") == ["QUEUED 2 eve"]
    wait(2s)
    expect send("ann", "QUEUE") == ["ENDED 2 no_answer", "OK"]
  })
}

test "the calls from one sign-out join at the back, in the order of that person's STATUS" {
  with_office(["ann", "bob", "cy", "desk", "eve", "dee"], "--attendants desk,eve", () => {
    connect("dee", "eve")
    connect("ann", "bob")
    connect("cy", "desk")
    _ = send("bob", "PARK")
    _ = send("desk", "PARK\nPICKUP 2\nHOLD")
    _ = send("bob", "OPERATOR")
    expect send("desk", "STATUS")[2..]
      == ["KEEPING 3 cy", "HOLDING 2 ann", "RING 4 bob for=queue", "OK"]
    close("desk")
    expect receive("eve") == ["QUEUING 3 cy", "QUEUING 2 ann", "QUEUING 4 bob"]
    expect send("eve", "QUEUE") == ["PLACE 1 4 bob", "PLACE 2 3 cy", "PLACE 3 2 ann", "OK"]
  })
}

test "attendants take turns, and the history says whom the queue rang" {
  with_office(["ann", "bob", "cy", "desk", "eve"], "--attendants desk,eve", () => {
    expect send("ann", "OPERATOR") == ["QUEUED 1 desk", "WAITING 1 desk", "OK"]
    expect receive("desk") == ["QUEUING 1 ann", "RING 1 ann for=queue"]
    expect send("desk", "ANSWER\nHANGUP") == ["CONNECTED 1 ann", "OK", "ENDED 1 hung_up", "OK"]
    expect send("bob", "OPERATOR") == ["QUEUED 2 desk", "WAITING 2 eve", "OK"]
    expect send("eve", "ANSWER") == ["RING 2 bob for=queue", "CONNECTED 2 bob", "OK"]
    expect receive("desk") == ["QUEUING 2 bob", "ENDED 2 answered"]
    expect receive("bob") == ["CONNECTED 2 eve"]
    for reader in ["bob", "desk", "eve"] {
      expect ask(reader, "HISTORY 2") == [
        "EVENT queued bob keeper=desk",
        "EVENT offering bob to=eve keeper=desk",
        "EVENT connected bob eve",
        "OK",
      ]
    }

    expect ask("cy", "HISTORY 2") == ["ERR no_call"]
    expect ask("eve", "HISTORY 1") == ["ERR no_call"]
  })
}

test "a call that returns to a busy desk joins the queue" {
  with_office(["ann", "bob", "cy", "desk", "eve"], "--attendants desk,eve", () => {
    connect("ann", "desk")
    _ = send("desk", "TRANSFER bob")
    connect("cy", "desk")
    expect receive_after(30s, "desk")
      == ["UNANSWERED 1 bob no_answer", "RING 1 ann returned=transfer"]
    expect receive("ann") == ["WAITING 1 bob", "WAITING 1 desk"]
    _ = receive("bob")
    expect receive_after(30s, "ann") == ["QUEUED 1 desk", "WAITING 1 eve"]
    expect receive("desk") == ["QUEUING 1 ann"]
    expect receive("eve") == ["RING 1 ann for=queue"]
    expect receive("bob") == [] and receive("cy") == []
  })
}

test "a rejected caller keeps their place, while the attendant rests" {
  with_office(["ann", "bob", "cy", "desk"], "--attendants desk,eve", () => {
    _ = send("ann", "OPERATOR")
    expect send("bob", "OPERATOR") == ["QUEUED 2 desk", "OK"]
    expect receive("desk") == ["QUEUING 1 ann", "RING 1 ann for=queue", "QUEUING 2 bob"]
    expect send("desk", "REJECT") == ["QUEUING 1 ann", "OK"]
    expect receive("ann") == ["QUEUED 1 desk"]
    expect send("cy", "QUEUE") == ["PLACE 1 1 ann", "PLACE 2 2 bob", "OK"]
    expect send("cy", "LOT\nPICKUP 1\nREADY") == ["OK", "ERR no_call", "OK"]
    expect send("desk", "HANGUP 1") == ["ERR not_now"]
    expect receive_after(30s, "desk") == ["RING 1 ann for=queue"]
    expect send("desk", "REJECT") == ["QUEUING 1 ann", "OK"]
    expect send("desk", "READY") == ["RING 1 ann for=queue", "OK"]
    _ = send("ann", "HANGUP")
    expect receive("desk") == ["ENDED 1 hung_up", "RING 2 bob for=queue"]
  })
}

test "missing any ring starts a rest, which stops only the queue's rings" {
  with_office(["ann", "bob", "cy", "desk"], "--attendants desk,eve", () => {
    _ = send("cy", "DIAL desk")
    if each(true, false) { _ = send("desk", "REJECT") } else { wait(30s) }
    expect send("ann", "OPERATOR") == ["QUEUED 2 desk", "OK"]
    _ = receive("desk")
    _ = send("bob", "DIAL desk\nHANGUP")
    expect receive("desk") == ["RING 3 bob", "ENDED 3 hung_up"]
    expect receive_after(30s, "desk") == ["RING 2 ann for=queue"]
  })
}

test "the keeper changes when they go, and not when they come back" {
  with_office(["ann", "bob", "cy", "desk", "eve"], "--attendants desk,eve", () => {
    connect("bob", "desk")
    connect("cy", "eve")
    expect send("ann", "OPERATOR") == ["QUEUED 3 desk", "OK"]
    _ = send("desk", "QUIT")
    expect receive("ann") == ["QUEUED 3 eve"]
    expect receive("eve") == ["QUEUING 3 ann"]
    expect send("laptop", "HELLO {token("desk")}") == ["OK desk", "RING 3 ann for=queue"]
    expect send("laptop", "REJECT") == ["ENDED 3 rejected", "OK"]
    expect receive("ann") == ["WAITING 3 desk", "QUEUED 3 eve"]
    expect receive("eve") == []
  })
}

test "the queue time ends a call, once a ring that's under way is over" {
  with_office(["ann", "bob", "cy", "desk"], "--attendants desk,eve --queue-time 70s", () => {
    for name in ["ann", "bob"] { _ = send(name, "OPERATOR") }

    _ = receive("desk")
    expect receive_after(30s, "desk") == ["QUEUING 1 ann"]
    expect receive_after(30s, "desk") == ["RING 1 ann for=queue"]
    expect receive_after(10s, "desk") == ["ENDED 2 no_answer"]
    expect receive("bob") == ["ENDED 2 no_answer"]
    expect receive("ann") == ["QUEUED 1 desk", "WAITING 1 desk"]
    wait(9s)
    match each("ANSWER", "REJECT", "nothing") {
      "ANSWER" => {
        expect send("desk", "ANSWER") == ["CONNECTED 1 ann", "OK"]
        wait(1m)
        expect receive("ann") == ["CONNECTED 1 desk"]
        return
      }
      "REJECT" => expect send("desk", "REJECT") == ["ENDED 1 no_answer", "OK"]
      else => expect receive_after(10s, "desk") == ["ENDED 1 no_answer"]
    }

    expect receive("ann") == ["ENDED 1 no_answer"]
  })
}

test "a call that joins the queue again has a new place and a new queue time" {
  options = "--attendants desk --queue-time 70s --ring-time 5m"
  with_office(["ann", "bob", "cy", "desk"], options, () => {
    began = checkpoint().at
    play("ann OPERATOR, desk ANSWER, desk HOLD")
    wait_until(began + 30_000)
    play("desk HANGUP, bob OPERATOR")
    wait_until(began + 40_000)
    play("desk REJECT")
    expect send("cy", "QUEUE") == ["PLACE 1 2 bob", "PLACE 2 1 ann", "OK"]
    _ = receive("ann")
    for (name, at, notice) in [
      ("bob", 100_000, "ENDED 2 no_answer"),
      ("ann", 110_000, "ENDED 1 no_answer"),
    ] {
      wait_until(began + at - 500)
      expect receive(name) == []
      wait_until(began + at + 500)
      expect receive(name) == [notice]
    }
  })
}

test "when three call the operator at once, the first two ring an attendant each" {
  with_office(["ann", "bob", "cy", "desk", "eve"], "--attendants desk,eve", () => {
    replies =
      simulate(only: [], () => tasks.map(["ann", "bob", "cy"], name => send(name, "OPERATOR")))
    expect replies.map(lines => lines.join(",")).sorted()
      == ["QUEUED 1 desk,WAITING 1 desk,OK", "QUEUED 2 desk,WAITING 2 eve,OK", "QUEUED 3 desk,OK"]
  })
}

test "an answer that crosses the keeper's sign-out connects the caller" {
  with_office(["ann", "bob", "cy", "desk", "eve"], "--attendants desk,eve", () => {
    connect("bob", "desk")
    _ = send("ann", "OPERATOR")
    _ = simulate(only: [], () => tasks.all(() => send("desk", "QUIT"), () => send("eve", "ANSWER")))
    expect receive("ann") == ["CONNECTED 2 eve"]
  })
}

test "a lone attendant who reconnects keeps her callers, until she quits" {
  with_office(["ann", "bob", "cy", "eve"], "--attendants desk,eve", () => {
    for (caller, command) in [("ann", "HOLD"), ("bob", "PARK")] {
      connect(caller, "eve")
      _ = send("eve", command)
      _ = receive(caller)
    }

    greeting: List<Text> = ["OK eve", "QUEUING 1 ann", "QUEUING 2 bob", "RING 1 ann for=queue"]
    expect send("laptop", "HELLO {token("eve")}") == greeting
    expect receive("eve") == ["BYE replaced"]
    expect receive("ann") == ["QUEUED 1 eve", "WAITING 1 eve"]
    expect receive("bob") == ["QUEUED 2 eve"]

    // Callers who are already queued keep their places.
    expect send("tablet", "HELLO {token("eve")}") == greeting
    expect receive("ann") == ["QUEUED 1 eve", "WAITING 1 eve"]
    expect receive("bob") == []

    expect send("tablet", "QUIT") == ["BYE quit"]
    expect receive("ann") == ["ENDED 1 gone"]
    expect receive("bob") == ["ENDED 2 gone"]
    expect ask("bob", "HISTORY 2")[3..] == ["EVENT queued bob keeper=eve", "EVENT ended gone", "OK"]
  })
}

test "a second sign-in ends an attendant's rest, and puts her first in turn" {
  with_office(["ann", "bob", "cy", "desk", "eve"], "--attendants desk,eve", () => {
    _ = send("ann", "OPERATOR\nHANGUP\nDIAL desk")
    _ = send("desk", "REJECT")
    expect send("laptop", "HELLO {token("desk")}") == ["OK desk"]
    expect send("bob", "OPERATOR") == ["QUEUED 3 desk", "WAITING 3 desk", "OK"]
  })
}
