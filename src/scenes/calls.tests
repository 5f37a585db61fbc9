// Calls between two people, holds and consultations.
import tasks
import server/scenarios { close, wait, write_bytes }
import /src/main { connect, exchange, play, receive, send, start_consultation, token, with_office }

with scenarios

// ## Direct calls

test "two extensions talk, and nobody else hears" {
  with_office(["ann", "bob", "cy"], () => {
    expect send("ann", "DIAL bob") == ["CALLING 1 bob", "OK"]
    expect send("ann", "SAY too soon") == ["ERR not_connected"]
    expect send("bob", "ANSWER") == ["RING 1 ann", "CONNECTED 1 ann", "OK"]
    expect send("ann", "SAY hello") == ["CONNECTED 1 bob", "OK"]
    expect send("bob", "STATUS") == ["SAID 1 ann hello", "CONNECTED 1 ann", "OK"]
    expect send("cy", "HANGUP 1") == ["ERR no_call"]
    expect send("bob", "HANGUP") == ["ENDED 1 hung_up", "OK"]
    expect send("ann", "SAY too late") == ["ENDED 1 hung_up", "ERR not_connected"]
  })
}

test "a second call waits until the line is free" {
  with_office(["ann", "bob", "cy"], () => {
    connect("ann", "bob")
    expect send("cy", "DIAL dee") == ["ERR away"]
    expect send("cy", "DIAL bob") == ["CALLING 2 bob", "OK"]
    expect send("bob", "ANSWER") == ["RING 2 cy", "ERR line_in_use"]
    expect send("bob", "DIAL cy") == ["ERR line_in_use"]
    close("ann")
    expect send("bob", "ANSWER") == ["ENDED 1 gone", "CONNECTED 2 cy", "OK"]
  })
}

test "a phone rings for 30 seconds, and an answered call has no time limit" {
  with_office(["ann", "bob", "cy", "dee"], () => {
    connect("cy", "dee")
    expect send("ann", "DIAL bob") == ["CALLING 2 bob", "OK"]
    wait(29s)
    expect receive("ann") == []
    wait(1s)
    expect receive("ann") == ["ENDED 2 no_answer"]
    expect send("bob", "ANSWER") == ["RING 2 ann", "ENDED 2 no_answer", "ERR no_call"]
    expect send("cy", "STATUS") == ["CONNECTED 1 dee", "OK"]
  })
}

test "lines that cross a hang-up are either accepted and delivered, or refused" {
  with_office(["ann", "bob"], () => {
    connect("ann", "bob")
    goodbye = each("HANGUP", "QUIT")
    (at_ann, at_bob) = simulate(
      only: [],
      () => tasks.all(() => send("ann", "SAY 0\nSAY 1\nSAY 2"), () => send("bob", goodbye)),
    )
    accepted = at_ann.count(line => line == "OK")
    expect at_ann.count(line => line == "ERR not_connected") == 3 - accepted
    expect at_bob.filter(line => line.starts_with("SAID"))
      == List.filled_by(accepted, i => "SAID 1 ann {i}")
  })
}

test "a reader who falls behind loses nothing, since further lines are refused" {
  with_office(["ann", "bob"], () => {
    connect("ann", "bob")
    padding = "x".repeat(4_000)
    var accepted = 0
    while send("ann", "SAY {accepted} {padding}") == ["OK"] { accepted += 1 }

    expect send("ann", "SAY more") == ["ERR backlog"]
    expect receive("bob") == List.filled_by(accepted, i => "SAID 1 ann {i} {padding}")
    expect send("ann", "SAY more") == ["OK"]
  })
}

test "a phone that stops partway through too long a line still hears, and can be replaced" {
  with_office(["ann", "bob"], () => {
    connect("ann", "bob")
    _ = exchange("bob", "SAY {"x".repeat(5_000)}")
    expect send("ann", "SAY are you there?") == ["OK"]
    expect receive("bob") == ["SAID 1 ann are you there?"]

    expect send("laptop", "HELLO {token("bob")}") == ["OK bob"]
    reply = write_bytes("bob", "", 1s)
    expect reply.bytes() == "BYE replaced\n" and reply.is_closed()
  })
}

test "wherever a phone stops in a line, it's sent everything, and the line gets one reply" {
  with_office(["ann", "bob", "cy"], () => {
    connect("ann", "bob")
    size = each(10, 4_096, 4_097, 8_192, 8_193, 70_000)
    pause_at = min(size, each(1, 4_096, 4_098, 8_194, 70_000))

    // No part of a line that's too long may be taken for a command.
    line = "HANGUP".pad_start(size)
    expect exchange("bob", line[..pause_at]) == []
    _ = send("ann", "SAY hello")
    _ = send("cy", "DIAL bob")
    expect receive("bob") == ["SAID 1 ann hello", "RING 2 cy"]

    reply = if size <= 4_096 { "ENDED 1 hung_up,OK" } else { "ERR too_long" }
    expect send("bob", line[pause_at..]).join(",") == reply
    expect send("bob", "REJECT") == ["ENDED 2 rejected", "OK"]
  })
}

// ## Hold

test "a holder can take another call, which the held caller doesn't hear" {
  with_office(["ann", "bob", "cy"], () => {
    connect("ann", "bob")
    expect send("bob", "HOLD") == ["HOLDING 1 ann", "OK"]
    expect send("ann", "SAY hello?") == ["HELD 1 bob", "ERR not_connected"]
    connect("cy", "bob")
    expect send("bob", "SAY just for cy") == ["OK"]
    expect send("bob", "RESUME") == ["ERR line_in_use"]
    expect send("bob", "STATUS") == ["HOLDING 1 ann", "CONNECTED 2 cy", "OK"]

    // Bob's hang-up crosses Cy's, and mustn't fall on Ann.
    expect send("cy", "HANGUP") == ["SAID 2 bob just for cy", "ENDED 2 hung_up", "OK"]
    expect send("bob", "HANGUP") == ["ENDED 2 hung_up", "ERR no_call"]
    expect send("bob", "RESUME") == ["CONNECTED 1 ann", "OK"]
    expect receive("ann") == ["CONNECTED 1 bob"]
  })
}

test "without a number, ANSWER takes the first to ring, and RESUME the last call or else the first" {
  with_office(["ann", "bob", "cy", "dee"], () => {
    for caller in ["ann", "cy", "dee"] { _ = send(caller, "DIAL bob") }

    _ = receive("bob")
    for at, caller in ["ann", "cy", "dee"] {
      expect send("bob", "ANSWER\nHOLD")
        == ["CONNECTED {at + 1} {caller}", "OK", "HOLDING {at + 1} {caller}", "OK"]
    }

    expect send("bob", "RESUME\nHANGUP") == ["CONNECTED 3 dee", "OK", "ENDED 3 hung_up", "OK"]
    expect send("bob", "RESUME") == ["CONNECTED 1 ann", "OK"]
  })
}

test "when a holder disconnects, each of their held callers rings the fallback" {
  with_office(["ann", "bob", "cy", "desk"], () => {
    for caller in ["ann", "cy"] {
      connect(caller, "bob")
      _ = send("bob", "HOLD")
    }

    close("bob")
    expect receive("desk") == ["RING 1 ann returned=hold", "RING 2 cy returned=hold"]
    expect send("desk", "ANSWER 2") == ["CONNECTED 2 cy", "OK"]
    wait(30s)
    expect receive("ann") == ["HELD 1 bob", "WAITING 1 desk", "ENDED 1 no_answer"]
  })
}

// ## Consulting

test "whoever is on hold hears nothing, on either side of a swap" {
  with_office(["ann", "bob", "cy"], () => {
    start_consultation()
    expect send("bob", "SAY it's Ann again") == ["OK"]
    expect send("cy", "SAY oh no") == ["SAID 1 bob it's Ann again", "OK"]
    expect send("bob", "SWAP") == ["SAID 1 cy oh no", "CONNECTED 1 ann holding=cy", "OK"]
    expect send("cy", "SAY say I'm out") == ["HELD 1 bob", "ERR not_connected"]
    expect send("bob", "SAY Cy is out") == ["OK"]
    expect send("bob", "CANCEL") == ["CONNECTED 1 ann", "OK"]
    expect receive("ann") == ["CONNECTED 1 bob", "SAID 1 bob Cy is out"]
    expect receive("cy") == ["ENDED 1 hung_up"]
  })
}

test "a held caller can't find out who is being consulted by naming them" {
  with_office(["ann", "bob", "cy", "dee"], () => {
    start_consultation()
    expect send("ann", "{each("CONSULT", "TRANSFER")} {each("cy", "dee")}") == ["ERR not_now"]
  })
}

test "a colleague who can't be reached leaves the caller on hold, and none the wiser" {
  with_office(["ann", "bob", "cy"], () => {
    connect("ann", "bob")
    expect send("bob", "CONSULT dee") == ["ERR away"]
    _ = send("bob", "CONSULT cy")
    cause = each("rejected", "no_answer", "gone")
    match cause {
      "rejected" => _ = send("cy", "REJECT")
      "gone" => close("cy")
      else => wait(30s)
    }

    expect receive("bob") == ["UNANSWERED 1 cy {cause}", "HOLDING 1 ann"]
    expect receive("ann") == ["HELD 1 bob"]
  })
}

test "a private line that crosses the colleague's hang-up never reaches the caller" {
  with_office(["ann", "bob", "cy"], () => {
    start_consultation()
    _ = send("bob", "SWAP")
    _ = simulate(
      only: [],
      () => tasks.all(() => send("bob", "SWAP\nPRIVATE cy secret"), () => send("cy", "HANGUP")),
    )
    expect not receive("ann").any(line => line.contains("secret"))
  })
}

test "a merge joins all three, from that line on" {
  with_office(["ann", "bob", "cy"], () => {
    start_consultation()
    expect send("bob", "SAY before\nMERGE\nSAY after") == ["OK", "CONNECTED 1 ann cy", "OK", "OK"]
    expect receive("ann") == ["CONNECTED 1 bob cy", "SAID 1 bob after"]
    expect send("cy", "PRIVATE bob psst")
      == ["SAID 1 bob before", "CONNECTED 1 ann bob", "SAID 1 bob after", "ERR not_private"]
  })
}

test "when three talk at once, each hears the other two once and in order" {
  with_office(["ann", "bob", "cy"], () => {
    start_consultation()
    _ = send("bob", "MERGE")
    names = ["ann", "bob", "cy"]
    heard = simulate(only: [], () => tasks.map(names, name => send(name, "SAY 1\nSAY 2")))
    for at, name in names {
      for speaker in names {
        expected: List<Text> = if speaker == name {
          []
        } else {
          ["SAID 1 {speaker} 1", "SAID 1 {speaker} 2"]
        }

        expect heard[at].filter(line => line.starts_with("SAID 1 {speaker}")) == expected
      }
    }
  })
}

test "a call of three can't be held or sent on, until one of them leaves" {
  with_office(["ann", "bob", "cy", "desk"], () => {
    start_consultation()
    play("bob MERGE")
    for name in ["ann", "bob", "cy"] {
      _ = receive(name)
      for command in ["HOLD", "PARK", "TRANSFER desk", "CONSULT desk"] {
        expect send(name, command) == ["ERR not_now"]
      }
    }

    play("bob HANGUP")
    expect receive("ann") == ["CONNECTED 1 cy"]
    expect receive("cy") == ["CONNECTED 1 ann"]
    expect send("ann", "PARK") == ["KEEPING 1 cy", "OK"]
    expect receive("cy") == ["PARKED 1 ann"]
  })
}
