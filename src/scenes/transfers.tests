// Handing a caller over, sending them on and parking them, and how they find their way back.
import tasks
import server/scenarios { close, wait, write_bytes }
import /src/main { connect, play, receive, receive_after, send, start_consultation, with_office }

with scenarios

// ## Transfers

test "a caller is handed over after a consultation" {
  with_office(["ann", "bob", "cy"], () => {
    start_consultation()
    expect send("bob", "HANDOVER") == ["ENDED 1 transferred", "OK"]
    expect send("ann", "SAY hello") == ["CONNECTED 1 cy", "OK"]
    expect receive("cy") == ["CONNECTED 1 ann", "SAID 1 ann hello"]
    expect send("bob", "SAY me too") == ["ERR not_connected"]
  })
}

test "the example in README.md runs as shown" {
  with_office(["ann", "bob", "desk"], () => {
    expect send("ann", "DIAL desk") == ["CALLING 1 desk", "OK"]
    play("desk ANSWER, desk CONSULT bob, bob ANSWER, desk SAY Will you take Ann?, desk HANDOVER")
    _ = send("bob", "SAY Hello, Ann.")
    expect receive("ann")
      == ["CONNECTED 1 desk", "HELD 1 desk", "CONNECTED 1 bob", "SAID 1 bob Hello, Ann."]
  })
}

test "a handover after a swap connects the caller to the colleague too" {
  with_office(["ann", "bob", "cy"], () => {
    start_consultation()
    expect send("bob", "SWAP\nHANDOVER")
      == ["CONNECTED 1 ann holding=cy", "OK", "ENDED 1 transferred", "OK"]
    expect receive("ann") == ["CONNECTED 1 bob", "CONNECTED 1 cy"]
    expect receive("cy") == ["HELD 1 bob", "CONNECTED 1 ann"]
  })
}

test "the sender of a transfer is let go when it's answered" {
  with_office(["ann", "bob", "cy"], () => {
    connect("ann", "bob")
    _ = send("bob", "TRANSFER cy")
    expect send("cy", "ANSWER") == ["RING 1 ann for=transfer by=bob", "CONNECTED 1 ann", "OK"]
    expect receive("bob") == ["ENDED 1 answered"]
  })
}

test "an unanswered transfer rings its sender, and then the fallback" {
  with_office(["ann", "bob", "cy", "desk"], () => {
    connect("ann", "bob")
    expect send("bob", "TRANSFER cy") == ["TRANSFERRING 1 ann to=cy", "OK"]
    wait(30s)
    expect receive("cy") == ["RING 1 ann for=transfer by=bob", "ENDED 1 no_answer"]
    expect receive("bob") == ["UNANSWERED 1 cy no_answer", "RING 1 ann returned=transfer"]
    wait(30s)
    expect send("desk", "ANSWER") == ["RING 1 ann returned=transfer", "CONNECTED 1 ann", "OK"]
    expect receive("ann") == ["WAITING 1 cy", "WAITING 1 bob", "WAITING 1 desk", "CONNECTED 1 desk"]
  })
}

test "when a holder and a colleague both leave at once, the caller rings the fallback" {
  with_office(["ann", "bob", "cy", "desk"], () => {
    start_consultation()
    (at_bob, at_cy) = (each("QUIT", "HANGUP\nQUIT"), each("HANGUP", "QUIT"))
    _ = simulate(only: [], () => tasks.all(() => send("bob", at_bob), () => send("cy", at_cy)))
    expect receive("ann").last() == "WAITING 1 desk"
    expect receive("desk") == ["RING 1 ann returned=hold"]
  })
}

test "a handover that crosses the colleague's hang-up never strands the caller" {
  with_office(["ann", "bob", "cy"], () => {
    start_consultation()
    (at_bob, _) =
      simulate(only: [], () => tasks.all(() => send("bob", "HANDOVER"), () => send("cy", "HANGUP")))
    if at_bob.last() == "OK" {
      expect receive("ann") == ["CONNECTED 1 cy", "ENDED 1 hung_up"]
    } else {
      expect at_bob == ["HOLDING 1 ann", "ERR not_now"]
      expect send("ann", "STATUS") == ["HELD 1 bob", "OK"]
    }
  })
}

// ## Parking

fn park_ann() {
  connect("ann", "bob")
  expect send("bob", "PARK") == ["KEEPING 1 ann", "OK"]
  expect receive("ann") == ["PARKED 1 bob"]
}

test "when two people pick up a parked call at once, only one gets it" {
  with_office(["ann", "bob", "cy", "dee"], () => {
    park_ann()
    expect send("cy", "LOT") == ["SPOT 1 ann keeper=bob", "OK"]
    replies = simulate(only: [], () => tasks.map(["cy", "dee"], name => send(name, "PICKUP 1")))
    expect replies.sorted() == [["CONNECTED 1 ann", "OK"], ["ERR no_call"]]
    expect receive("ann")
      == [if replies[0].has("OK") { "CONNECTED 1 cy" } else { "CONNECTED 1 dee" }]
    expect send("bob", "LOT") == ["ENDED 1 picked_up", "OK"]
  })
}

test "LOT lists every parked call and no other, and PICKUP takes the one that it names" {
  with_office(["ann", "bob", "cy", "dee", "desk"], () => {
    park_ann()
    for (caller, command) in [("cy", "HOLD"), ("dee", "PARK")] {
      connect(caller, "bob")
      _ = send("bob", command)
    }

    expect send("desk", "LOT") == ["SPOT 1 ann keeper=bob", "SPOT 3 dee keeper=bob", "OK"]
    expect send("desk", "PICKUP 3") == ["CONNECTED 3 dee", "OK"]
    expect send("desk", "PICKUP 1") == ["ERR line_in_use"]
  })
}

test "a parked call returns to its keeper, even during another call" {
  with_office(["ann", "bob", "cy"], () => {
    park_ann()
    connect("bob", "cy")
    wait(2m)
    expect send("bob", "HOLD") == ["RING 1 ann returned=park", "HOLDING 2 cy", "OK"]
    expect send("bob", "ANSWER") == ["CONNECTED 1 ann", "OK"]
  })
}

test "a parked call that has begun to ring back can be answered, but not picked up" {
  with_office(["ann", "bob", "cy", "desk"], () => {
    park_ann()
    expect send("bob", "HANGUP 1") == ["ERR not_now"]
    expect receive_after(2m, "bob") == ["RING 1 ann returned=park"]
    expect send("cy", "LOT") == ["OK"]
    expect send("cy", "PICKUP 1") == ["ERR no_call"]
    expect send("bob", "PICKUP 1") == ["ERR not_now"]
    expect send("bob", "ANSWER") == ["CONNECTED 1 ann", "OK"]
  })
}

test "a call that rings back takes its turn behind one that was already ringing" {
  with_office(["ann", "bob", "cy"], () => {
    park_ann()
    wait(110s)
    _ = send("cy", "DIAL bob")
    wait(10s)
    expect receive("bob") == ["RING 2 cy", "RING 1 ann returned=park"]
    expect send("bob", "REJECT") == ["ENDED 2 rejected", "OK"]
    expect send("bob", "ANSWER") == ["CONNECTED 1 ann", "OK"]
  })
}

test "the fallback takes over a parked call, which returns no later for that" {
  with_office(["ann", "bob", "desk"], () => {
    park_ann()
    wait(1m)
    close("bob")
    wait(58s)
    expect receive("desk") == ["KEEPING 1 ann"]
    wait(2s)
    expect receive("desk") == ["RING 1 ann returned=park"]
    expect receive("ann") == ["PARKED 1 desk", "WAITING 1 desk"]
  })
}

test "the times to ring and to stay parked can be set" {
  with_office(["ann", "bob"], "--ring-time 5s --park-time 9s", () => {
    park_ann()
    for (time, notice) in [(8s, "WAITING 1 bob"), (4s, "ENDED 1 no_answer")] {
      wait(time)
      expect receive("ann") == []
      expect write_bytes("ann", "", 1s).bytes() == "{notice}\n"
    }
  })
}
