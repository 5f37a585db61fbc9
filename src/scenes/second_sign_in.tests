// What becomes of the fallback's callers when she signs in a second time.
import server/scenarios { checkpoint }
import /src/main {
  ask, connect, play, receive, receive_after, send, token, wait_until, with_office,
}

with scenarios

test "the fallback keeps her held and parked callers when she reconnects" {
  with_office(["ann", "bob", "cy", "desk"], each("", "--attendants desk"), () => {
    began = checkpoint().at
    for (caller, command) in [("ann", "HOLD"), ("bob", "PARK")] {
      connect(caller, "desk")
      _ = send("desk", command)
      _ = receive(caller)
    }

    wait_until(began + 10_000)
    expect send("laptop", "HELLO {token("desk")}")
      == ["OK desk", "RING 1 ann returned=hold", "KEEPING 2 bob"]
    expect receive("desk") == ["BYE replaced"]
    expect receive("ann") == ["WAITING 1 desk"]
    expect receive("bob") == []
    expect send("cy", "LOT") == ["SPOT 2 bob keeper=desk", "OK"]
    expect send("laptop", "ANSWER") == ["CONNECTED 1 ann", "OK"]
    wait_until(began + 119_000)
    expect receive_after(3s, "laptop") == ["RING 2 bob returned=park"]
  })
}

test "a caller who's ringing the fallback when she reconnects rings her for a whole ring time" {
  with_office(["ann", "bob", "cy", "desk"], () => {
    connect("ann", "bob")
    _ = send("bob", "HOLD\nQUIT")
    began = checkpoint().at
    _ = send("cy", "DIAL desk")
    _ = receive("ann")
    wait_until(began + 20_000)
    ending = each("ANSWER", "nothing", "QUIT")
    if ending == "QUIT" {
      _ = send("desk", "QUIT")
      expect receive("ann") == ["ENDED 1 gone"]
      return
    }

    expect send("laptop", "HELLO {token("desk")}") == ["OK desk", "RING 1 ann returned=hold"]
    expect receive("cy") == ["ENDED 2 gone"]
    if ending == "ANSWER" {
      wait_until(began + 45_000)
      expect send("laptop", "ANSWER") == ["CONNECTED 1 ann", "OK"]
      expect receive("ann") == ["CONNECTED 1 desk"]
    } else {
      wait_until(began + 49_500)
      expect receive_after(3s, "ann") == ["ENDED 1 no_answer"]
      expect receive("laptop") == ["ENDED 1 no_answer"]
    }
  })
}

test "the fallback's second sign-in takes back only the callers who have nobody else" {
  with_office(["ann", "bob", "cy", "desk"], "--attendants desk", () => {
    connect("ann", "bob")
    (script, greeting, for_ann) = each(
      ("bob TRANSFER desk, bob QUIT", "RING 1 ann returned=transfer", "WAITING 1 desk"),
      ("bob TRANSFER desk", "", "WAITING 1 bob"),
      ("bob CONSULT desk, desk ANSWER", "", "HELD 1 bob"),
      ("bob PARK, desk PICKUP 1", "", ""),
      ("bob PARK, desk PICKUP 1, desk TRANSFER cy", "", "WAITING 1 cy"),
      ("bob PARK, desk PICKUP 1, desk CONSULT cy", "RING 1 ann returned=hold", "WAITING 1 desk"),
      ("bob HANGUP, ann OPERATOR", "QUEUING 2 ann,RING 2 ann for=queue", "WAITING 2 desk"),
    )
    play(script)
    expect send("laptop", "HELLO {token("desk")}")[1..].join(",") == greeting
    _ = receive("ann")
    expect send("ann", "STATUS").filter(line => line != "OK").join(",") == for_ann
  })
}

test "the rings that the fallback takes back are answered in the order of her notices" {
  with_office(["ann", "bob", "cy", "desk"], () => {
    play("ann DIAL desk, desk ANSWER, desk HOLD, cy DIAL bob, bob ANSWER, bob HOLD, bob QUIT")
    expect send("laptop", "HELLO {token("desk")}\nANSWER")
      == ["OK desk", "RING 1 ann returned=hold", "RING 2 cy returned=hold", "CONNECTED 1 ann", "OK"]
  })
}

test "after a swap, the fallback's second sign-in takes back the caller and lets the colleague go" {
  with_office(["ann", "bob", "cy", "desk"], () => {
    play("ann DIAL desk, desk ANSWER, desk CONSULT cy, cy ANSWER, desk SWAP")
    _ = (receive("ann"), receive("cy"))
    expect send("laptop", "HELLO {token("desk")}") == ["OK desk", "RING 1 ann returned=hold"]
    expect receive("ann") == ["WAITING 1 desk"]
    expect receive("cy") == ["ENDED 1 gone"]
    play("laptop ANSWER")
    _ = receive("ann")
    expect ask("ann", "HISTORY 1") == [
      "EVENT dialing ann to=desk",
      "EVENT connected ann desk",
      "EVENT held ann by=desk",
      "EVENT connected ann desk",
      "EVENT returning ann to=desk from=hold",
      "EVENT connected ann desk",
      "OK",
    ]
  })
}
