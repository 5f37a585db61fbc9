// What phones and the history do while the disk is full, failing or slow.
import server/scenarios { checkpoint, power_loss, set_disk_fault, wait }
import /src/main {
  ask, ask_until, connect, exchange, play, receive, restart, send, wait_until, with_office,
}

with scenarios

test "calls go on while the disk is full, and their history is saved afterward" {
  with_office(["ann", "bob"], () => {
    set_disk_fault(:full)
    connect("ann", "bob")
    expect ask("ann", "CALLS") == ["ERR history_down"]
    set_disk_fault(:ok)
    wait(10s)
    expect ask("ann", "CALLS") == ["CALL 1 bob", "OK"]
  })
}

test "a history that's behind says so, and doesn't deny a call that it hasn't saved" {
  with_office(["ann", "bob", "cy"], () => {
    connect("ann", "bob")
    set_disk_fault(:full)
    _ = send("bob", "HOLD\nDIAL cy")
    expect ask("bob", "HISTORY 1")
      == ["EVENT dialing ann to=bob", "EVENT connected ann bob", "ERR history_down"]
    expect ask("bob", "HISTORY 2") == ["ERR history_down"]
  })
}

test "whatever the disk does, history that has been read is kept, and has no gaps or repeats" {
  set_time_limit(120s)
  with_office(["ann", "bob"], () => {
    connect("ann", "bob")
    seen = simulate(() => ask("bob", "HOLD\nRESUME\nPARK\nHISTORY 1"))
      .filter(line => line.starts_with("EVENT"))

    wait(10s)
    power_loss()
    restart(["bob"])
    kept = ask("bob", "HISTORY 1").filter(line => line.starts_with("EVENT"))
    happened = [
      "EVENT dialing ann to=bob",
      "EVENT connected ann bob",
      "EVENT held ann by=bob",
      "EVENT connected ann bob",
      "EVENT parked ann keeper=bob",
    ]
    stages = kept.filter(line => line != "EVENT ended gone")
    expect stages.size >= 2 and stages.join("\n") == happened.first_items(stages.size).join("\n")
    expect kept.first_items(seen.size) == seen
  })
}

// ## How long a phone waits for it

test "a phone that asks for many histories while the disk is full still rings in time" {
  with_office(["ann", "bob", "cy"], () => {
    set_disk_fault(:full)
    connect("ann", "bob")
    _ = exchange("bob", "HISTORY 1\n".repeat(20))
    _ = send("cy", "DIAL bob")
    wait(3s)
    expect receive("bob").has("RING 2 cy")
  })
}

test "whatever a phone has asked for, and whatever the disk does, it waits at most 2 seconds to hear" {
  with_office(["ann", "bob", "cy"], () => {
    set_disk_fault(each(:full, :error, :slow(1m)))
    connect("ann", "bob")
    request = each("CALLS", "CALLS 9", "HISTORY 1", "HISTORY 9", "STATUS", "LOT", "WHO", "SWAP")

    // The reply to the first doesn't wait for the others.
    expect send("bob", "SAY hello\n" + "{request}\n".repeat(20) + "CALLS").first() == "OK"
    _ = send("ann", "SAY goodbye")
    _ = send("cy", "DIAL bob")
    wait(2s)
    heard = receive("bob")
    expect heard.has("SAID 1 ann goodbye") and heard.has("RING 2 cy")
  })
}

test "a phone that asks for 20 histories while the disk is full can still answer" {
  with_office(["ann", "bob", "cy", "desk"], () => {
    _ = exchange("bob", "DIAL desk\nHANGUP\n".repeat(20))
    _ = receive("desk")
    expect ask("desk", "CALLS").last() == "OK"
    set_disk_fault(:full)
    connect("ann", "bob")

    asked_at = checkpoint().at
    expect exchange("desk", List.filled_by(20, n => "HISTORY {n + 1}\n").join("")) == []
    play("bob HOLD, bob QUIT")
    ring = "RING 21 ann returned=hold"
    lines = ask_until("desk", "", ring, 3s) + ask_until("desk", "ANSWER 21\n", "OK", 1s)
    expect checkpoint().at - asked_at < 3_000
    history = "EVENT dialing bob to=desk,EVENT ended hung_up,ERR history_down,"
    expect lines.filter(line => line != ring).join(",")
      == history.repeat(20) + "CONNECTED 21 ann,OK"
    expect lines.has(ring)

    set_disk_fault(:ok)
    wait(10s)
    expect ask("desk", "HISTORY 21").last() == "OK"
  })
}

test "whatever a phone has sent, a failing disk holds up its next command for 2 seconds at most" {
  set_time_limit(120s)
  with_office(["ann", "bob", "cy"], () => {
    set_disk_fault(each(:full, :error, :slow(1m)))
    connect("ann", "bob")
    (request, count) = each(
      ("CALLS", 20),
      ("HISTORY 9", 2_000),
      ("HISTORY 1\nSTATUS", 20),
      ("CALLS 9\nWHOM\nSAY hello", 20),
      ("HOLD\nHISTORY 1\nRESUME\nCALLS", 20),
    )

    // The first may arrive by itself, and the rest while it waits.
    sent_at = checkpoint().at
    early = if each(true, false) { send("bob", request) } else { [] }
    rest = "{request}\n".repeat(count)
    lines = early + ask_until("bob", "{rest}HANGUP\n", "ENDED 1 hung_up\nOK", 5s)
    expect checkpoint().at - sent_at < 2_500
    expect lines.last_items(2) == ["ENDED 1 hung_up", "OK"]
    expect lines.count(line => line == "ERR history_down") >= count
  })
}

test "the 2 seconds don't start again if the disk recovers and then fails again" {
  with_office(["ann", "bob"], () => {
    connect("ann", "bob")
    set_disk_fault(:full)
    sent_at = checkpoint().at
    _ = send("bob", "HOLD\nCALLS\nRESUME\n".repeat(100) + "HANGUP")
    set_disk_fault(:slow(50ms))
    wait_until(sent_at + 1_500)
    set_disk_fault(:full)
    lines = ask_until("bob", "", "ENDED 1 hung_up\nOK", 5s)
    expect checkpoint().at - sent_at < 3_000
    expect lines[..2] == ["CALL 1 ann", "OK"] and lines.has("ERR history_down")
    expect lines.last_items(2) == ["ENDED 1 hung_up", "OK"]
  })
}

test "on a sound disk, each request includes all before it, however long they take together" {
  with_office(["ann", "bob"], () => {
    connect("ann", "bob")
    set_disk_fault(each(:ok, :full))
    play("bob HOLD, bob RESUME")

    // That goes for a phone that the disk has only just kept waiting, too.
    _ = ask("bob", "CALLS")
    set_disk_fault(:slow(200ms))
    requests = "HOLD\nRESUME\nHISTORY 1\n".repeat(20)
    lines = ask_until("bob", "{requests}HANGUP\n", "ENDED 1 hung_up\nOK", 30s)
    expect lines.count(line => line == "OK") == 61
    expect lines.count(line => line == "EVENT held ann by=bob")
      == List.filled_by(20, n => n + 2).sum()
  })
}
