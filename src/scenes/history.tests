// What CALLS and HISTORY list, and what is kept across a restart.
import time
import server/scenarios { checkpoint, power_loss, send_sigterm, wait }
import /src/main {
  ask, connect, exchange, play, receive, restart, send, start_consultation, with_office,
}

with scenarios

test "each extension can list its own calls, even after a power failure" {
  with_office(["ann", "bob", "cy", "dee"], () => {
    start_consultation()
    _ = send("dee", "DIAL cy\nHANGUP")
    _ = receive("cy")
    expect ask("cy", "CALLS") == ["CALL 2 dee", "CALL 1 ann", "OK"]
    expect ask("cy", "CALLS 2") == ["CALL 1 ann", "OK"]

    power_loss()
    restart(["ann", "bob"])
    expect send("bob", "DIAL ann") == ["CALLING 3 ann", "OK"]
    expect ask("bob", "CALLS") == ["CALL 3 ann", "CALL 1 ann", "OK"]
  })
}

test "an extension's calls are listed 100 at a time, the latest first" {
  with_office(["ann", "bob", "cy"], () => {
    _ = exchange("bob", "DIAL cy\nHANGUP\n".repeat(5))
    _ = exchange("ann", "DIAL bob\nHANGUP\n".repeat(201))
    _ = exchange("bob", "DIAL cy\nHANGUP\n".repeat(5))

    // Ann's are the calls from 6 to 206.
    for (command, latest, count) in [
      ("CALLS", 206, 100),
      ("CALLS 9223372036854775807", 206, 100),
      ("CALLS 107", 106, 100),
      ("CALLS 7", 6, 1),
      ("CALLS 6", 0, 0),
      ("CALLS 0", 0, 0),
    ] {
      expect ask("ann", command) == List.filled_by(count, i => "CALL {latest - i} bob") + ["OK"]
    }
  })
}

test "an older call that's saved last doesn't free a later call's number" {
  with_office(["ann", "bob", "cy"], () => {
    connect("ann", "bob")
    _ = send("cy", "DIAL bob\nHANGUP")
    _ = send("ann", "HANGUP")
    expect ask("ann", "CALLS") == ["CALL 1 bob", "OK"]

    power_loss()
    restart(["ann", "bob"])
    expect send("ann", "DIAL bob") == ["CALLING 3 bob", "OK"]
  })
}

test "what's said never reaches the disk or the log" {
  with_office(["ann", "bob", "desk"], () => {
    since = checkpoint()
    connect("ann", "desk")
    _ = send("ann", "SAY between us\nPRIVATE desk between us\nPRIVATE bob between us")
    send_sigterm()
    expect scenarios.count_writes_containing("desk") > 0
    expect scenarios.count_writes_containing("between us") == 0
    expect since.places_reached("between us") == []
  })
}

test "the history shows who was connected, and a consultation only to its two sides" {
  with_office(["ann", "bob", "cy", "dee"], () => {
    start_consultation()
    _ = send("bob", "SAY secret\nHANDOVER")
    _ = send("cy", "HANGUP")
    _ = receive("ann")
    expect ask(each("bob", "cy"), "HISTORY 1") == [
      "EVENT dialing ann to=bob",
      "EVENT connected ann bob",
      "EVENT dialing bob to=cy holding=ann",
      "EVENT connected bob cy holding=ann",
      "EVENT connected ann cy",
      "EVENT ended hung_up",
      "OK",
    ]
    expect ask("ann", "HISTORY 1") == [
      "EVENT dialing ann to=bob",
      "EVENT connected ann bob",
      "EVENT held ann by=bob",
      "EVENT connected ann cy",
      "EVENT ended hung_up",
      "OK",
    ]
    expect ask("dee", "HISTORY {each(1, 2)}") == ["ERR no_call"]
  })
}

test "a colleague who was only rung reads the whole call, with a ring that the caller doesn't see" {
  with_office(["ann", "bob", "cy", "desk"], () => {
    play("ann DIAL bob, bob ANSWER, bob CONSULT cy, cy REJECT, bob TRANSFER desk, desk ANSWER")
    _ = receive("ann")
    expect ask("cy", "CALLS") == ["CALL 1 ann", "OK"]
    lines: List<Text> = [
      "EVENT dialing ann to=bob",
      "EVENT connected ann bob",
      "EVENT dialing bob to=cy holding=ann",
      "EVENT held ann by=bob",
      "EVENT transferring ann to=desk by=bob",
      "EVENT connected ann desk",
      "OK",
    ]
    expect ask("cy", "HISTORY 1") == lines
    for name in ["ann", "desk"] { expect ask(name, "HISTORY 1") == lines[..2] + lines[3..] }
  })
}

test "the history follows a swap and a merge, and says when each began" {
  with_office(["ann", "bob", "cy"], () => {
    start_consultation()
    _ = send("bob", "SWAP")
    wait(1m)
    merged_at = Moment.from_ms(checkpoint().at)
    _ = send("bob", "MERGE")
    wait(1m)
    _ = send("ann", "HANGUP")
    _ = receive("bob")
    expect ask("bob", "HISTORY 1")[3..] == [
      "EVENT connected bob cy holding=ann",
      "EVENT connected bob ann holding=cy",
      "EVENT connected ann bob cy",
      "EVENT connected bob cy",
      "OK",
    ]

    // Cy came into the call as the consultation began.
    expect send("cy", "CALLS").first_where(line => line.starts_with("CALL 1"))?.words().get(2)
      == send("bob", "HISTORY 1")[2].words().get(1)

    merge = send("ann", "HISTORY 1")[4].words().map(word => "{word}")
    expect merge[2..] == ["connected", "ann", "bob", "cy"]
    expect time.parse(merge[1]) is some(at) and merged_at <= at < merged_at + 1s
  })
}

test "a shutdown saves the end of each call, and a crash leaves it interrupted" {
  with_office(["ann", "bob"], () => {
    connect("ann", "bob")
    was_clean = each(true, false)
    if was_clean { send_sigterm() } else { power_loss() }
    restart(["ann"])
    expect ask("ann", "HISTORY 1") == [
      "EVENT dialing ann to=bob",
      "EVENT connected ann bob",
      if was_clean { "EVENT ended gone" } else { "INTERRUPTED" },
      "OK",
    ]
  })
}
