// How many commands and sign-ins an extension gets in a minute.
import tasks
import server/scenarios { checkpoint, close, send_sigterm, start, wait, write_bytes }
import /src/main {
  ask, connect, exchange, play, receive, send, sign_in, token, wait_until, with_office,
}

with scenarios

// ## Commands

test "a flood of holds is cut short, and its long history is all there" {
  with_office(["ann", "bob"], () => {
    connect("ann", "bob")
    replies = exchange("bob", "HOLD\nRESUME\n".repeat(601))
    expect replies.count(line => line == "OK") == 1_200
    expect replies[replies.size - 2..] == ["ERR slow_down", "ERR no_call"]
    expect send("bob", "HANGUP") == ["ENDED 1 hung_up", "OK"]
    expect ask("bob", "HISTORY 1").count(line => line.starts_with("EVENT")) == 1_203
  })
}

test "an extension that has used up its pace can begin no wait, but can still end any" {
  with_office(["ann", "bob"], () => {
    limited: List<Text> = [
      "DIAL cy", "OPERATOR", "HOLD", "CONSULT cy", "SWAP", "TRANSFER cy", "PARK", "READY",
    ]
    free: List<Text> = [
      "ANSWER", "REJECT", "HANGUP", "RESUME", "CANCEL", "MERGE", "HANDOVER", "PICKUP 1",
    ]
    replies = send("bob", "HOLD\n".repeat(600) + (limited + free).join("\n"))
    expect replies[600..].join(",")
      == (limited.map(_ => "ERR slow_down") + free.map(_ => "ERR no_call")).join(",")
    expect send("bob", "QUEUE") == ["OK"]
    expect send("ann", "HOLD") == ["ERR no_call"]
  })
}

test "READY counts toward the pace, and one that's refused leaves a rest to run its course" {
  with_office(["ann", "bob", "cy", "desk"], "--attendants desk", () => {
    _ = send("ann", "OPERATOR")
    _ = receive("desk")
    sent_at = checkpoint().at
    replies = send("desk", "READY\n".repeat(600) + "REJECT\nREADY\nDIAL bob")
    expect replies[..600].all(line => line == "OK")
    expect replies[600..] == ["QUEUING 1 ann", "OK", "ERR slow_down", "ERR slow_down"]
    wait_until(sent_at + 29_700)
    expect receive("desk") == []
    wait_until(sent_at + 30_000)
    expect receive("desk") == ["RING 1 ann for=queue"]

    wait(31s)
    expect send("desk", "READY") == ["QUEUING 1 ann", "RING 1 ann for=queue", "OK"]
  })
}

test "a refused command counts toward the pace, unless it's refused with slow_down" {
  with_office(["ann", "bob", "cy", "desk"], () => {
    began = checkpoint().at
    expect exchange("bob", "HOLD\n".repeat(600)) == List<Text>.filled(600, "ERR no_call")
    wait_until(began + 30_000)
    expect exchange("bob", "DIAL ann\n".repeat(600)) == List<Text>.filled(600, "ERR slow_down")
    wait_until(began + 65_000)
    expect send("bob", "DIAL ann") == ["CALLING 1 ann", "OK"]
  })
}

// ## Sign-ins

test "a 61st sign-in within a minute is refused, and changes nothing" {
  with_office(["ann", "bob", "cy", "desk"], "--attendants desk", () => {
    began = checkpoint().at
    _ = send("ann", "OPERATOR")
    replies = tasks.map_index(58, n => send("desk {n + 2}", "HELLO {token("desk")}"))
    expect replies.all(lines => lines.first() == "OK desk")
    expect send("desk 60", "HELLO {token("desk")}").first() == "OK desk"
    expect checkpoint().at - began < 5_000
    _ = (receive("ann"), receive("desk 60"))
    events = ask("ann", "HISTORY 1")
    refusal = write_bytes("desk 61", "HELLO {token("desk")}\nWHO\n", 1s)
    expect refusal.bytes() == "BYE slow_down\n" and refusal.is_closed()
    expect ask("ann", "HISTORY 1") == events
    expect send("laptop", "HELLO {token("bob")}") == ["OK bob"]
    expect send("desk 60", "ANSWER\nHOLD") == ["CONNECTED 1 ann", "OK", "HOLDING 1 ann", "OK"]
    wait_until(began + 70_000)
    expect send("desk 62", "HELLO {token("desk")}").first() == "OK desk"
  })
}

test "each accepted sign-in counts for a minute, however it ended, and a refused one doesn't" {
  with_office([], () => {
    (hello, ending) = ("HELLO {token("desk")}", each("QUIT", "close"))
    began = checkpoint().at
    for n in 0..60 {
      if n == 1 { wait(20s) }
      expect send("desk", hello) == ["OK desk"]
      if ending == "QUIT" { expect send("desk", "QUIT") == ["BYE quit"] }
      close("desk")
    }

    wait_until(began + 59_000)
    expect tasks.map_index(60, n => send("try {n}", hello)).all(lines => lines == ["BYE slow_down"])

    // Only the first is a minute old.
    wait_until(began + 61_000)
    expect send("desk", hello) == ["OK desk"]
    expect send("laptop", hello) == ["BYE slow_down"]
    expect send("desk", "READY\n".repeat(600) + "WHO").count(line => line == "OK") == 601
  })
}

// ## Both together

test "a restart forgets how many commands and sign-ins an extension has used" {
  with_office([], () => {
    (hello, began) = ("HELLO {token("desk")}", checkpoint().at)
    for n in 1..=60 { expect send("desk {n}", hello) == ["OK desk"] }
    expect exchange("desk 60", "READY\n".repeat(600)) == List<Text>.filled(600, "OK")
    expect send("desk 60", "READY") == ["ERR slow_down"]
    expect send("desk 61", hello) == ["BYE slow_down"]

    send_sigterm()
    start([])
    sign_in("desk")
    expect send("desk", "READY") == ["OK"]
    expect checkpoint().at - began < 60_000
  })
}

// Desk comes back to her phone in one of these ways, and returns the connection that she then has.
fn come_back(way: Str, current: Str?, fresh: Str) -> Text? {
  if current is some(connection) {
    if way == "stays" { return connection }
    if way == "quits" { _ = send(connection, "QUIT") }
    if way != "signs in again" { close(connection) }
  }

  if send(fresh, "HELLO {token("desk")}").first() == "OK desk" { return fresh }
  if way == "signs in again" { try current } else { none }
}

test "whatever an extension keeps doing, it soon adds nothing to anyone's notices or history" {
  set_time_limit(120s)
  way = each("stays", "signs in again", "quits", "disconnects")
  cycle = each(
    "STATUS",
    "REJECT\nREADY",
    "ANSWER\nHOLD\nRESUME",
    "ANSWER\nHOLD\nHANGUP",
    "ANSWER\nPARK\nPICKUP 2",
    "ANSWER\nCONSULT bob\nCANCEL",
    "DIAL bob\nHANGUP",
    "OPERATOR\nHANGUP",
  )

  // Cy is busy, so Ann stays in the queue while Desk is away. No ring runs out.
  with_office(["ann", "bob", "cy", "desk"], "--attendants desk,cy --ring-time 5m", () => {
    play("bob DIAL cy, cy ANSWER, ann OPERATOR")
    others = ["ann", "bob", "cy"]
    var connection: Text? = "desk", settled = List<List<Text>>()
    for round in 0..70 {
      if round == 65 {
        for name in others { _ = receive(name) }
        settled = others.map(name => ask(name, "CALLS\nHISTORY 2"))
      }

      connection = come_back(way, connection, "desk {round}")
      if connection is some(name) { _ = exchange(name, "{cycle}\n".repeat(10)) }
    }

    expect others.all(name => receive(name).is_empty())
    expect others.map(name => ask(name, "CALLS\nHISTORY 2")) == settled
  })
}
