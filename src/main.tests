// These tests run the real main on a simulated network and clock. Each connection has the name of
// its extension.
import tasks
import server/scenarios {
  checkpoint, close, power_loss, send_sigterm, set_disk_fault, start, wait, write_bytes,
}

with scenarios

const staff: List<Text> = ["ann", "bob", "cy", "dee", "desk", "eve"]

// ## Starting the server

pub fn token(name: Str) -> Text { "the-secret-token-of-{name}" }

// Starts the server with Desk as its fallback and any further options, signs these extensions in
// in this order, and runs `scenario`.
pub fn with_office(names: [Text], options: Str = "", scenario: fn()) {
  tokens = staff.map(name => "{name}:{token(name)}").join(",")
  settings = "TOKENS={tokens} --listen 127.0.0.1:8090 --fallback desk {options}"
  scenarios.run(main, settings: settings.words().list(), () => {
    for name in names { sign_in(name) }
    scenario()
  })
}

fn sign_in(name: Str) { expect send(name, "HELLO {token(name)}") == ["OK {name}"] }

// Starts a server that has stopped, and signs these extensions in again.
pub fn restart(names: [Str]) {
  start([])
  for name in names {
    close(name)
    sign_in(name)
  }
}

// ## Using a phone

// Sends a line, and returns the lines that arrive, including any that were already waiting.
pub fn send(connection: Str, line: Str) -> List<Text> { exchange(connection, "{line}\n") }

pub fn receive(connection: Str) -> List<Text> { exchange(connection, "") }

pub fn exchange(connection: Str, bytes: [u8]) -> List<Text> {
  write_bytes(connection, bytes, 200ms).bytes().utf8_lossy().lines().map(line => "{line}")
}

// Checks that a phone is sent nothing for about this long, and returns what it's sent then.
pub fn receive_after(time: Duration, name: Str) -> List<Text> {
  wait(time - 3s)
  expect receive(name) == []
  wait(3s)
  receive(name)
}

// Waits until the server's date is this many milliseconds, as `checkpoint().at` gives it.
pub fn wait_until(ms: Int) { wait(Duration.from_ms(ms - checkpoint().at)) }

// Sends a command that lists the history, and leaves the times out of its reply.
pub fn ask(name: Str, command: Str) -> List<Text> {
  without_times(write_bytes(name, "{command}\n", 5s).bytes())
}

// Sends lines, and reads on through pauses until `last` has arrived or the time is up.
pub fn ask_until(name: Str, lines: Str, last: Str, time: Duration) -> List<Text> {
  reply = scenarios.write_bytes_until(name, lines, time, so_far => so_far.bytes().contains(last))
  without_times(reply.bytes())
}

fn without_times(reply: [u8]) -> List<Text> {
  reply.utf8_lossy()
    .lines()
    .map(line => line.words().filter(word => not word.ends_with("Z")).join(" "))
}

// Asks WHO, and returns each line that doesn't say `free`, as in "ann busy, bob ringing".
fn not_free(asker: Str) -> Text {
  _ = receive(asker)
  reply = send(asker, "WHO")
  expect reply.last() == "OK"
  reply[..reply.size - 1]
    .filter(line => not line.ends_with(" free"))
    .map(line => "{line.trim_prefix("HERE ")}")
    .join(", ")
}

// ## Setting a call up

// Connects two extensions, and reads their notices.
pub fn connect(caller: Str, callee: Str) {
  expect send(caller, "DIAL {callee}").last() == "OK"
  expect send(callee, "ANSWER").last() == "OK"
  _ = receive(caller)
}

// Ann calls Bob, who puts her on hold and gets Cy on the line.
pub fn start_consultation() {
  connect("ann", "bob")
  expect send("bob", "CONSULT cy") == ["CALLING 1 cy holding=ann", "OK"]
  expect send("cy", "ANSWER") == ["RING 1 bob for=consultation", "CONNECTED 1 bob", "OK"]
  expect receive("bob") == ["CONNECTED 1 cy holding=ann"]
  expect receive("ann") == ["HELD 1 bob"]
}

type Step = send(name: Text, lines: Text) | ring_out

// Reads a script, such as "bob CONSULT cy, wait". Each step is a name and what they send, or else
// "wait", which lets a phone ring out.
fn steps_in(script: Str) -> List<Step> {
  script.split_text(", ").map(step => {
    if step == "wait" { return Step.ring_out }
    (name, lines) = step.cut(' ')
    Step.send(name, lines else panic("a step has a name and a command"))
  })
}

// Takes each step of a script. Its commands have to be accepted.
pub fn play(script: Str) {
  for step in steps_in(script) {
    match step {
      :send(name, lines) => expect send(name, lines).last() is some("OK" | "BYE quit")
      :ring_out => wait(30s)
    }
  }
}

// ## Who is free

test "in a quiet office, everyone is free" {
  with_office(["ann", "bob", "cy", "desk"], () => {
    expect send("cy", "WHO")
      == ["HERE ann free", "HERE bob free", "HERE cy free", "HERE desk free", "OK"]
    _ = send("bob", "QUIT")
    expect send("cy", "WHO") == ["HERE ann free", "HERE cy free", "HERE desk free", "OK"]
    expect send("cy", "WHO ann") == ["ERR bad_arguments"]
  })
}

test "someone who is on a call is busy, even while a second one rings them" {
  with_office(["ann", "bob", "cy", "desk"], () => {
    _ = send("ann", "DIAL bob")
    expect not_free("cy") == "ann busy, bob ringing"
    _ = send("bob", "ANSWER")
    expect not_free("cy") == "ann busy, bob busy"
    expect send("desk", "DIAL bob") == ["CALLING 2 bob", "OK"]
    expect not_free("cy") == "ann busy, bob busy, desk busy"
    _ = send("ann", "HANGUP")
    expect not_free("cy") == "bob ringing, desk busy"
  })
}

test "holding, transferring or keeping a call leaves you free" {
  with_office(["ann", "bob", "cy", "desk"], () => {
    connect("ann", "desk")
    for (name, commands, lamps) in [
      ("desk", "HOLD", "ann busy"),
      ("desk", "TRANSFER bob", "ann busy, bob ringing"),
      ("bob", "REJECT", "ann busy, desk ringing"),
      ("desk", "ANSWER\nPARK", "ann busy"),
      ("bob", "PICKUP 1", "ann busy, bob busy"),
    ] {
      expect send(name, commands).last() == "OK"
      expect not_free("cy") == lamps
    }
  })
}

test "an attendant who is resting is free" {
  with_office(["ann", "bob", "cy", "desk"], "--attendants desk", () => {
    _ = send("ann", "OPERATOR")
    expect not_free("cy") == "ann busy, desk ringing"
    _ = send("desk", "REJECT")
    expect not_free("cy") == "ann busy"
    _ = send("desk", "READY")
    expect not_free("cy") == "ann busy, desk ringing"
  })
}

test "asking WHO changes no call, and nobody else is told" {
  with_office(["ann", "bob", "cy", "desk"], () => {
    start_consultation()
    _ = send("desk", "DIAL cy")
    _ = receive("cy")
    names = ["ann", "bob", "cy", "desk"]
    before = names.map(name => ask(name, "STATUS\nHISTORY 1\nHISTORY 2"))
    expect send(each("ann", "bob", "cy", "desk"), "WHO").size == 5
    expect names.map(name => ask(name, "STATUS\nHISTORY 1\nHISTORY 2")) == before
  })
}

test "a WHO that crosses a hang-up shows the office at one moment" {
  with_office(["ann", "bob", "cy"], () => {
    connect("ann", "bob")
    (lamps, _) =
      simulate(only: [], () => tasks.all(() => send("cy", "WHO"), () => send("ann", "HANGUP")))
    word = if lamps.has("HERE ann busy") { "busy" } else { "free" }
    expect lamps == ["HERE ann {word}", "HERE bob {word}", "HERE cy free", "OK"]
  })
}

const all_hidden = "ann hidden, bob hidden, cy hidden, desk hidden"

test "a held caller can't watch in WHO whom her holder dials" {
  with_office(["ann", "bob", "cy", "desk"], () => {
    play("ann DIAL desk, desk ANSWER, desk HOLD, desk DIAL bob")
    _ = receive("ann")
    expect send("ann", "WHO")
      == ["HERE ann hidden", "HERE bob hidden", "HERE cy hidden", "HERE desk hidden", "OK"]
    expect not_free("cy") == "ann busy, bob ringing, desk busy"
    play("desk HANGUP 2, desk RESUME 1")
    expect not_free("ann") == "ann busy, desk busy"
    play("desk PARK")
    expect not_free("ann") == "ann busy"
  })
}

test "WHO is hidden from the caller on both sides of a swap, until a merge" {
  with_office(["ann", "bob", "cy", "desk"], () => {
    start_consultation()
    expect not_free("ann") == all_hidden
    play("bob SWAP")
    expect not_free("ann") == all_hidden
    expect not_free("cy") == "ann busy, bob busy, cy busy"
    play("bob MERGE")
    expect not_free(each("ann", "cy")) == "ann busy, bob busy, cy busy"
  })
}

test "WHO shows a consultation to everyone but its caller" {
  with_office(["ann", "bob", "cy", "dee", "desk"], () => {
    connect("ann", "bob")
    hidden = "ann hidden, bob hidden, cy hidden, dee hidden, desk hidden"
    for (name, command, is_hidden, for_others) in [
      ("bob", "CONSULT cy", true, "ann busy, bob busy, cy ringing"),
      ("cy", "ANSWER", true, "ann busy, bob busy, cy busy"),
      ("bob", "SWAP", true, "ann busy, bob busy, cy busy"),
      ("bob", "SWAP", true, "ann busy, bob busy, cy busy"),
      ("dee", "DIAL cy", true, "ann busy, bob busy, cy busy, dee busy"),
      ("dee", "HANGUP", true, "ann busy, bob busy, cy busy"),
      ("bob", "MERGE", false, "ann busy, bob busy, cy busy"),
    ] {
      expect send(name, command).last() == "OK"
      expect not_free("ann") == if is_hidden { hidden } else { for_others }
      for other in ["bob", "cy", "desk"] { expect not_free(other) == for_others }
    }
  })
}

test "while a call is in the queue, WHO is hidden from a held caller, but not from the queued one" {
  with_office(["ann", "bob", "cy", "desk"], "--attendants desk", () => {
    connect("ann", "desk")
    (command, for_others) = each(
      ("HOLD", "ann busy, bob busy, desk ringing"),
      ("CONSULT cy", "ann busy, bob busy, cy ringing, desk busy"),
    )
    _ = send("desk", command)
    _ = send("bob", "OPERATOR")
    expect not_free("ann") == all_hidden
    expect not_free("bob") == for_others
  })
}

// ## Stopping

// Every name comes first once, and every two come in both orders.
const sign_in_orders: List<List<Text>> = [
  ["bob", "ann", "cy", "desk"],
  ["ann", "bob", "desk", "cy"],
  ["desk", "cy", "ann", "bob"],
  ["cy", "desk", "bob", "ann"],
]

test "a stop during a hold doesn't ring the fallback, or let her read the call" {
  with_office(each(sign_in_orders), () => {
    play("ann DIAL bob, bob ANSWER, bob HOLD")
    _ = receive("ann")
    send_sigterm()
    for name in ["ann", "bob"] { expect receive(name) == ["ENDED 1 gone", "BYE shutdown"] }
    expect receive("desk") == ["BYE shutdown"]

    restart(["ann", "desk"])
    expect ask("desk", "CALLS\nHISTORY 1") == ["OK", "ERR no_call"]
    expect ask("ann", "HISTORY 1") == [
      "EVENT dialing ann to=bob",
      "EVENT connected ann bob",
      "EVENT held ann by=bob",
      "EVENT ended gone",
      "OK",
    ]
  })
}

test "a stop doesn't pass a queued call to another attendant" {
  with_office(each(sign_in_orders), "--attendants desk,cy", () => {
    play("bob DIAL cy, cy ANSWER, ann OPERATOR")
    send_sigterm()
    expect receive("cy") == ["ENDED 1 gone", "BYE shutdown"]

    restart(["ann", "cy"])
    expect ask("cy", "HISTORY 2") == ["ERR no_call"]
    expect ask("ann", "HISTORY 2") == [
      "EVENT queued ann keeper=desk",
      "EVENT offering ann to=desk keeper=desk",
      "EVENT ended gone",
      "OK",
    ]
  })
}

// These leave call 1 at each of its stages.
const ways_to_stand: List<Text> = [
  "ann DIAL bob",
  "ann DIAL bob, bob ANSWER",
  "ann DIAL bob, bob ANSWER, bob HOLD",
  "ann DIAL bob, bob ANSWER, bob HOLD, bob HANGUP",
  "ann DIAL bob, bob ANSWER, bob CONSULT cy",
  "ann DIAL bob, bob ANSWER, bob CONSULT cy, cy ANSWER",
  "ann DIAL bob, bob ANSWER, bob CONSULT cy, cy ANSWER, bob SWAP",
  "ann DIAL bob, bob ANSWER, bob CONSULT cy, cy ANSWER, bob MERGE",
  "ann DIAL bob, bob ANSWER, bob TRANSFER cy",
  "ann DIAL bob, bob ANSWER, bob PARK",
  "ann OPERATOR",
  "ann OPERATOR, desk REJECT, cy REJECT",
]

test "wherever a call stands, a stop adds only its end to what anyone is told or can read" {
  set_time_limit(120s)
  with_office(each(sign_in_orders), "--attendants desk,cy", () => {
    play(each(ways_to_stand))
    names = ["ann", "bob", "cy", "desk"]
    for name in names { _ = receive(name) }

    has_part = names.map(name => send(name, "STATUS") != ["OK"])
    known = names.map(name => ask(name, "CALLS\nHISTORY 1"))
    send_sigterm()
    for at, name in names {
      expect receive(name).join(",")
        == if has_part[at] { "ENDED 1 gone,BYE shutdown" } else { "BYE shutdown" }
    }

    restart(names)
    for at, name in names {
      var expected = copy known[at]
      if expected.last() == "OK" { expected.insert(expected.size - 1, "EVENT ended gone") }
      expect ask(name, "CALLS\nHISTORY 1") == expected
    }
  })
}

test "a command that's still on its way at a stop gives nobody a part in a call" {
  set_time_limit(120s)
  with_office(each(sign_in_orders), "--attendants desk", () => {
    play("ann DIAL bob, bob ANSWER")
    set_disk_fault(:slow(1s))
    play("bob HOLD")
    (command, reply) = each(
      ("DIAL cy", "ERR away"),
      ("OPERATOR", "ERR away"),
      ("TRANSFER cy", "ERR no_call"),
      ("QUIT", "BYE quit"),
    )

    // Each phone is waiting for the disk when the stop comes, so it's still signed in.
    expect send("bob", "CALLS\n{command}") == []
    expect send("cy", "CALLS") == [] and send("desk", "CALLS") == []
    send_sigterm()
    expect receive("bob").has(reply)
    for name in ["cy", "desk"] { expect receive(name) == ["OK", "BYE shutdown"] }

    set_disk_fault(:ok)
    restart(["cy", "desk"])
    for name in ["cy", "desk"] { expect ask(name, "CALLS") == ["OK"] }
  })
}

// ## What a caller can find out

// Scripts that keep Ann on hold.
const consultations: List<Text> = [
  "bob CONSULT cy",
  "bob CONSULT cy, cy ANSWER, bob SAY secret, cy SAY secret, bob PRIVATE cy secret",
  "bob CONSULT cy, cy REJECT",
  "bob CONSULT cy, wait",
  "bob CONSULT cy, cy ANSWER, cy HANGUP, bob CONSULT dee, dee ANSWER",
  "bob CONSULT cy, cy ANSWER, cy QUIT",
  "bob CONSULT desk, desk ANSWER",
]

// Once Ann has left, the others go on to use the call in every way but parking it.
const carrying_on = "cy ANSWER, bob SAY secret, bob CONSULT dee, dee ANSWER, bob MERGE, bob HANGUP"

const ends_of_hold: List<Text> = [
  "ann HANGUP, {carrying_on}",
  "ann QUIT, {carrying_on}",
  "bob HANGUP, wait, wait",
  "bob QUIT, desk ANSWER",
  "bob CANCEL\nRESUME",
]

// Every command that might tell Ann something, and that leaves her on hold.
const questions = """
  STATUS
  CALLS
  HISTORY 1
  HISTORY 2
  LOT
  QUEUE
  READY
  WHO
  SAY hello?
  PRIVATE cy hello?
  PICKUP 1
  ANSWER 1
  REJECT 1
  RESUME 1
  SWAP 1
  CANCEL 1
  MERGE 1
  HANDOVER 1
  CONSULT ann
  CONSULT bob 1
  """

// Ann may only try these while she's waiting, since otherwise they'd be accepted.
const questions_on_hold =
  "DIAL cy\nOPERATOR\nHOLD\nPARK\nCONSULT cy\nCONSULT dee\nTRANSFER cy\nTRANSFER desk"

// Takes these steps on a new server, and returns all that Ann is sent. She asks her questions after
// each step. The network's delays differ by milliseconds from one server to the next, so each step
// begins on a whole second of a fixed timetable, and times are cut to the second. Once she has left
// the call, it counts in WHO as any other does, so the words for other people are then left out.
fn seen_by_ann(while_held: [Step], afterward: [Step], options: Str = "") -> List<Text> {
  var seen = List<Text>(), has_left = false
  with_office(staff, options, () => {
    var next_at = checkpoint().at.round_up(10_000)
    wait_until(next_at)
    connect("ann", "bob")
    for (steps, extra) in [(while_held, questions_on_hold), (afterward, "WHO")] {
      for step in steps {
        next_at += 2_000
        wait_until(next_at)
        match step {
          :send(name, lines) => {
            reply = send(name, lines)
            if name == "ann" { seen.append(reply) }
            if lines == "QUIT" {
              close(name)
              sign_in(name)
            }
          }
          :ring_out => next_at += 30_000
        }

        wait_until(next_at + 1_000)
        if step is :send("ann", "HANGUP" | "QUIT") { has_left = true }
        for line in send("ann", "{questions}\n{extra}") {
          is_public = has_left and line.starts_with("HERE ") and not line.starts_with("HERE ann ")
          seen.push(if is_public { line.cut_last(' ').0 } else { line })
        }
      }
    }
  })

  seen.map(
    line => line.words().map(word => if word.ends_with("Z") { word[..19] } else { word }).join(" ")
  )
}

fn as_plain_hold(consultation: [Step]) -> List<Step> {
  consultation.map(step => match step {
    :send("bob", lines) if lines.starts_with("CONSULT") => Step.send("bob", "HOLD")
    else => step
  })
}

test "nothing that a held caller can see tells a consultation from a plain hold" {
  set_time_limit(120s)
  (consultation, ending) = (steps_in(each(consultations)), steps_in(each(ends_of_hold)))
  seen = seen_by_ann(consultation, ending)
  expect seen == seen_by_ann(as_plain_hold(consultation), ending)
  expect seen.has("HELD 1 bob") and seen.any(line => line.ends_with("held ann by=bob"))
}

test "a caller who has gone on to the queue can't tell a consultation from a plain hold" {
  set_time_limit(120s)
  consultation = steps_in(each(consultations))
  ending = steps_in("bob QUIT, desk REJECT, eve REJECT, eve READY, eve ANSWER")
  seen = seen_by_ann(consultation, ending, "--attendants eve")
  expect seen == seen_by_ann(as_plain_hold(consultation), ending, "--attendants eve")
  expect seen.has("QUEUED 1 eve") and seen.has("CONNECTED 1 eve")
}

test "a call that's queued for the holder or the colleague doesn't give a consultation away" {
  set_time_limit(120s)
  options = "--attendants {each("bob", "cy")}"
  consultation = steps_in("bob CONSULT cy, eve OPERATOR, cy ANSWER 1, wait, wait")
  ending = steps_in("bob CANCEL 1\nRESUME 1")
  seen = seen_by_ann(consultation, ending, options)
  expect seen == seen_by_ann(as_plain_hold(consultation), ending, options)
  expect seen.has("PLACE 1 2 eve")
}

test "a held caller can't tell that her holder is asking someone in a second call" {
  second_call = steps_in("bob HOLD, bob DIAL cy, cy ANSWER, bob SAY secret, cy HANGUP")
  plain_hold = steps_in("bob HOLD, bob STATUS, cy STATUS, bob STATUS, cy STATUS")
  ending = steps_in("bob RESUME")
  seen = seen_by_ann(second_call, ending)
  expect seen == seen_by_ann(plain_hold, ending)
  expect seen.has("HELD 1 bob") and seen.has("CONNECTED 1 bob")
}

// These are places where NOTES.md says that privacy stops.
test "once a caller has left a consultation, WHO shows them the call that remains" {
  with_office(["ann", "bob", "cy"], () => {
    start_consultation()
    _ = send("ann", "HANGUP")
    expect not_free("ann") == "bob busy, cy busy"
  })
}

test "a parked call is public, even to a caller who left it during a consultation" {
  with_office(["ann", "bob", "cy"], () => {
    start_consultation()
    _ = send("ann", "HANGUP")
    _ = send("bob", "PARK")
    expect send("ann", "LOT") == ["SPOT 1 cy keeper=bob", "OK"]
    expect ask("ann", "HISTORY 1")[2..] == ["EVENT held ann by=bob", "EVENT ended hung_up", "OK"]
  })
}
