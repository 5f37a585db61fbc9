// What a held caller can find out about a consultation.
import server/scenarios { checkpoint, close }
import /src/main {
  Step, ask, connect, not_free, send, sign_in, staff, start_consultation, steps_in, wait_until,
  with_office,
}

with scenarios

// Scripts that keep Ann on hold.
const consultations: List<Text> = [
  "bob CONSULT cy",
  "bob CONSULT cy, cy ANSWER, bob SAY secret, cy SAY secret, bob PRIVATE cy secret",
  "bob CONSULT cy, cy REJECT",
  "bob CONSULT cy, wait",
  "bob CONSULT cy, cy ANSWER, cy HANGUP, bob CONSULT dee, dee ANSWER",
  "bob CONSULT cy, cy ANSWER, cy QUIT",
  "bob CONSULT desk, desk ANSWER",
]

// Once Ann has left, the others go on to use the call in every way but parking it.
const carrying_on = "cy ANSWER, bob SAY secret, bob CONSULT dee, dee ANSWER, bob MERGE, bob HANGUP"

const ends_of_hold: List<Text> = [
  "ann HANGUP, {carrying_on}",
  "ann QUIT, {carrying_on}",
  "bob HANGUP, wait, wait",
  "bob QUIT, desk ANSWER",
  "bob CANCEL\nRESUME",
]

// Every command that might tell Ann something, and that leaves her on hold.
const questions = """
  STATUS
  CALLS
  HISTORY 1
  HISTORY 2
  LOT
  QUEUE
  READY
  WHO
  SAY hello?
  PRIVATE cy hello?
  PICKUP 1
  ANSWER 1
  REJECT 1
  RESUME 1
  SWAP 1
  CANCEL 1
  MERGE 1
  HANDOVER 1
  CONSULT ann
  CONSULT bob 1
  """

// Ann may only try these while she's waiting, since otherwise they'd be accepted.
const questions_on_hold =
  "DIAL cy\nOPERATOR\nHOLD\nPARK\nCONSULT cy\nCONSULT dee\nTRANSFER cy\nTRANSFER desk"

// Takes these steps on a new server, and returns all that Ann is sent. She asks her questions after
// each step. The network's delays differ by milliseconds from one server to the next, so each step
// begins on a whole second of a fixed timetable, and times are cut to the second. Once she has left
// the call, it counts in WHO as any other does, so the words for other people are then left out.
fn seen_by_ann(while_held: [Step], afterward: [Step], options: Str = "") -> List<Text> {
  var seen = List<Text>(), has_left = false
  with_office(staff, options, () => {
    var next_at = checkpoint().at.round_up(10_000)
    wait_until(next_at)
    connect("ann", "bob")
    for (steps, extra) in [(while_held, questions_on_hold), (afterward, "WHO")] {
      for step in steps {
        next_at += 2_000
        wait_until(next_at)
        match step {
          :send(name, lines) => {
            reply = send(name, lines)
            if name == "ann" { seen.append(reply) }
            if lines == "QUIT" {
              close(name)
              sign_in(name)
            }
          }
          :ring_out => next_at += 30_000
        }

        wait_until(next_at + 1_000)
        if step is :send("ann", "HANGUP" | "QUIT") { has_left = true }
        for line in send("ann", "{questions}\n{extra}") {
          is_public = has_left and line.starts_with("HERE ") and not line.starts_with("HERE ann ")
          seen.push(if is_public { line.cut_last(' ').0 } else { line })
        }
      }
    }
  })

  seen.map(
    line => line.words().map(word => if word.ends_with("Z") { word[..19] } else { word }).join(" ")
  )
}

fn as_plain_hold(consultation: [Step]) -> List<Step> {
  consultation.map(step => match step {
    :send("bob", lines) if lines.starts_with("CONSULT") => Step.send("bob", "HOLD")
    else => step
  })
}

test "nothing that a held caller can see tells a consultation from a plain hold" {
  set_time_limit(120s)
  (consultation, ending) = (steps_in(each(consultations)), steps_in(each(ends_of_hold)))
  seen = seen_by_ann(consultation, ending)
  expect seen == seen_by_ann(as_plain_hold(consultation), ending)
  expect seen.has("HELD 1 bob") and seen.any(line => line.ends_with("held ann by=bob"))
}

test "a caller who has gone on to the queue can't tell a consultation from a plain hold" {
  set_time_limit(120s)
  consultation = steps_in(each(consultations))
  ending = steps_in("bob QUIT, desk REJECT, eve REJECT, eve READY, eve ANSWER")
  seen = seen_by_ann(consultation, ending, "--attendants eve")
  expect seen == seen_by_ann(as_plain_hold(consultation), ending, "--attendants eve")
  expect seen.has("QUEUED 1 eve") and seen.has("CONNECTED 1 eve")
}

test "a call that's queued for the holder or the colleague doesn't give a consultation away" {
  set_time_limit(120s)
  options = "--attendants {each("bob", "cy")}"
  consultation = steps_in("bob CONSULT cy, eve OPERATOR, cy ANSWER 1, wait, wait")
  ending = steps_in("bob CANCEL 1\nRESUME 1")
  seen = seen_by_ann(consultation, ending, options)
  expect seen == seen_by_ann(as_plain_hold(consultation), ending, options)
  expect seen.has("PLACE 1 2 eve")
}

test "a held caller can't tell that her holder is asking someone in a second call" {
  second_call = steps_in("bob HOLD, bob DIAL cy, cy ANSWER, bob SAY secret, cy HANGUP")
  plain_hold = steps_in("bob HOLD, bob STATUS, cy STATUS, bob STATUS, cy STATUS")
  ending = steps_in("bob RESUME")
  seen = seen_by_ann(second_call, ending)
  expect seen == seen_by_ann(plain_hold, ending)
  expect seen.has("HELD 1 bob") and seen.has("CONNECTED 1 bob")
}

// These are places where NOTES.md says that privacy stops.
test "once a caller has left a consultation, WHO shows them the call that remains" {
  with_office(["ann", "bob", "cy"], () => {
    start_consultation()
    _ = send("ann", "HANGUP")
    expect not_free("ann") == "bob busy, cy busy"
  })
}

test "a parked call is public, even to a caller who left it during a consultation" {
  with_office(["ann", "bob", "cy"], () => {
    start_consultation()
    _ = send("ann", "HANGUP")
    _ = send("bob", "PARK")
    expect send("ann", "LOT") == ["SPOT 1 cy keeper=bob", "OK"]
    expect ask("ann", "HISTORY 1")[2..] == ["EVENT held ann by=bob", "EVENT ended hung_up", "OK"]
  })
}
