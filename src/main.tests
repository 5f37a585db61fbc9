// The helpers for the tests in scenes/, which run the real main on a simulated network and clock.
// Each connection has the name of its extension, unless a test gives it another.
import server/scenarios { checkpoint, close, start, wait, write_bytes }

with scenarios

pub const staff: List<Text> = ["ann", "bob", "cy", "dee", "desk", "eve"]

// ## Starting the server

pub fn token(name: Str) -> Text { "the-secret-token-of-{name}" }

// Starts the server with Desk as its fallback and any further options, signs these extensions in
// in this order, and runs `scenario`.
pub fn with_office(names: [Text], options: Str = "", scenario: fn()) {
  tokens = staff.map(name => "{name}:{token(name)}").join(",")
  settings = "TOKENS={tokens} --listen 127.0.0.1:8090 --fallback desk {options}"
  scenarios.run(main, settings: settings.words().list(), () => {
    for name in names { sign_in(name) }
    scenario()
  })
}

pub fn sign_in(name: Str) { expect send(name, "HELLO {token(name)}") == ["OK {name}"] }

// Starts a server that has stopped, and signs these extensions in again.
pub fn restart(names: [Str]) {
  start([])
  for name in names {
    close(name)
    sign_in(name)
  }
}

// ## Using a phone

// Sends a line, and returns the lines that arrive, including any that were already waiting.
pub fn send(connection: Str, line: Str) -> List<Text> { exchange(connection, "{line}\n") }

pub fn receive(connection: Str) -> List<Text> { exchange(connection, "") }

pub fn exchange(connection: Str, bytes: [u8]) -> List<Text> {
  write_bytes(connection, bytes, 200ms).bytes().utf8_lossy().lines().map(line => "{line}")
}

// Checks that a phone is sent nothing for about this long, and returns what it's sent then.
pub fn receive_after(time: Duration, name: Str) -> List<Text> {
  wait(time - 3s)
  expect receive(name) == []
  wait(3s)
  receive(name)
}

// Waits until the server's date is this many milliseconds, as `checkpoint().at` gives it.
pub fn wait_until(ms: Int) { wait(Duration.from_ms(ms - checkpoint().at)) }

// Sends a command that lists the history, and leaves the times out of its reply.
pub fn ask(name: Str, command: Str) -> List<Text> {
  without_times(write_bytes(name, "{command}\n", 5s).bytes())
}

// Sends lines, and reads on through pauses until `last` has arrived or the time is up.
pub fn ask_until(name: Str, lines: Str, last: Str, time: Duration) -> List<Text> {
  reply = scenarios.write_bytes_until(name, lines, time, so_far => so_far.bytes().contains(last))
  without_times(reply.bytes())
}

fn without_times(reply: [u8]) -> List<Text> {
  reply.utf8_lossy()
    .lines()
    .map(line => line.words().filter(word => not word.ends_with("Z")).join(" "))
}

// Asks WHO, and returns each line that doesn't say `free`, as in "ann busy, bob ringing".
pub fn not_free(asker: Str) -> Text {
  _ = receive(asker)
  reply = send(asker, "WHO")
  expect reply.last() == "OK"
  reply[..reply.size - 1]
    .filter(line => not line.ends_with(" free"))
    .map(line => "{line.trim_prefix("HERE ")}")
    .join(", ")
}

// ## Setting a call up

// Connects two extensions, and reads their notices.
pub fn connect(caller: Str, callee: Str) {
  expect send(caller, "DIAL {callee}").last() == "OK"
  expect send(callee, "ANSWER").last() == "OK"
  _ = receive(caller)
}

// Ann calls Bob, who puts her on hold and gets Cy on the line.
pub fn start_consultation() {
  connect("ann", "bob")
  expect send("bob", "CONSULT cy") == ["CALLING 1 cy holding=ann", "OK"]
  expect send("cy", "ANSWER") == ["RING 1 bob for=consultation", "CONNECTED 1 bob", "OK"]
  expect receive("bob") == ["CONNECTED 1 cy holding=ann"]
  expect receive("ann") == ["HELD 1 bob"]
}

pub type Step = send(name: Text, lines: Text) | ring_out

// Reads a script, such as "bob CONSULT cy, wait". Each step is a name and what they send, or else
// "wait", which lets a phone ring out.
pub fn steps_in(script: Str) -> List<Step> {
  script.split_text(", ").map(step => {
    if step == "wait" { return Step.ring_out }
    (name, lines) = step.cut(' ')
    Step.send(name, lines else panic("a step has a name and a command"))
  })
}

// Takes each step of a script. Its commands have to be accepted.
pub fn play(script: Str) {
  for step in steps_in(script) {
    match step {
      :send(name, lines) => expect send(name, lines).last() is some("OK" | "BYE quit")
      :ring_out => wait(30s)
    }
  }
}
