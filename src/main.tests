// These tests run the real main on a simulated network and clock. Each connection has the name of
// its extension.
import server/scenarios { checkpoint, close, send_sigterm, wait, write_bytes }

with scenarios

const staff: List<Text> = ["ann", "bob", "cy", "dee", "desk"]

fn token(name: Str) -> Text { "the-secret-token-of-{name}" }

// Starts the server, signs these extensions in, and runs `scenario`.
fn with_office(names: [Str], scenario: fn()) {
  tokens = staff.map(name => "{name}:{token(name)}").join(",")
  scenarios.run(main, settings: ["--listen", "127.0.0.1:8090", "TOKENS={tokens}"], () => {
    for name in names { sign_in(name) }
    scenario()
  })
}

fn sign_in(name: Str) { expect send(name, "HELLO {token(name)}") == ["OK {name}"] }

// Sends a line, and returns the lines that arrive, including any that were already waiting.
fn send(connection: Str, line: Str) -> List<Text> { exchange(connection, "{line}\n") }

fn receive(connection: Str) -> List<Text> { exchange(connection, "") }

fn exchange(connection: Str, bytes: [u8]) -> List<Text> {
  write_bytes(connection, bytes, 200ms).bytes().utf8_lossy().lines().map(line => "{line}")
}

// ## Sessions

test "an extension is listed until it quits or disconnects" {
  with_office(["bob", "ann", "cy"], () => {
    wait(5m)
    expect send("ann", "who") == ["HERE ann", "HERE bob", "HERE cy", "OK"]
    expect send("bob", "QUIT") == ["BYE quit"]
    close("cy")
    expect send("ann", "WHO") == ["HERE ann", "OK"]
  })
}

test "a stranger gets one try, and none of their commands is run" {
  with_office([], () => {
    (first_line, goodbye) = each(("HELLO guess", "BYE bad_token\n"), ("WHO", "BYE hello_first\n"))
    reply = write_bytes("stranger", "{first_line}\nHELLO {token("ann")}\nWHO\n", 1s)
    expect reply.bytes() == goodbye
    expect reply.is_closed()
  })
}

test "a bad line is refused, and the session goes on" {
  with_office(["ann"], () => {
    expect send("ann", "WHOM") == ["ERR unknown_command"]
    expect send("ann", "WHO else") == ["ERR bad_arguments"]
    expect send("ann", "x".repeat(5_000)) == ["ERR too_long"]
    expect send("ann", "WHO\r") == ["HERE ann", "OK"]
  })
}

test "a second sign-in replaces the first" {
  with_office(["ann"], () => {
    expect send("laptop", "HELLO {token("ann")}") == ["OK ann"]
    expect send("ann", "WHO") == ["ERR signed_out"]
    close("ann")
    expect send("laptop", "WHO") == ["HERE ann", "OK"]
  })
}

test "a shutdown doesn't wait for an idle extension" {
  with_office(["ann"], () => {
    since = checkpoint()
    send_sigterm()
    expect since.exit_codes() == [0]
    expect checkpoint().at - since.at < 1000
    expect receive("ann") == ["BYE shutdown"]
  })
}
