// Signing in and out, and how lines are read.
import server/scenarios { checkpoint, close, send_sigterm, wait, write_bytes }
import /src/main { exchange, receive, send, token, with_office }

with scenarios

test "an extension is listed until it quits or disconnects" {
  with_office(["bob", "ann", "cy"], () => {
    wait(5m)
    expect send("ann", "who") == ["HERE ann free", "HERE bob free", "HERE cy free", "OK"]
    expect send("bob", "QUIT") == ["BYE quit"]
    close("cy")
    expect send("ann", "WHO") == ["HERE ann free", "OK"]
  })
}

test "a stranger gets one try, and none of their commands is run" {
  with_office([], () => {
    (first_line, goodbye) = each(("HELLO guess", "BYE bad_token\n"), ("WHO", "BYE hello_first\n"))
    reply = write_bytes("stranger", "{first_line}\nHELLO {token("ann")}\nWHO\n", 1s)
    expect reply.bytes() == goodbye
    expect reply.is_closed()
  })
}

test "a bad line is refused, and the session goes on" {
  with_office(["ann"], () => {
    expect send("ann", "WHOM") == ["ERR unknown_command"]
    expect send("ann", "WHO else") == ["ERR bad_arguments"]
    expect send("ann", "x".repeat(5_000)) == ["ERR too_long"]
    expect send("ann", "WHO\r") == ["HERE ann free", "OK"]
  })
}

test "a stranger has 30 seconds to sign in, whether they're silent or send a byte at a time" {
  with_office([], () => {
    drip = each("", "x")
    for _ in 0..3 { expect not write_bytes("stranger", drip, 9s).is_closed() }

    reply = write_bytes("stranger", drip, 9s)
    expect reply.bytes() == "BYE idle\n" and reply.is_closed()
  })
}

test "once signed in, an extension can take as long as it likes over a line" {
  with_office(["ann"], () => {
    expect exchange("ann", "WH") == []
    wait(5m)
    expect send("ann", "O") == ["HERE ann free", "OK"]
  })
}

test "a line can have 4,096 bytes, and no more" {
  with_office(["ann"], () => {
    expect send("ann", "WHO".pad_end(4_096)) == ["HERE ann free", "OK"]
    expect send("ann", "WHO".pad_end(4_097)) == ["ERR too_long"]
  })
}

test "a second sign-in replaces the first" {
  with_office(["ann"], () => {
    expect send("laptop", "HELLO {token("ann")}") == ["OK ann"]
    reply = write_bytes("ann", "", 1s)
    expect reply.bytes() == "BYE replaced\n" and reply.is_closed()
    expect send("laptop", "WHO") == ["HERE ann free", "OK"]
  })
}

test "a shutdown doesn't wait for an idle extension" {
  with_office(["ann"], () => {
    since = checkpoint()
    send_sigterm()
    expect since.exit_codes() == [0]
    expect checkpoint().at - since.at < 1000
    expect receive("ann") == ["BYE shutdown"]
  })
}
