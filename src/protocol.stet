// Parses the lines that clients send. README.md describes the protocol.
import ./refusal { Refusal }

pub type Command = who | quit

// Returns the token in a connection's first line.
pub fn parse_hello(line: [u8]) -> Text? {
  [verb, token] = (try line.utf8()).words().list() else return none
  if verb.equals_no_case_ascii("HELLO") { token } else { none }
}

pub fn parse(line: [u8]) -> Command {
  text = line.utf8() else fail Refusal.bad_arguments
  (verb, rest) = text.cut(' ')
  words = (rest else "").words().list()
  match verb.upper_ascii() {
    "WHO" => bare(:who, words)
    "QUIT" => bare(:quit, words)
    else => fail Refusal.unknown_command
  }
}

fn bare(command: Command, words: [Str]) -> Command {
  if not words.is_empty() { fail Refusal.bad_arguments }
  command
}
