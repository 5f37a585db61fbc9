// Parses the lines that clients send. README.md describes the protocol.
import ./name { Name }
import ./refusal { Refusal }
import ./stage { Action }

pub type Command =
  | dial(callee: Name)
  | operator
  | ready
  | act(action: Action, call_id: Int?)
  | say(text: Text, only_to: Name?)
  | calls(before_id: Int?)
  | history(call_id: Int)
  | status
  | lot
  | queue
  | who
  | quit

// `READY` is limited since it can start the queue's next ring, however often the last was rejected.
pub fn Command.is_limited(self) -> Bool {
  self is :dial(_) | :operator | :ready or (self is :act(action, _) and action.starts_a_wait())
}

// Returns the token in a connection's first line.
pub fn parse_hello(line: [u8]) -> Text? {
  [verb, token] = (try line.utf8()).words().list() else return none
  if verb.equals_no_case_ascii("HELLO") { token } else { none }
}

pub fn parse(line: [u8]) -> Command {
  (verb, rest) = first_word(line.utf8() else fail Refusal.bad_arguments)
  match verb.upper_ascii() {
    "DIAL" => :dial(name_in(rest))
    "OPERATOR" => bare(:operator, rest)
    "READY" => bare(:ready, rest)
    "ANSWER" => :act(:answer, optional_call_id(rest))
    "REJECT" => :act(:reject, optional_call_id(rest))
    "HANGUP" => :act(:hang_up, optional_call_id(rest))
    "HOLD" => :act(:hold, optional_call_id(rest))
    "RESUME" => :act(:resume, optional_call_id(rest))
    "CONSULT" => {
      (name, call_id) = first_word(rest)
      :act(:consult(name_in(name)), optional_call_id(call_id))
    }
    "SWAP" => :act(:swap, optional_call_id(rest))
    "CANCEL" => :act(:cancel, optional_call_id(rest))
    "MERGE" => :act(:merge, optional_call_id(rest))
    "HANDOVER" => :act(:hand_over, optional_call_id(rest))
    "TRANSFER" => {
      (name, call_id) = first_word(rest)
      :act(:transfer(name_in(name)), optional_call_id(call_id))
    }
    "PARK" => :act(:park, optional_call_id(rest))
    "PICKUP" => :act(:pick_up, call_id_in(rest))
    "SAY" => :say(speech(rest), none)
    "PRIVATE" => {
      (name, text) = first_word(rest)
      :say(speech(text), name_in(name))
    }
    "CALLS" => :calls(optional_call_id(rest))
    "HISTORY" => :history(call_id_in(rest))
    "STATUS" => bare(:status, rest)
    "LOT" => bare(:lot, rest)
    "QUEUE" => bare(:queue, rest)
    "WHO" => bare(:who, rest)
    "QUIT" => bare(:quit, rest)
    else => fail Refusal.unknown_command
  }
}

// Returns the first word, and everything after the one space that follows it.
fn first_word(text: Str) -> (Str, Str) {
  (word, rest) = text.trim_start().cut(' ')
  (word, rest else "")
}

fn bare(command: Command, rest: Str) -> Command {
  if not rest.is_blank() { fail Refusal.bad_arguments }
  command
}

fn name_in(text: Str) -> Name { Name.of(text.trim()) else fail Refusal.bad_arguments }

fn call_id_in(text: Str) -> Int { text.trim().parse_digits(10) else fail Refusal.bad_arguments }

fn optional_call_id(text: Str) -> Int? {
  if text.is_blank() { none } else { call_id_in(text) }
}

// With a control character, such as CR, part of a line could pass for a notice from the server.
fn speech(text: Str) -> Text {
  if text.is_empty() { fail Refusal.bad_arguments }
  for char in text.chars {
    if char.is_unsafe_to_print() { fail Refusal.bad_arguments }
  }

  text
}
