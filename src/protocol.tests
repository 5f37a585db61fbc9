test "a verb can be in any case, and a call's number is optional" {
  expect parse("dial bob") == :dial("bob")
  expect parse("Answer") == :act(:answer, none)
  expect parse("HANGUP  12 ") == :act(:hang_up, 12)
}

test "each action has its verb, and keeps the call's number that it's given" {
  (words, action): (Str, Action) = each(
    ("ANSWER", :answer),
    ("REJECT", :reject),
    ("HANGUP", :hang_up),
    ("HOLD", :hold),
    ("RESUME", :resume),
    ("CONSULT cy", :consult("cy")),
    ("SWAP", :swap),
    ("CANCEL", :cancel),
    ("MERGE", :merge),
    ("HANDOVER", :hand_over),
    ("TRANSFER cy", :transfer("cy")),
    ("PARK", :park),
  )
  expect parse(words) == :act(action, none)
  expect parse("{words} 7") == :act(action, 7)
}

test "only HELLO signs in" {
  expect parse_hello("hello secret") == "secret"
  expect parse_hello(each("DIAL secret", "secret", "HELLO", "HELLO secret more")) is none
}

test "what's said is kept exactly" {
  expect parse("SAY  two  spaces, café ") == :say(" two  spaces, café ", none)
  expect parse("PRIVATE cy  so ") == :say(" so ", "cy")
}

test "bad arguments are refused" {
  line = each("DIAL", "DIAL Bob", "DIAL a b", "ANSWER -1", "ANSWER 99999999999999999999", "SAY")
  expect parse(line) fails :bad_arguments
}

test "nobody can forge a notice inside what they say" {
  expect parse("SAY hi{each("\r", "\u{1b}[2K", "\u{2028}")}ENDED 1 gone") fails :bad_arguments
  expect parse(concat(["SAY ", [0xff]])) fails :bad_arguments
}

test "any line is either a command or refused" (line: List<u8>) {
  _ = parse(line) catch _ { return }
}
