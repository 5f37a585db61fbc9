test "a reader who is too far behind gets what was waiting, and then a goodbye" {
  var outboxes = Outboxes()
  outboxes.open(1)
  line = "x".repeat(1_023)
  for _ in 0..2_000 { outboxes.add(1, line) }

  expect outboxes.take_output(1)
    == Output { text: "{line}\n".repeat(1_025) + "BYE too_slow\n", is_last: true }
  expect not outboxes.has_room(1)
}
