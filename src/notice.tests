fn told(before: Stage, after: Stage, cause: Cause, person: Name) -> List<Text> {
  for_change(before, after, cause, person).map(notice => notice.line(7))
}

test "each person is told their own side of a change" {
  ringing = Stage.dialing("ann", "bob")
  expect told(ringing, :talking("ann", "bob"), :answered, "ann") == ["CONNECTED 7 bob"]
  expect told(ringing, :talking("ann", "bob"), :answered, "bob") == ["CONNECTED 7 ann"]
  expect told(ringing, :ended, :rejected, "ann") == ["ENDED 7 rejected"]
  expect told(ringing, :ended, :rejected, "cy") == []
}
