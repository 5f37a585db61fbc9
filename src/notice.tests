fn told(before: Stage, after: Stage, cause: Cause, person: Name) -> List<Text> {
  for_change(before, after, cause, person).map(notice => notice.line(7))
}

test "each person is told their own side of a change" {
  ringing = Stage.dialing("ann", "bob")
  expect told(ringing, :talking("ann", "bob"), :answered, "ann") == ["CONNECTED 7 bob"]
  expect told(ringing, :talking("ann", "bob"), :answered, "bob") == ["CONNECTED 7 ann"]
  expect told(ringing, :ended, :rejected, "ann") == ["ENDED 7 rejected"]
  expect told(ringing, :ended, :rejected, "cy") == []
}

test "a keeper is only told of a ring from the queue if it's for them" {
  queued = Stage.queued("ann", "desk")
  expect told(:ended, queued, :moved, "ann") == ["QUEUED 7 desk"]
  expect told(:ended, queued, :moved, "desk") == ["QUEUING 7 ann"]
  expect told(queued, :offering("ann", "eve", "desk"), :moved, "ann") == ["WAITING 7 eve"]
  expect told(queued, :offering("ann", "eve", "desk"), :moved, "desk") == []
  expect told(queued, :offering("ann", "desk", "desk"), :moved, "desk") == ["RING 7 ann for=queue"]
}
