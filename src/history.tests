// Returns what one person sees of these stages, without the times.
fn shown_to(person: Name, stages: [Stage]) -> List<Text> {
  var reader = Reader(person), lines = List<Text>()
  for stage in stages {
    line = reader.read(Entry { at: Moment.epoch(), stage, cause: :hung_up }) else continue
    lines.push(line.cut(' ').1 else panic("a line begins with its time"))
  }

  lines
}

test "a failed consultation leaves no trace for the caller, or for a later colleague" {
  stages: List<Stage> = [
    :held("ann", "bob"),
    :asking("ann", "bob", "cy"),
    :consulting("ann", "bob", "cy"),
    :held("ann", "bob"),
    :asking("ann", "bob", "dee"),
  ]
  expect shown_to("ann", stages) == ["held ann by=bob"]
  expect shown_to("dee", stages) == ["held ann by=bob", "dialing bob to=dee holding=ann"]
  expect shown_to("bob", stages).size == 5
}

test "a caller who hangs up on hold doesn't see the others carry on" {
  stages: List<Stage> = [
    :consulting("ann", "bob", "cy"),
    :talking("bob", "cy"),
    :parked("cy", "bob"),
    :ended,
  ]
  expect shown_to("ann", stages) == ["held ann by=bob", "ended hung_up"]
}

test "a caller who is brought back sees the call again from there" {
  stages: List<Stage> = [
    :swapped("ann", "bob", "cy"),
    :held("cy", "bob"),
    :transferring("cy", "ann", "bob"),
  ]
  expect shown_to("ann", stages)
    == ["connected ann bob", "ended hung_up", "transferring cy to=ann by=bob"]
}

test "the end of a call says why it ended" {
  cause = each(Cause.all)
  var reader = Reader("ann")
  expect reader.read(Entry { at: Moment.epoch(), stage: :ended, cause })
    == "{Moment.epoch()} ended {cause.name}"
}

test "a queued call's lines name its keeper, and whom it rang" {
  expect shown_to("ann", [:queued("ann", "desk"), :offering("ann", "eve", "desk")])
    == ["queued ann keeper=desk", "offering ann to=eve keeper=desk"]
}
