const nobody = Cover { fallback: none, attendant: none }
const only_eve = Cover { fallback: none, attendant: "eve" }

fn Stage.then(self, event: Event) -> Stage {
  @after(event, Cover { fallback: "desk", attendant: none })
}

test "only the person who is rung can answer or reject" {
  ringing = dial("ann", "bob")
  expect ringing.then(:command("bob", :answer)) == :talking("ann", "bob")
  expect ringing.then(:command("bob", :reject)) == :ended
  expect ringing.then(:command("ann", each(:answer, :reject))) fails :not_now
  expect ringing.then(:command("cy", :answer)) fails :no_call
}

test "nobody can call themselves" { expect dial("ann", "ann") fails :same_call }

test "a call ends when either person hangs up or signs out" {
  talking = Stage.talking("ann", "bob")
  name: Name = each("ann", "bob")
  expect talking.then(:command(name, :hang_up)) == :ended
  expect talking.then(:sign_out(name)) == :ended
  expect talking.then(:sign_out("cy")) == talking
}

test "nobody listens until the call is answered" {
  expect dial("ann", "bob").listeners("ann") == []
  expect Stage.talking("ann", "bob").listeners("ann") == ["bob"]
  expect Stage.talking("ann", "bob").listeners("cy") == []
}

test "only the holder can take a caller off hold" {
  held = Stage.talking("ann", "bob").then(:command("bob", :hold))
  expect held == :held("ann", "bob")
  expect held.then(:command("ann", each(:resume, :hold, :answer))) fails :not_now
  expect held.then(:command("bob", :resume)) == :talking("ann", "bob")
}

test "a held caller rings the holder who hangs up, and then the fallback" {
  back = Stage.held("ann", "bob").then(:command("bob", :hang_up))
  expect back == :returning("ann", "bob", :hold)
  at_desk = back.then(each(:timeout, :sign_out("bob"), :command("bob", :reject)))
  expect at_desk == :returning("ann", "desk", :hold)
  expect at_desk.then(each(:timeout, :sign_out("desk"), :command("desk", :reject))) == :ended
}

test "a held call ends if its holder goes and nobody can stand in" {
  expect Stage.held("ann", "bob").after(:sign_out("bob"), nobody) == :ended
  expect Stage.held("desk", "bob").then(:sign_out("bob")) == :ended
  expect Stage.held("ann", "desk").then(:sign_out("desk")) == :ended
}

test "only the holder directs a consultation" {
  consultation: Stage = each(:consulting("ann", "bob", "cy"), :swapped("ann", "bob", "cy"))
  action: Action =
    each(:swap, :cancel, :merge, :hand_over, :transfer("dee"), :hold, :resume, :consult("dee"))
  expect consultation.then(:command(each("ann", "cy"), action)) fails :not_now
}

test "nobody in a call can be consulted about it" {
  expect Stage.talking("ann", "bob")
    .then(:command("bob", :consult(each("ann", "bob")))) fails :same_call
}

test "a caller stays on hold when the colleague leaves" {
  consultation: Stage = each(:asking("ann", "bob", "cy"), :consulting("ann", "bob", "cy"))
  expect consultation.then(:sign_out("cy")) == :held("ann", "bob")
}

test "the others carry on when the caller hangs up" {
  hang_up = Event.command("ann", :hang_up)
  expect Stage.asking("ann", "bob", "cy").then(hang_up) == :dialing("bob", "cy")
  expect Stage.consulting("ann", "bob", "cy").then(hang_up) == :talking("bob", "cy")
  expect Stage.swapped("ann", "bob", "cy").then(hang_up) == :held("cy", "bob")
}

test "after a swap, it's the colleague who rings back, but the caller who goes to the fallback" {
  swapped = Stage.swapped("ann", "bob", "cy")
  expect swapped.then(:command("bob", :hang_up)) == :returning("cy", "bob", :hold)
  expect swapped.then(:sign_out("bob")) == :returning("ann", "desk", :hold)
}

test "when one of three leaves, the other two stay connected" {
  conference = Stage.conference("ann", "bob", "cy")
  expect conference.then(:command("ann", :hang_up)) == :talking("bob", "cy")
  expect conference.then(:command("bob", :hang_up)) == :talking("ann", "cy")
  expect conference.then(:sign_out("cy")) == :talking("ann", "bob")
}

test "a transfer that fails returns to its sender, or to the fallback if they've gone" {
  sent = Stage.talking("ann", "bob").then(:command("bob", :transfer("cy")))
  failure: Event = each(:timeout, :command("cy", :reject), :sign_out("cy"))
  expect sent.then(failure) == :returning("ann", "bob", :transfer)
  expect sent.then(:sign_out("bob")).then(failure) == :returning("ann", "desk", :transfer)
  expect sent.then(:sign_out("bob")).after(failure, nobody) == :ended
}

test "handing over before the colleague answers is a transfer, and their ring goes on" {
  asking = Stage.asking("ann", "bob", "cy")
  sent = asking.then(:command("bob", :hand_over))
  expect sent == :transferring("ann", "cy", "bob")
  expect sent.timer() == asking.timer()
}

test "anyone but the caller can pick up a parked call, and no other kind" {
  parked = Stage.talking("ann", "bob").then(:command("bob", :park))
  name: Name = each("bob", "cy")
  expect parked.then(:command(name, :pick_up)) == :talking("ann", name)
  expect parked.then(:command("ann", :pick_up)) fails :not_now
  expect Stage.held("ann", "bob").then(:command("cy", :pick_up)) fails :no_call
}

test "a parked call ends if its keeper goes and nobody can stand in" {
  expect Stage.parked("ann", "bob").after(:sign_out("bob"), nobody) == :ended
}

test "a call that no fallback takes joins the queue, unless it was only dialed" {
  waiting: Stage = each(
    :held("ann", "bob"),
    :swapped("ann", "bob", "cy"),
    :transferring("ann", "bob", none),
    :parked("ann", "bob"),
    :returning("ann", "bob", :park),
  )
  expect waiting.after(:sign_out("bob"), only_eve) == :queued("ann", "eve")
  expect waiting.after(:sign_out("bob"), Cover { ..only_eve, fallback: "desk" })
    == waiting.then(:sign_out("bob"))
  expect dial("ann", "bob").after(:timeout, only_eve) == :ended
}

test "a keeper can't act on a queued call unless it rings them" {
  queued = Stage.queued("ann", "desk")
  call = each(queued, queued.then(:offer("eve")))
  action: Action = each(:answer, :reject, :hang_up, :pick_up, :resume, :park, :transfer("cy"))
  expect call.then(:command("desk", action)) fails :not_now
  expect queued.then(:offer("desk")).then(:command("desk", :answer)) == :talking("ann", "desk")
}

test "a ring that fails leaves the keeper, and a keeper who goes leaves the ring" {
  ringing = Stage.offering("ann", "cy", "desk")
  failure: Event = each(:timeout, :command("cy", :reject), :sign_out("cy"))
  expect ringing.after(failure, only_eve) == :queued("ann", "desk")
  expect ringing.after(:sign_out("desk"), only_eve) == :offering("ann", "cy", "eve")
}
