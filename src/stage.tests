test "only the person who is rung can answer or reject" {
  ringing = dial("ann", "bob")
  expect ringing.after(:command("bob", :answer)) == :talking("ann", "bob")
  expect ringing.after(:command("bob", :reject)) == :ended
  expect ringing.after(:command("ann", each(:answer, :reject))) fails :not_now
  expect ringing.after(:command("cy", :answer)) fails :no_call
}

test "nobody can call themselves" { expect dial("ann", "ann") fails :same_call }

test "a call ends when either person hangs up or signs out" {
  talking = Stage.talking("ann", "bob")
  name: Name = each("ann", "bob")
  expect talking.after(:command(name, :hang_up)) == :ended
  expect talking.after(:sign_out(name)) == :ended
  expect talking.after(:sign_out("cy")) == talking
}

test "nobody listens until the call is answered" {
  expect dial("ann", "bob").listeners("ann") == []
  expect Stage.talking("ann", "bob").listeners("ann") == ["bob"]
  expect Stage.talking("ann", "bob").listeners("cy") == []
}
