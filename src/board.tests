// Has five extensions do random things, and checks the rules in NOTES.md after every step. The
// checks use only the lines that each extension was sent, and none of the board's own reasoning.
import random
import ./history { Reader }

const staff: List<Name> = ["ann", "bob", "cy", "dee", "desk"]

data Phone {
  session: Session,
  // The words of the latest notice about each call, without its number, and the oldest call first.
  screen: Map<Int, List<Text>> = Map(),
  heard: List<Text> = [],
  rung_for: List<Int> = [],  // a call's number for each time that it began to ring
  last_on_line: Int? = none,
}

// One person's copy of a call's history, and the words of its latest line, without the time.
data Copybook { reader: Reader, latest: List<Text> = [] }

// `readers` are the people whom the records let read it.
data History { copies: Map<Name, Copybook>, readers: Set<Name> = Set(), size: Int = 0 }

fn new_board(take attendants: List<Name>) -> Board {
  Board(
    Policy {
      fallback: "desk",
      attendants: Frozen.of(attendants),
      ring_time: 30s,
      park_time: 2m,
      queue_time: 1m,
    },
    0,
  )
}

// What a random run has to come across, or it would have checked too little.
type Milestone =
  | third_person_answered
  | invitee_did_not_come
  | parked
  | queued
  | colleague_rung
  | sender_gone
  | returned

// `words` are those of a notice, or of a history's line after its time.
fn milestone_in(words: [Str]) -> Milestone? {
  match words {
    ["CONNECTED", _id, _other, _third] => :third_person_answered
    ["UNANSWERED", _id, _invitee, _why] => :invitee_did_not_come
    ["KEEPING", _id, _caller] => :parked
    ["QUEUED", _id, _keeper] => :queued
    ["dialing", _holder, _to, _holding] => :colleague_rung
    ["transferring", _caller, _to] => :sender_gone
    ["returning", _caller, _to, _from] => :returned
    else => none
  }
}

type Office {
  board: Board = new_board([]),
  phones: Map<Name, Phone> = Map(),
  histories: Map<Int, History> = Map(),  // for the calls that haven't ended
  new_records: List<Record> = [],
  milestones: Set<Milestone> = Set(),
}

fn Phone.read_notice(edit self, line: Str) {
  words = line.words().map(word => "{word}")
  call_id = words[1].to_int() else panic("a notice has a call's number")
  if words[0] == "RING" and not @is_ringing(call_id) { @rung_for.push(call_id) }
  match words[0] {
    "SAID" => @heard.push(line)
    "UNANSWERED" => {}
    "ENDED" => {
      expect @screen.has(call_id)
      @screen.retain((id, _) => id != call_id)
    }
    else => @screen[call_id] = [words[0]] + words[2..]
  }

  if @calls_on_line().has(call_id) { @last_on_line = call_id }
  if @screen.is_empty() { @rung_for.clear() }
}

fn Phone.is_ringing(self, call_id: Int) -> Bool {
  @screen.get(call_id) is some(words) and words[0] == "RING"
}

fn Phone.is_holding(self, call_id: Int) -> Bool {
  words = @screen.get(call_id) else return false
  words[0] == "HOLDING" or words.any(word => word.starts_with("holding="))
}

// The call that someone who has read README.md means, if they give no number.
fn Phone.call_meant(self, action: Action) -> Int? {
  match action {
    :answer | :reject => @screen.keys()
      .filter(id => @is_ringing(id))
      .min_by(id => @rung_for.find_last_where(rung => rung == id) else panic("it has rung"))
    :resume if not (@last_on_line is some(id) and @is_holding(id)) =>
      @screen.keys().first_where(id => @is_holding(id))
    :pick_up => none
    else => @last_on_line
  }
}

fn Phone.calls_on_line(self) -> List<Int> {
  @screen.keys().filter(
    id => @screen[id][0] is "CALLING" | "CONNECTED" | "HELD" | "WAITING" | "PARKED" | "QUEUED"
  )
}

// The people whom the screen shows as connected in this call.
fn Phone.partners(self, call_id: Int) -> List<Text> {
  words = @screen.get(call_id) else return []
  if words[0] == "CONNECTED" { words[1..].filter(word => not word.contains("=")) } else { [] }
}

fn Office.read_output(edit self) {
  _ = @board.take_sessions_to_wake()
  for name in @phones.keys() {
    edit phone = @phones[name]
    phone.heard.clear()
    for line in @board.take_output(phone.session).text.lines() {
      phone.read_notice(line)
      if milestone_in(line.words().list()) is some(milestone) { @milestones.add(milestone) }
    }
  }

  for record in @board.unsaved.oldest(@board.unsaved.size()) { @read_record(record) }

  @board.unsaved.mark_saved(@board.unsaved.size())
}

fn Office.read_record(edit self, record: Record) {
  edit log = @histories.get_or_insert_by(record.call_id, () => History {
    copies: Map.of(staff, name => (name, Copybook { reader: Reader(name) })),
  })

  expect record.index == log.size
  log.size += 1
  @new_records.push(record)

  // Nobody becomes a reader unless the call is on their phone.
  for name in record.newcomers {
    expect @phones[name].screen.has(record.call_id)
    log.readers.add(name)
  }

  for name in staff {
    edit book = log.copies[name]
    line = book.reader.read(record.entry) else continue
    words = line.words().list()
    book.latest = words[1..].map(word => "{word}")
    if milestone_in(words[1..]) is some(milestone) { @milestones.add(milestone) }
  }
}

fn Office.pass_time(edit self, time: Duration) {
  @board.now = @board.now + time
  @board.sound_due_alarms()
  @read_output()
}

fn Office.say(edit self, name: Name, only_to: Name?) {
  phone = copy @phones[name]
  call_id = phone.calls_on_line().first() else 0
  partners = phone.partners(call_id)
  should_accept = not partners.is_empty() and (only_to is none or partners == [only_to else ""])
  was_accepted = {
    @board.say(phone.session, "hi", only_to)
    true
  } catch _ {
    false
  }

  expect was_accepted == should_accept

  @read_output()
  for other, their_phone in @phones {
    expected: List<Text> = if was_accepted and partners.has(other) {
      ["SAID {call_id} {name} hi"]
    } else {
      []
    }

    expect their_phone.heard == expected
  }
}

// A refused command's draft is dropped, as it is in the server.
fn Office.attempt(edit self, command: fn(edit Board) fails Refusal) {
  var draft = copy @board
  command(edit draft) catch _ { return }
  @board = draft
}

fn Office.take_step(edit self, name: Name, edit rng: random.Rng) {
  (other, roll) = (staff[rng.below(staff.size)], rng.below(100))
  if not @phones.has(name) or roll == 0 {
    @phones[name] = Phone { session: @board.sign_in(name) }
    return
  }

  session = @phones[name].session
  actions: List<Action> = [
    :answer,
    :answer,
    :answer,
    :reject,
    :hang_up,
    :hold,
    :resume,
    :consult(other),
    :consult(other),
    :consult(other),
    :swap,
    :swap,
    :cancel,
    :merge,
    :hand_over,
    :transfer(other),
    :park,
    :pick_up,
  ]
  action = actions[rng.below(actions.size)]
  call_id: Int? = if rng.below(3) == 0 { rng.choice(@board.calls.keys().sorted()) } else { none }
  match roll {
    1 => {
      _ = @board.sign_out(session)
      @phones.swap_remove(name)
    }
    2 => @pass_time(1s * rng.below(60))
    3..=12 => @say(name, none)
    13..=16 => @say(name, other)
    17..=22 => @attempt(board => board.dial(session, other))
    else => {
      expect @board.default_call(name, action) == @phones[name].call_meant(action)
      @attempt(board => board.act(session, action, call_id))
    }
  }
}

fn Office.check_phone(self, name: Name) {
  phone = @phones[name]
  expect phone.calls_on_line().size <= 1
  expect @board.status(phone.session).size == phone.screen.size
  for call_id, words in phone.screen {
    for partner in phone.partners(call_id) {
      expect @phones[Name(partner)].partners(call_id).has(name)
    }

    // Whoever I'm waiting for is here, and their own phone shows them that I am.
    if words[0] is "HELD" | "WAITING" | "PARKED" | "QUEUED" {
      their_words = @phones[Name(words[1])].screen[call_id]
      is_about_me =
        their_words[0] is "HOLDING" | "KEEPING" | "QUEUING" | "RING" and their_words[1] == name
      expect is_about_me or their_words.has("holding={name}")
    }
  }
}

// What the person's phone shows about a call, which is nothing if they aren't in it.
fn Office.screen(self, name: Str, call_id: Int) -> Text {
  (@phones.get(Name(name))?.screen.get(call_id) else return "").join(" ")
}

fn value_of(option: Str) -> Str { option.cut('=').1 else panic("it has a key and a value") }

// Checks the latest line of one person's history against the phones of the people that it names.
fn Office.check_line(self, call_id: Int, reader: Name, line: [Text]) {
  match line {
    ["dialing", caller, to] => {
      expect @screen(caller, call_id) == "CALLING {value_of(to)}"
      expect @screen(value_of(to), call_id) == "RING {caller}"
    }
    ["dialing", holder, to, holding] => {
      expect @screen(holder, call_id) == "CALLING {value_of(to)} {holding}"
      expect reader == holder or reader == value_of(to)
    }
    ["connected", ..] => {
      names = line[1..].filter(word => not word.contains("="))
      expect names.size >= 2
      for name in names {
        expect (@phones[Name(name)].partners(call_id) + [name]).sorted() == names.sorted()
      }

      if line.size > names.size + 1 {
        expect @screen(names[0], call_id) == "CONNECTED {line[2..].join(" ")}"
      }
    }
    ["held", caller, by] => expect @screen(caller, call_id) == "HELD {value_of(by)}"
    ["transferring", caller, to, ..] => expect @screen(value_of(to), call_id)
      == (["RING {caller} for=transfer"] + line[3..]).join(" ")
    ["parked", caller, keeper] => expect @screen(caller, call_id) == "PARKED {value_of(keeper)}"
    ["returning", caller, to, from] =>
      expect @screen(value_of(to), call_id) == "RING {caller} returned={value_of(from)}"
    ["queued", caller, keeper] => expect @screen(caller, call_id) == "QUEUED {value_of(keeper)}"
    ["offering", caller, to, keeper] => {
      expect @screen(value_of(to), call_id) == "RING {caller} for=queue"
      expect value_of(keeper) == value_of(to)
        or @screen(value_of(keeper), call_id) == "QUEUING {caller}"
    }
    else => expect line[0] == "ended" and @screen(reader, call_id) == ""
  }

  // Nothing is left out that the reader's own phone shows.
  mine = @screen(reader, call_id)
  if mine.starts_with("CONNECTED") { expect line[0] == "connected" and line.has(reader) }
  if mine.contains("holding=") {
    expect mine.ends_with(line[line.size - 1]) and line.size == 4
  }
}

fn Office.check_histories(edit self) {
  for name, phone in @phones {
    expect phone.screen.all((call_id, _) => @histories[call_id].readers.has(name))
  }

  for call_id, log in @histories {
    for name in log.readers { @check_line(call_id, name, log.copies[name].latest) }
  }

  @histories.retain((_, log) => log.copies.any((_, book) => not book.reader.has_ended()))
}

// Whether this person's holder has someone else in their call, whom their own history leaves out.
fn Office.is_consulted_about(self, name: Name) -> Bool {
  call_id = @phones[name].calls_on_line().first() else return false
  is_consultation = staff.any(other => @screen(other, call_id).contains("holding="))
  is_shown = @histories[call_id].copies[name].latest.any(word => word.starts_with("holding="))
  is_consultation and not is_shown
}

// WHO says what each phone shows, unless the asker is a held caller.
fn Office.check_lamps(self, asker: Name) {
  is_held = @is_consulted_about(asker)
    or @phones[asker].screen.any(
      (id, words) => words[0] == "HELD" and @screen(words[1], id) == "HOLDING {asker}"
    )
  expected = @phones.keys().sorted().map(name => {
    phone = @phones[name]
    if is_held { return (name, Lamp.hidden) }
    if not phone.calls_on_line().is_empty() { return (name, Lamp.busy) }
    (name, if phone.screen.any((id, _) => phone.is_ringing(id)) { Lamp.ringing } else { Lamp.free })
  })

  expect @board.lamps(@phones[asker].session) == expected
}

fn Office.check_step(edit self, actor: Name, before: Map<Name, Phone>) {
  @read_output()
  @check_histories()
  for name, phone in @phones {
    @check_phone(name)
    @check_lamps(name)

    // Nobody else can put me on a call.
    if name != actor {
      expect phone.calls_on_line().all(id => before[name].calls_on_line().has(id))
    }
  }
}

test "whatever anyone does, lines reach just those connected, nobody is stranded, and the history is true" {
  set_time_limit(120s)
  var office = Office {}, rng = random.new(each(0..4))
  for _ in 0..15_000 {
    actor = staff[rng.below(staff.size)]
    before = copy office.phones
    office.take_step(actor, edit rng)
    office.check_step(actor, before)
  }

  // The run was long enough to reach everything but the queue, which needs attendants.
  for milestone in Milestone.all {
    expect office.milestones.has(milestone) == (milestone != :queued)
  }

  // If nobody does anything, every wait ends, apart from a hold.
  for time in [2m, 30s, 30s] { office.pass_time(time) }
  for _, phone in office.phones {
    expect phone.screen.all((_, words) => words[0] is "CONNECTED" | "HELD" | "HOLDING")
  }

  for _, phone in copy office.phones { _ = office.board.sign_out(phone.session) }
  expect office.board.calls.is_empty() and office.board.extensions.is_empty()
}

test "when too much history is unsaved, no wait can begin, but a held caller can be resumed" {
  var board = new_board(["bob"])
  (ann, bob, cy) = (board.sign_in("ann"), board.sign_in("bob"), board.sign_in("cy"))
  board.dial(ann, "bob")
  board.act(bob, :answer, none)
  board.act(bob, :hold, none)
  record = board.unsaved.oldest(1)[0]
  while board.unsaved.size() < 100_000 { board.unsaved.add(record) }

  expect board.dial(cy, "bob") fails :history_down
  expect board.call_operator(cy) fails :history_down
  expect board.act(bob, :park, none) fails :history_down
  board.act(bob, :resume, none)
  board.unsaved.mark_saved(2)
  board.act(bob, :park, none)
}

test "when too much history is unsaved, READY is refused, and a rest runs its course" {
  var board = new_board(["desk"])
  (ann, desk) = (board.sign_in("ann"), board.sign_in("desk"))
  board.call_operator(ann)
  board.act(desk, :reject, none)
  record = board.unsaved.oldest(1)[0]
  while board.unsaved.size() < 99_999 { board.unsaved.add(record) }

  board.end_rest(desk)
  board.act(desk, :reject, none)
  expect board.end_rest(each(desk, ann)) fails :history_down
  for (time, notice) in [(29s, "QUEUING 1 ann"), (1s, "RING 1 ann for=queue")] {
    board.now = board.now + time
    board.sound_due_alarms()
    expect board.status(desk) == [notice]
  }
}

test "a session that has been replaced can do nothing, and can't sign its successor out" {
  var board = new_board([])
  (stale, bob) = (board.sign_in("ann"), board.sign_in("bob"))
  ann = board.sign_in("ann")
  board.dial(ann, "bob")
  board.act(bob, :answer, none)

  expect board.say(stale, "hi", none) fails :signed_out
  expect board.act(stale, :hang_up, 1) fails :signed_out
  expect board.dial(stale, "bob") fails :signed_out
  expect board.status(stale) fails :signed_out
  expect board.parking_lot(stale) fails :signed_out
  expect board.call_operator(stale) fails :signed_out
  expect board.queued_calls(stale) fails :signed_out
  expect board.end_rest(stale) fails :signed_out
  expect board.lamps(stale) fails :signed_out
  expect board.check_signed_in(stale) fails :signed_out
  expect board.quit(stale) fails :signed_out
  expect board.sign_out(stale) == "BYE replaced\n"
  expect board.status(ann) == ["CONNECTED 1 bob"]
}

// ## The queue

data Waiter { call_id: Int, caller: Name, keeper: Name, gives_up_at: MonotonicTime }

// A slow model of the queue, which checks each change to a call as the history records it.
type Reception {
  attendants: List<Name>,
  now: MonotonicTime = MonotonicTime.distant_past(),
  here: List<Name> = [],  // the attendants who are signed in, in listed order
  leaver: Name? = none,   // whose session ended in this step
  stages: Map<Int, Stage> = Map(),
  line: List<Waiter> = [],
  rung: List<Name> = [],  // those rung since they signed in, the latest last
  resting: Map<Name, MonotonicTime> = Map(),
  events_seen: Set<Text> = Set(),
}

fn Reception.is_resting(self, name: Name) -> Bool { @resting.get(name) is some(end) and @now < end }

fn Reception.is_free(self, name: Name) -> Bool {
  not @is_resting(name) and not @stages.any((_, call) => call.occupies(name) or call.rung() == name)
}

fn Reception.check_ring(edit self, call_id: Int, attendant: Name) {
  first = @line.first_where(waiter => @stages[waiter.call_id] is :queued(_, _))
  expect first is some(waiter) and waiter.call_id == call_id and @now < waiter.gives_up_at

  turns = @here.filter(name => not @rung.has(name)) + @rung
  expect turns.first_where(name => @is_free(name)) == attendant
  @rung = @rung.filter(name => name != attendant) + [attendant]
}

fn Reception.check_keeper(edit self, call_id: Int, caller: Name, keeper: Name) {
  chosen = @here.first_where(name => name != caller)
  at = @line.find_where(waiter => waiter.call_id == call_id) else {
    expect chosen == keeper
    @line.push(Waiter { call_id, caller, keeper, gives_up_at: @now + 1m })
    if @leaver == keeper { @events_seen.add("joined at a second sign-in") }
    return
  }

  if @leaver == @line[at].keeper {
    expect chosen == keeper
    @line[at].keeper = keeper
    @events_seen.add("keeper went")
  } else {
    expect keeper == @line[at].keeper
  }
}

fn Reception.check_end(edit self, call_id: Int, was: Stage, cause: Cause) {
  is_late = @line.any(waiter => waiter.call_id == call_id and waiter.gives_up_at <= @now)
  is_waiting = was is not :dialing(_, _) | :talking(_, _)
  caller = was.people()[0]
  if is_waiting and cause != :hung_up and @leaver != caller and @here.any(name => name != caller) {
    expect is_late and cause == :no_answer
    @events_seen.add(if was.rung() is none { "gave up" } else { "gave up after a ring" })
  }
}

fn Reception.follow(edit self, record: Record) {
  (call_id, next, cause) = (record.call_id, record.entry.stage, record.entry.cause)
  was = @stages.get(call_id) else Stage.ended
  if was.rung() is some(name) and cause is :rejected | :no_answer and @leaver != name {
    @resting[name] = @now + 30s
  }

  if next is :offering(_, to, _) and was.rung() != to { @check_ring(call_id, to) }
  if next is :ended {
    @check_end(call_id, was, cause)
    @stages.swap_remove(call_id)
  } else {
    @stages[call_id] = next
  }

  if next is :queued(caller, keeper) | :offering(caller, _, keeper) {
    @check_keeper(call_id, caller, keeper)
  } else {
    @line.retain(waiter => waiter.call_id != call_id)
  }
}

fn Reception.check_step(edit self, edit office: Office, actor: Name, before: Map<Name, Phone>) {
  office.check_step(actor, before)
  @now = office.board.now
  @here = @attendants.filter(name => office.phones.has(name))
  @leaver = none
  if before.get(actor)?.session != office.phones.get(actor)?.session {
    @leaver = actor
    @rung.retain(name => name != actor)
    @resting.swap_remove(actor)
  }

  for record in replace(edit office.new_records, []) { @follow(record) }

  // Nobody waits past their time, or while an attendant's phone is idle.
  is_anyone_free = @here.any(name => {
    phone = office.phones[name]
    phone.calls_on_line().is_empty()
      and not phone.screen.any((id, _) => phone.is_ringing(id))
      and not @is_resting(name)
  })

  for waiter in @line {
    if office.screen(waiter.caller, waiter.call_id).starts_with("QUEUED") {
      expect @now < waiter.gives_up_at and not is_anyone_free
    }
  }

  if office.phones.get(actor) is some(phone) {
    expect office.board.queued_calls(phone.session)
      == List.filled_by(@line.size, at => "PLACE {at + 1} {@line[at].call_id} {@line[at].caller}")
  }
}

test "whatever anyone does, the queue is fair, wastes no attendant, and cuts nobody off early" {
  set_time_limit(120s)
  attendants: List<Name> = each(["desk"], ["dee"], ["desk", "dee"], ["dee", "cy", "desk"])
  var office = Office { board: new_board(attendants) }, reception = Reception { attendants }
  var rng = random.new(each(0..2))
  for _ in 0..15_000 {
    actor = staff[rng.below(staff.size)]
    before = copy office.phones
    match (rng.below(100), before.get(actor)?.session) {
      (0..=5, some(session)) => office.attempt(board => board.call_operator(session))
      (6..=8, some(session)) => {
        office.board.end_rest(session)
        reception.resting.swap_remove(actor)
      }
      (9..=13, _) => office.pass_time(10s)  // Many deadlines then fall together.
      (14..=15, _) => office.phones[actor] = Phone { session: office.board.sign_in(actor) }
      else => office.take_step(actor, edit rng)
    }

    reception.check_step(edit office, actor, before)
  }

  // The fallback's second sign-in queues nobody, so only another attendant's can.
  expect reception.events_seen.has("joined at a second sign-in") == (attendants != ["desk"])
  expect ["gave up", "gave up after a ring", "keeper went"].all(
    event => reception.events_seen.has(event)
  )
}

test "of two rings that run out together, the earlier caller's gets the free attendant" {
  var board = new_board(["cy", "dee", "eve"])
  (ann, bob, desk) = (board.sign_in("ann"), board.sign_in("bob"), board.sign_in("desk"))
  _ = (board.sign_in("cy"), board.sign_in("dee"))
  board.dial(ann, "desk")
  board.act(desk, :answer, none)
  board.act(desk, :hold, none)
  board.call_operator(bob)
  board.quit(desk)
  eve = board.sign_in("eve")

  board.now = board.now + 30s
  board.sound_due_alarms()
  expect board.take_output(eve).text == "RING 2 bob for=queue\n"
}
