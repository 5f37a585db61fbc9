// What's proved about the lines of a history.
part of history

// ## It says who was connected

// A line begins with `connected` just when people were, and names them all and nobody else. Whoever
// was on hold meanwhile comes after them.
pub proof fn a_line_names_who_was_connected(call: Stage, cause: Cause, a: Name, b: Name, c: Name) {
  require call.is_valid()

  claim describe(call, cause).starts_with("connected")
    == (call is :talking(_, _) | :consulting(_, _, _) | :swapped(_, _, _) | :conference(_, _, _))

  claim if are_connected(call, a, b)
      and (every other: Name { takes_part(call, other) == (other == a or other == b) }) {
    describe(call, cause) == "connected {a} {b}" or describe(call, cause) == "connected {b} {a}"
  }

  claim if are_connected(call, a, b) and on_hold_with(call, c) == a {
    describe(call, cause) == "connected {a} {b} holding={c}"
  }

  claim if call == :conference(a, b, c) { describe(call, cause) == "connected {a} {b} {c}" }
}

// Hiding a consultation never makes up a connection, or hides one that the reader was in.
pub proof fn i_see_my_own_connections(call: Stage, me: Name, a: Name, b: Name) {
  require call.is_valid()

  claim seen_by(call, me).is_valid()
  claim if are_connected(seen_by(call, me), a, b) { are_connected(call, a, b) }
  claim if are_connected(call, me, b) { are_connected(seen_by(call, me), me, b) }
}

// ## It hides a consultation from the caller

// Reads any history twice, as one person: once as it was saved, and once with every consultation
// behind their back cut out of it. They get the same lines, with the same times, from both. The
// second has no colleague in those entries, and isn't even given the ones that only differ in what
// was hidden. Nothing calls this, and it leaves `caller_in_consultation` and `seen_by` alone on
// purpose.
pub fn a_consultation_leaves_no_trace(me: Name, entries: [Entry]) -> Bool {
  // `Board.move_call` makes every entry, and has its callers prove this.
  proved require every entry in entries { entry.stage.is_valid() }

  claim result

  var real = Reader(me), plain = Reader(me), known: Stage? = none, is_hidden = false
  for entry in entries {
    invariant real.person == me and plain.person == me and real.last_shown == plain.last_shown
    invariant plain.last_stage == known and not plain.is_shut_out
    invariant known is not some(stage)
      or (not is_caller_in_consultation(stage, me) and plain.last_shown == seen_by(stage, me))
    invariant is_hidden
      == (real.is_shut_out
        or (real.last_stage is some(stage) and is_caller_in_consultation(stage, me)))

    (stage, is_hidden_now) = match entry.stage {
      :asking(caller, holder, _) | :consulting(caller, holder, _) if caller == me =>
        (Stage.held(me, holder), true)
      :swapped(caller, holder, _) if caller == me => (Stage.talking(me, holder), true)

      // With no consultation, the call would have ended when I left it.
      else => if is_hidden and not entry.stage.people().has(me) {
        (Stage.ended, true)
      } else {
        (entry.stage, false)
      }
    }

    expected = if known == stage { none } else { plain.read(Entry { ..entry, stage }) }
    if real.read(entry) != expected or real.has_ended() != plain.has_ended() { return false }
    known = stage
    is_hidden = is_hidden_now
  }

  true
}
