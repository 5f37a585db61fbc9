// A call's history is each stage that it went through. It never holds what was said.
import ./name { Name }
import ./stage { Cause, Stage }
import ./terms { are_connected, is_caller_in_consultation, on_hold_with, takes_part }

part history_proofs

pub data Entry { at: Moment, stage: Stage, cause: Cause }

// An entry on its way to the disk. `index` is its position in the call's history, and `newcomers`
// are the people who came into the call with it.
pub data Record { call_id: Int, index: Int, entry: Entry, newcomers: List<Name> }

// Goes through one call's entries in order, and gives one person what they may see of them.
pub type Reader {
  person: Name,
  last_stage: Stage? = none,
  last_shown: Stage? = none,
  is_shut_out: Bool = false,
}

pub fn Reader.new(person: Name) -> Reader { Reader { person } }

// Returns none if the entry is hidden, or looks to this person just like the one before it.
pub fn Reader.read(edit self, entry: Entry) -> Text? {
  // Someone who is in the call is shown each change to what they may see of it.
  claim if takes_part(entry.stage, @person) {
    @last_shown == seen_by(entry.stage, @person)
      and if old @last_shown == @last_shown {
        result is none
      } else {
        result is some(line)
          and line == "{entry.at} {describe(seen_by(entry.stage, @person), entry.cause)}"
      }
  }

  // When a caller leaves during a consultation, the other two carry on, which would give it away.
  // So for that caller, the history ends there, unless they come back into the call.
  was_consulted_about = @last_stage is some(stage) and caller_in_consultation(stage) == @person
  @is_shut_out = (@is_shut_out or was_consulted_about) and not entry.stage.people().has(@person)
  @last_stage = entry.stage

  shown = if @is_shut_out { Stage.ended } else { seen_by(entry.stage, @person) }
  if @last_shown == shown { return none }
  @last_shown = shown
  "{entry.at} {describe(shown, entry.cause)}"
}

// Whether the call's end has been shown.
pub fn Reader.has_ended(self) -> Bool { @last_shown == Stage.ended }

// The caller, if there's a consultation behind their back.
fn caller_in_consultation(stage: Stage) -> Name? {
  match stage {
    :asking(caller, _, _) | :consulting(caller, _, _) | :swapped(caller, _, _) => caller
    else => none
  }
}

// To anyone but its two sides, a consultation looks just as it did to the caller.
fn seen_by(stage: Stage, person: Name) -> Stage {
  match stage {
    :asking(_, holder, colleague)
        | :consulting(_, holder, colleague)
        | :swapped(_, holder, colleague) if person == holder or person == colleague => stage
    :asking(caller, holder, _) | :consulting(caller, holder, _) => :held(caller, holder)
    :swapped(caller, holder, _) => :talking(caller, holder)
    else => stage
  }
}

fn describe(stage: Stage, cause: Cause) -> Text {
  match stage {
    :dialing(caller, callee) => "dialing {caller} to={callee}"
    :talking(a, b) => "connected {a} {b}"
    :conference(a, b, c) => "connected {a} {b} {c}"
    :held(caller, holder) => "held {caller} by={holder}"
    :asking(caller, holder, colleague) => "dialing {holder} to={colleague} holding={caller}"
    :consulting(caller, holder, colleague) => "connected {holder} {colleague} holding={caller}"
    :swapped(caller, holder, colleague) => "connected {holder} {caller} holding={colleague}"
    :transferring(caller, target, some(sender)) => "transferring {caller} to={target} by={sender}"
    :transferring(caller, target, none) => "transferring {caller} to={target}"
    :parked(caller, keeper) => "parked {caller} keeper={keeper}"
    :returning(caller, to, origin) => "returning {caller} to={to} from={origin.name}"
    :queued(caller, keeper) => "queued {caller} keeper={keeper}"
    :offering(caller, to, keeper) => "offering {caller} to={to} keeper={keeper}"
    :ended => "ended {cause.name}"
  }
}
