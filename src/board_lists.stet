// The lines of `STATUS`, `LOT` and `QUEUE`.
part of board

// Repeats the latest notice about each of the session's calls.
pub fn Board.status(self, session: Session) -> List<Text> {
  claim if succeeds {
    every line in result {
      any id: Int {
        notice.view(stage_of(@calls, id), session.name) is some(view) and line == view.line(id)
      }
    }
  }

  @check_signed_in(session)
  @latest_notices(session.name)
}

fn Board.latest_notices(self, name: Name) -> List<Text> {
  @extensions.at(name).call_ids.map(call_id => {
    view = notice.view(@calls.at(call_id).stage, name) else panic("they have a part in it")
    view.line(call_id)
  })
}

// Lists the calls that anyone may pick up.
pub fn Board.parking_lot(self, session: Session) -> List<Text> {
  @check_signed_in(session)
  @calls.keys().sorted().filter_map(call_id => {
    :parked(caller, keeper) = @calls.at(call_id).stage else return none
    "SPOT {call_id} {caller} keeper={keeper}"
  })
}

pub fn Board.queued_calls(self, session: Session) -> List<Text> {
  @check_signed_in(session)
  call_ids = @queue.call_ids()
  List.filled_by(call_ids.size, at => {
    caller = @calls.at(call_ids[at]).stage.caller() else panic("a queued call has a caller")
    "PLACE {at + 1} {call_ids[at]} {caller}"
  })
}
