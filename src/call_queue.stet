// The order of the calls that are queued for reception, and when each one's time runs out.
import shared_state { Table, Visitor }

data Place { turn: Int, deadline: MonotonicTime }

pub type CallQueue {
  places: Table<Int, Place> = Table(),  // by call, whether or not it's ringing someone
  join_count: Int = 0,
}

pub fn CallQueue.new() -> CallQueue { CallQueue {} }

pub fn CallQueue.visit(edit self, edit visitor: Visitor) { @places.visit(edit visitor) }

// A call that's already in the queue keeps its place and its deadline.
pub fn CallQueue.join(edit self, call_id: Int, deadline: MonotonicTime) {
  if @places.has(call_id) { return }
  @join_count += 1
  @places.put(call_id, Place { turn: @join_count, deadline })
}

pub fn CallQueue.remove(edit self, call_id: Int) { @places.remove(call_id) }

pub fn CallQueue.is_empty(self) -> Bool { @places.is_empty() }

pub fn CallQueue.deadline(self, call_id: Int) -> MonotonicTime? { @places.get(call_id)?.deadline }

// From the front to the back.
pub fn CallQueue.call_ids(self) -> List<Int> { @places.keys().sorted_by(id => @places.at(id).turn) }
