// The order of the calls that are queued for reception, and when each one's time runs out.
import shared_state { Table, Visitor }

pub type CallQueue {
  // From the front to the back, ringing or not. It's Frozen so that a change to the board only
  // copies it if a call joins or leaves.
  order: Frozen<List<Int>> = Frozen.of([]),
  deadlines: Table<Int, MonotonicTime> = Table(),
}
  claim every id: Int { @order.has(id) == @deadlines.has(id) }

pub fn CallQueue.new() -> CallQueue { CallQueue {} }

pub fn CallQueue.visit(edit self, edit visitor: Visitor) { @deadlines.visit(edit visitor) }

// A call that's already in the queue keeps its place and its deadline.
pub fn CallQueue.join(edit self, call_id: Int, deadline: MonotonicTime) {
  if @deadlines.has(call_id) { return }
  @deadlines.put(call_id, deadline)
  @order.edit_value(ids => ids.push(call_id))
}

pub fn CallQueue.remove(edit self, call_id: Int) {
  if not @deadlines.has(call_id) { return }
  @deadlines.remove(call_id)
  @order.edit_value(ids => ids.retain(id => id != call_id))
}

pub fn CallQueue.call_ids(self) -> [Int] { @order.value }

pub fn CallQueue.deadline(self, call_id: Int) -> MonotonicTime? { @deadlines.get(call_id) }
