// The history that's waiting for the disk. The board adds to it, and archive.stet saves it.
import shared_state { Queue, Visitor }
import ./history { Record }
import ./refusal { Refusal }

// With this many records waiting, no call or wait begins, and `READY` is refused since it can start
// a ring. What's left can't add many more, so none has to be dropped.
const max_unsaved = 100_000

pub type Unsaved {
  records: Queue<Record> = Queue(),
  pub readonly saved_count: Int = 0,    // how many have been saved since the server started
  saved_count_at_failure: Int? = none,  // how many had been, when a save last failed
}

// How many records had been saved at some moment, and how many had been added in all.
pub type Snapshot { saved_count: Int, added_count: Int }

pub fn Unsaved.new() -> Unsaved { Unsaved {} }

pub fn Unsaved.visit(edit self, edit visitor: Visitor) { @records.visit(edit visitor) }

pub fn Unsaved.size(self) -> Size { @records.size() }

pub fn Unsaved.is_empty(self) -> Bool { @records.is_empty() }

// ## Adding

pub fn Unsaved.check_room(self) {
  if @size() >= max_unsaved { fail Refusal.history_down }
}

// This is for claims. It spells out README.md's number, so that they check `max_unsaved` too.
pub spec fn Unsaved.is_full(self) -> Bool { @records.size() >= 100_000 }

pub fn Unsaved.add(edit self, take record: Record) { @records.push_back(record) }

// ## Saving

// The records stay here until `mark_saved`.
pub fn Unsaved.oldest(self, limit: Size) -> List<Record> {
  List.filled_by(min(limit, @size()), at => @records.get(at) else panic("it's in range"))
}

pub fn Unsaved.mark_saved(edit self, count: Size) {
  for _ in 0..count { @records.pop_front() }
  @saved_count += count
}

pub fn Unsaved.mark_save_failed(edit self) { @saved_count_at_failure = @saved_count }

// ## Waiting for a save

pub fn Unsaved.snapshot(self) -> Snapshot {
  Snapshot { saved_count: @saved_count, added_count: @saved_count + @size() }
}

pub fn Unsaved.has_saved_all_in(self, snapshot: Snapshot) -> Bool {
  @saved_count >= snapshot.added_count
}

// That includes a failure just before the snapshot, if no save had succeeded in between.
pub fn Unsaved.has_failed_since(self, snapshot: Snapshot) -> Bool {
  @saved_count_at_failure is some(count) and count >= snapshot.saved_count
}
