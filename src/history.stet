// A call's history is each stage that it went through. It never holds what was said.
import ./name { Name }
import ./stage { Cause, Stage }

pub data Entry { at: Moment, stage: Stage, cause: Cause }

// An entry on its way to the disk. `index` is its position in the call's history, and `newcomers`
// are the people who came into the call with it.
pub data Record { call_id: Int, index: Int, entry: Entry, newcomers: List<Name> }
