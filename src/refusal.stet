// Why a command was refused. The client gets `ERR` and the case's name, and nothing has changed.
pub type Refusal =
  | unknown_command
  | bad_arguments
  | too_long       // The line is over the size limit.
  | signed_out     // Another connection has signed in as this extension.
  | no_call        // There's no such call, or you have no part in it.
  | not_now        // The call isn't at a stage where you can do that.
  | same_call      // That person is you, or is already in this call.
  | away           // They aren't signed in, or no attendant but you is, or the server is stopping.
  | line_in_use    // You're on another call.
  | not_connected  // Nobody would receive the line.
  | not_private    // Someone other than the person you named would receive the line.
  | backlog        // Someone who would receive the line is too far behind with their reading.
  | history_down   // The disk is failing, so the history is incomplete for now.
  | slow_down      // You've sent too many calls, holds, transfers and READYs in the last minute.
