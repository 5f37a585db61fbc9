// Why a command was refused. The client gets `ERR` and the case's name, and nothing has changed.
pub type Refusal =
  | unknown_command
  | bad_arguments
  | too_long    // The line is over the size limit.
  | signed_out  // Another connection has signed in as this extension.
