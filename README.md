# Hold, Transfer and Park
A switchboard for an office's text calls, over TCP. SPEC.md says what it's for.
