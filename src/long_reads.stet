// A read of the whole dairy holds a database connection for seconds. Only a few run at once, so
// that there are always some left for the drivers and the laboratory.
import error
import server/slots

const max_at_once = 4
const max_wait = 25s  // A request has 30 s in all.

// Start the snapshot inside `read`, so that a caller holds no connection while it waits.
pub fn in_turn<R, E>(read: fn() -> R fails E) -> R {
  slots.run_when_free("long reads", () => max_at_once, max_wait, read)
    else fail error.unavailable("Too many lists and reports are waiting. Try again soon.")
}
