// Keeps the work on one supplier from holding up requests about the others.
import server/db { Tx }

pub type Pace { resumed: MonotonicTime }

pub fn Pace.new() -> Pace { Pace { resumed: Clock.monotonic() } }

// Long work calls this often, and other requests then get its core every 10 ms. A change can wait
// for nothing but its own transaction, so this waits for a statement that does nothing.
pub fn Pace.pause(edit self, edit tx: Tx) {
  if Clock.monotonic() - @resumed < 10ms { return }
  _ = tx.one<Int>("select 1")
  @resumed = Clock.monotonic()
}
