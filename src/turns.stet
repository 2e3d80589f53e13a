// Breaks up long work inside a transaction. A change can't yield, but waiting for the database lets
// the core's other requests run, and also keeps Postgres from ending the transaction as idle.
import server/db { Tx }

pub type Turn { began: MonotonicTime }

pub fn Turn.new() -> Turn { Turn { began: Clock.monotonic() } }

pub fn Turn.give_way_if_over(edit self, edit tx: Tx) {
  if Clock.monotonic() - @began < 20ms { return }
  _ = tx.one<Int>("select 1")
  self = Turn()
}
