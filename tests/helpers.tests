// What several of the tests in this folder need. core/model.tests has the model and its entries.

import prefixlist { LimitTooLow, NotSorted, Symbol }
import runtime
import tasks

// A user's own symbol type. It isn't a SavedSymbol.
pub type Move = left | right | forward

pub Move is Symbol {
  width = 1

  fn code(self) -> u64 { u64(Int(self)) }
  fn from_code(code: u64) -> Move { Move.all[Int(code)] }
}

// The message that a call panics with, or none if it doesn't.
pub fn panic_of(call: concurrent fn() -> Int fails LimitTooLow | NotSorted) -> Text? {
  _ = tasks.isolated(() => call()) catch tasks.StopReport(_) { return runtime.last_stop()?.message }
  none
}
