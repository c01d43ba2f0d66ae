// Drawing the chart takes time and memory, so queries run one at a time.
import server/slots
import ./access { Caller }
import ./refusal { Refusal }

const max_wait = 30s

// Runs a query in its turn, or fails with `:busy` if that doesn't come in time.
pub fn run<R>(_caller: Caller, query: fn() -> R fails Refusal) -> R {
  slots.run_when_free("chart", () => 1, max_wait, query) else fail Refusal.busy
}
