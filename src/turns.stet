// Drawing the chart takes time and memory, so queries run one at a time.
import server/slots
import ./access { Caller }
import ./refusal { Refusal }

const max_wait = 30s

// Runs a query in its turn, or fails with `:busy` if that doesn't come in time. Strangers first
// wait in a line of their own, so only one of them is ever ahead of a boat or a gauge.
pub fn run<R, E>(caller: Caller, query: fn() -> R fails E) -> R {
  deadline = Clock.monotonic() + max_wait
  if caller is not :anonymous { return wait_in("chart", deadline, query) }
  wait_in("strangers", deadline, () => wait_in("chart", deadline, query))
}

fn wait_in<R, E>(line: Str, deadline: MonotonicTime, work: fn() -> R fails E) -> R {
  slots.run_when_free(line, () => 1, deadline - Clock.monotonic(), work) else fail Refusal.busy
}
