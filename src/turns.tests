import tasks

type Sender = stranger | boat | gauge
type Tenths = Int where 0 <= it <= 400  // of a second
type Length = Int where 1 <= it <= 50   // in tenths of a second
type Crowd = Int where 0 <= it <= 60
type Query { sender: Sender, arrives: Tenths, length: Length }

// `waited` is when a query's wait ended, and `ended` is when it had run, or none if it was refused.
data Visit { sender: Sender, arrived: MonotonicTime, waited: MonotonicTime, ended: MonotonicTime? }

fn visit(query: Query) -> Visit {
  caller: Caller = match query.sender {
    :stranger => :anonymous
    :boat => :boat("ana")
    :gauge => :gauge("manaus")
  }

  _ = tasks.sleep(100ms * query.arrives)
  arrived = Clock.monotonic()
  started = run(caller, () => {
    now = Clock.monotonic()
    _ = tasks.sleep(100ms * query.length)
    now
  }) catch reason {
    expect reason is :busy
    return Visit { sender: query.sender, arrived, waited: Clock.monotonic(), ended: none }
  }

  Visit { sender: query.sender, arrived, waited: started, ended: Clock.monotonic() }
}

// How long this query ran while the other one was waiting.
fn Visit.held_up(self, other: Visit) -> Duration {
  ended = @ended else return 0s
  max(min(ended, other.waited) - max(@waited, other.arrived), 0s)
}

test "however many strangers are waiting, a boat or a gauge waits for two at most" (
  crowd: Crowd,
  crowd_length: Length,
  others: List<Query>,
) {
  queries =
    List.filled(crowd, Query { sender: :stranger, arrives: 0, length: crowd_length }) + others
  visits = tasks.map(queries, query => visit(query))
  for own in visits {
    if own.sender is not :stranger {
      expect visits.count(other => other.sender is :stranger and other.held_up(own) > 0s) <= 2
    }

    // Nobody waits for over 30 s in all, or is refused sooner.
    wait = own.waited - own.arrived
    expect if own.ended is none { wait == 30s } else { wait <= 30s }

    // Nobody waits while no query is running, and no two run at once.
    var held_up = 0s
    for other in visits { held_up += other.held_up(own) }
    expect held_up == wait
    if own.ended is some(ended) {
      expect visits.count(other => other.ended is not none and own.waited <= other.waited < ended)
        == 1
    }
  }
}
