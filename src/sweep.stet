// Frees the room that expired evidence takes. No answer depends on when this runs, since each query
// leaves out what has expired, and an upload makes its own room.
import tasks
import server/rules
import ./state { database }

const batch_size = 10_000  // Uploads wait while a batch is removed.

pub fn run() {
  while tasks.sleep(10m) is :woke {
    remove_all_expired() catch e { Log.line("can't remove expired evidence: {e}") }
  }
}

fn remove_all_expired() {
  loop {
    removed = database.change(rules.no_caller(), (state, tx) => state.sweep(tx.now, batch_size))
    if removed < batch_size { return }
  }
}
