// channel --listen HOST:PORT --river FILE [--data DIR]
//
// Collects riverboats' soundings and gauges' levels, and finds the deepest way between landings.
import cli
import net
import settings
import system
import tasks
import server/listener
import server/saved_state
import ./access { Credentials }
import ./river { River, RiverFile }
import ./state { database }
import ./sweep
import ./talk

// Reports reach the store only through a connection, where `talk` proves who sent them.
claim never uses state.State.record_upload except [talk.handle_connection]
claim never uses state.State.record_level except [talk.handle_connection]

data Options is cli.Cli {
  listen: net.Address,  // where clients connect
  river: cli.File,      // the JSON file that names the gauges and landings
  data: cli.File?,      // the folder that holds the evidence (data by default)
}

fn load_river() -> River {
  River(settings.load(() => settings.read_json<RiverFile>(cli.given<Options>().river.path())))
}

fn serve(address: net.Address, river: River, credentials: Credentials) {
  has_listened = listener.serve(
    address.host,
    address.port,
    talk.options,
    port => Console.line("listening on {address.line_with_port(port)}"),
    connection => talk.handle_connection(edit connection, river, credentials),
    talk.send_goodbye,
    background: sweep.run,
  )
  if not has_listened { tasks.quit(1) }
}

// The exit code is 2 for a bad setting, 3 if the data is in use, 4 if it's damaged, and 1 for any
// other failure.
pub fn main() {
  system.private_file_modes()  // so that this machine's other users can't read what it saves
  options = cli.read<Options>("channel")
  river = load_river()
  credentials = Credentials.from_env(river)
  data: Path = options.data?.path() else "data"
  with saved_state.Store = database.open_in(data) {
    database.upkeep().run(() => serve(options.listen, river, credentials))
  }
}
