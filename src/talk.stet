// Handles one connection. A report gets its reply only once it's safely on disk.
import cores
import error
import net
import server/listener
import server/rules
import server/saved_state
import ./access { Caller, Credentials }
import ./levels { Report }
import ./protocol
import ./queries
import ./refusal { Refusal, RefusalAt }
import ./river { River }
import ./soundings { Sounding }
import ./state { database, Skipped, State }
import ./turns
import ./units { Name }
import ./unread

const max_line_size = 512

pub const options: listener.Options = listener.Options {
  idle_timeout: 5m,
  shutdown_timeout: 4s,
  queues_new_callers: false,  // A boat would wait behind every stranger, before it could sign in.

  // The listener gives connections half of the memory, which a query needs. So this is several
  // times what one takes, and allows 4,096 of them for each GB.
  memory_per_connection: 128 << 10,
}

pub fn handle_connection(
  edit connection: listener.Connection,
  river: River,
  credentials: Credentials,
) {
  // A report is stored under the name that the connection's latest sign-in gave, so after one that
  // failed, nothing is stored.
  claim before save_upload(boat, _, _) {
    last Credentials.sign_in returned signed_in and signed_in == :boat(boat)
  }

  claim before save_level(gauge, _) {
    last Credentials.sign_in returned signed_in and signed_in == :gauge(gauge)
  }

  // An `OK` is only sent for a request that has been carried out, and has that request's lines.
  claim before send_reply(_, _, sent) { last answer_request returned answer and answer == sent }

  claim never uses State.record_upload except [save_upload]
  claim never uses State.record_level except [save_level]

  var caller = Caller.anonymous
  loop {
    invariant caller is :anonymous
      or (last Credentials.sign_in returned signed_in and signed_in == caller)

    connection.flush()      // Replies mustn't pile up here, or wait for a query's turn.
    connection.mark_idle()  // A shutdown doesn't wait for a connection that is between requests.
    {
      lines = answer_request(edit connection, edit caller, river, credentials)
      send_reply(edit connection, caller, lines)
    } catch e {
      match e {
        Refusal(reason) => {
          connection.send("ERR {reason.name}\n")
          if ends_connection(reason) { return }
        }
        RefusalAt(refusal) => connection.send("ERR {refusal.reason.name} {refusal.place}\n")
        error.Error(failure) => {
          Log.line("can't save a report: {failure}")
          return connection.send("ERR down\n")
        }
        listener.EndReason(reason) => fail reason
      }
    }
  }
}

// The client may be speaking another protocol, guessing tokens or partway through an upload, so its
// later lines mustn't run as commands.
fn ends_connection(reason: Refusal) -> Bool { reason is :unknown | :token | :denied }

// Reads one request, carries it out, and returns the lines of its reply.
fn answer_request(
  edit connection: listener.Connection,
  edit caller: Caller,
  river: River,
  credentials: Credentials,
) -> List<Text> {
  // A request is answered by the function that's proved for it, with what the client asked for.
  claim if succeeds {
    any protocol.parse_request(_) returned request {
      match request {
        :level(report) => any save_level(_, saved) returned _ { saved == report }
        :upload(line_count) => any read_upload(_, count) returned upload {
          count == line_count and any save_upload(_, saved, _) returned skipped {
            saved == upload and lists_skipped(result, skipped)
          }
        }
        :route(from, to) => any queries.deepest_route(_, _, start, end, _) returned lines {
          lines == result and river.landing(from) == start and river.landing(to) == end
        }
        :plan(from, to, limits) => any queries.passage(_, _, start, end, asked, _) returned lines {
          lines == result
            and river.cell_of(from) == start
            and river.cell_of(to) == end
            and asked == limits
        }
        :depth(cell) => any queries.depth(_, _, asked, _) returned lines {
          lines == result and asked == cell
        }
        else => true
      }
    }
  }

  claim if (old caller) is :anonymous { queries.boats never called }

  // A query waits its turn as whoever the connection has signed in as.
  claim before turns.run(asking, _) { asking == old caller }

  match protocol.parse_request(connection.read_line(max_line_size)) {
    :login(role, token) => {
      caller = :anonymous  // If this fails, later reports mustn't go under the earlier name.
      caller = credentials.sign_in(connection.socket, role, token)
      []
    }
    :level(report) => {
      :gauge(gauge) = caller else fail Refusal.denied
      save_level(gauge, report)
      []
    }
    :upload(line_count) => {
      :boat(boat) = caller else fail Refusal.denied
      upload = read_upload(edit connection, line_count)
      save_upload(boat, upload, river).map(each => "{each.line} {each.reason.name}")
    }
    :landings => queries.landings(river)
    :gauges => queries.gauges(database.state(), river, Clock.now())
    :boats => {
      if caller is :anonymous { fail Refusal.denied }
      consult(caller, (state, now) => queries.boats(state, river, now))
    }
    :route(from, to) => {
      (start, end) = (river.landing(from), river.landing(to))
      consult(caller, (state, now) => queries.deepest_route(state, river, start, end, now))
    }
    :plan(from, to, limits) => {
      (start, end) = (river.cell_of(from), river.cell_of(to))
      consult(caller, (state, now) => queries.passage(state, river, start, end, limits, now))
    }
    :depth(cell) => consult(caller, (state, now) => queries.depth(state, river, cell, now))
  }
}

spec fn lists_skipped(lines: [Text], skipped: [Skipped]) -> Bool {
  lines.size == skipped.size
    and every i, skip in skipped { lines[i] == "{skip.line} {skip.reason.name}" }
}

fn save_level(gauge: Name, report: Report) {
  claim if succeeds {
    State.record_level returned _ and saved_state.Database.change returned _
  }

  claim before State.record_level(_, name, saved, _) { name == gauge and saved == report }

  database.change(rules.no_caller(), (state, tx) => state.record_level(gauge, report, tx.now))
}

fn save_upload(boat: Name, upload: [Sounding?], river: River) -> List<Skipped> {
  claim if succeeds { saved_state.Database.change returned _ }
  claim if succeeds {
    any State.record_upload(_, _, _, _, _) returned skipped { skipped == result }
  }

  claim before State.record_upload(_, name, saved, _, _) { name == boat and saved == upload }

  database.change(rules.no_caller(), (state, tx) => {
    state.record_upload(boat, upload, river, tx.now)
  })
}

// Runs a query that draws the chart afresh from every sounding, so that no answer is ever stale.
// Such queries take turns, and uploads go on meanwhile.
fn consult<E: Copy>(
  caller: Caller,
  query: pure fn(State, Moment) -> List<Text> fails E,
) -> List<Text> {
  turns.run(caller, () => {
    state = database.state()
    now = Clock.now()
    cores.compute(() => query(state, now)) else fail Refusal.busy
  })
}

fn read_upload(edit connection: listener.Connection, line_count: Size) -> List<Sounding?> {
  claim if succeeds { result.size == line_count }

  var upload = List<Sounding?>()
  for _ in 0..line_count { upload.push(read_sounding(edit connection)) }
  upload
}

// Takes one line, whatever it holds, and returns none if it isn't a sounding.
fn read_sounding(edit connection: listener.Connection) -> Sounding? {
  line = connection.read_line(max_line_size) catch :too_long {
    connection.skip_line()
    return none
  }

  some(protocol.parse_sounding(line)) catch _ { none }
}

// It takes the lines, so that they're freed before it waits for the client.
fn send_reply(edit connection: listener.Connection, caller: Caller, take lines: List<Text>) {
  claim before unread.send(_, _, bytes) {
    bytes == "OK {(old lines).size}\n".bytes + (old lines).flat_map(line => "{line}\n".bytes)
  }

  claim if succeeds { unread.send.calls.size == 1 }

  var reply = "OK {lines.size}\n"
  reply.reserve(lines.sum(line => line.size + 1))
  for line in lines { reply.add("{line}\n") }
  _ = take lines
  unread.send(edit connection, caller, reply)
}

pub fn send_goodbye(socket: net.Conn, reason: listener.EndReason) {
  match reason {
    :full => _ = Net.write(socket, "ERR busy\n")
    :too_long => _ = Net.write(socket, "ERR unknown\n")
    :draining | :idle | :stopped(_) | :closed | :aborted => {}
  }
}
