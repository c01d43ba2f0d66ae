// Sends replies, and bounds the memory that they take while their clients haven't read them.
import net
import server/listener
import ./access { Caller }
import ./refusal { Refusal }

// A connection may keep a copy of one piece, so a reply of just one needs no other room.
const piece_size = 8 << 10

// A client that takes no piece for this long has stalled.
const max_pause = 2s

// `moved` is when the reply began, or its client last took a piece.
data Reply { socket: net.ConnId, size: Size, is_signed_in: Bool, moved: MonotonicTime }

// The longest reply is a route through every cell of a full server, which is 96 MB.
pub type Replies { max_bytes: Size = 100_000_000, held: Map<net.ConnKey, Reply> = Map() }
  claim @held.values().sum(reply => reply.size) <= @max_bytes

pub fn Replies.new(max_bytes: Size) -> Replies { Replies { max_bytes } }

pub shared port Unread = Replies { admit, note_progress, release }

default Unread = Replies {}

unique type Room { socket: net.ConnId } cleanup Unread.release(socket)

// Fails with `:busy`, having sent nothing, if no room can be made for the reply.
pub fn send(edit connection: listener.Connection, caller: Caller, bytes: [u8]) {
  // The bytes go out in order, and all of them do unless it fails.
  spec piece_count = max(bytes.size.ceil_div(8_192), 1)
  claim before listener.Connection.send(_, sent) {
    from = 8_192 * listener.Connection.send.calls.size
    from <= bytes.size and sent == bytes[from..min(from + 8_192, bytes.size)]
  }

  claim if succeeds { listener.Connection.send.calls.size == piece_count }

  if bytes.size <= piece_size { return connection.send(bytes) }
  socket = connection.socket
  is_signed_in = caller is not :anonymous
  reply = Reply { socket, size: bytes.size, is_signed_in, moved: Clock.monotonic() }
  dropped = Unread.admit(reply) else fail Refusal.busy
  _room = Room { socket }
  for other in dropped { Net.cancel_holder(other) }
  for done in 0..bytes.size.ceil_div(piece_size) {
    invariant listener.Connection.send.calls.size == done

    from = done * piece_size
    connection.send(bytes[from..min(from + piece_size, bytes.size)])
    connection.flush()
    Unread.note_progress(socket, Clock.monotonic())
  }
}

// Returns the connections that have to be closed to make room, or none if there's no making it.
// The clients that have gone longest without reading are the first to go.
fn Replies.admit(edit self, new: Reply) -> List<net.ConnId>? {
  var kept = copy @held, dropped = List<net.ConnId>()
  var total = kept.values().sum(reply => reply.size)
  for key in @held.keys().sorted_by(key => @held[key].moved) {
    invariant total == kept.values().sum(reply => reply.size)

    if total + new.size <= @max_bytes { break }
    if @held[key].gives_way_to(new) and kept.swap_remove(key) is some(reply) {
      dropped.push(reply.socket)
      total -= reply.size
    }
  }

  if total + new.size > @max_bytes { return none }
  kept[new.socket.key()] = new
  @held = kept
  dropped
}

// A stranger's reply always gives way to a boat's or a gauge's, and never the other way around.
fn Reply.gives_way_to(self, new: Reply) -> Bool {
  if @is_signed_in == new.is_signed_in { new.moved - @moved >= max_pause } else { new.is_signed_in }
}

fn Replies.note_progress(edit self, socket: net.ConnId, now: MonotonicTime) {
  if edit @held.get(socket.key()) is some(reply) { reply.moved = now }
}

fn Replies.release(edit self, socket: net.ConnId) { @held.swap_remove(socket.key()) }
