import fake_net { FakeNet, Network }
import tasks

with Network = fake_net.new_fake_network(fake_net.no_faults), Net = FakeNet {}

const room = 1_000_000

type Tenths = Int where 0 <= it <= 60  // of a second
type Tens = Int where 0 <= it <= 100   // of kilobytes
type Pace = never_reads | steady | quick
type Client { is_boat: Bool, arrives: Tenths, size: Tens, pace: Pace }
type Outcome = whole | busy | cut_off

// Sends one client its reply. A steady one reads a piece each second.
fn serve(number: Int, client: Client) -> Outcome {
  port = net.Port.of(9_000 + number) else panic("there are few clients")
  _ = tasks.sleep(100ms * client.arrives)
  :ok(listening) = Net.listen("127.0.0.1", port) else panic("the port is free")
  peer = net.connect("127.0.0.1", port)
  bytes = List.filled(max(10_000 * client.size, piece_size), u8('x'))
  (outcome, received) = tasks.all(
    () => {
      :ok(socket) = Net.accept(listening) else panic("a client has connected")
      var connection = listener.wrap_outgoing(socket.id(), 60s)
      send(edit connection, if client.is_boat { :boat("ana") } else { :anonymous }, bytes) catch e {
        return if e is Refusal(:busy) { Outcome.busy } else { Outcome.cut_off }
      }

      Outcome.whole
    },
    () => {
      var got = List<u8>()
      while client.pace is not :never_reads and Net.read(peer, edit got, piece_size) is :ok(_) {
        if client.pace is :steady { _ = tasks.sleep(1s) }
      }

      got.size
    },
  )
  if outcome is :busy { expect received == 0 }
  if outcome is :whole and client.pace is not :never_reads { expect received == bytes.size }
  outcome
}

test "among clients who ask at the same time, one that reads loses its reply only to a boat" (
  clients: List<Client>,
) with Unread = Replies.new(room) {
  outcomes = tasks.map_index(clients.size, i => serve(i, clients[i]))
  boats = clients.count(client => client.is_boat)
  for i, client in clients {
    if client.pace is :never_reads { continue }
    if client.is_boat or boats == 0 { expect outcomes[i] is not :cut_off }

    // Strangers never keep a boat from its reply, and nobody does if it's small.
    if (client.is_boat and boats == 1) or client.size == 0 { expect outcomes[i] is :whole }
  }
}

test "a client that's still reading keeps its reply, and one that has stalled doesn't"
    with Unread = Replies.new(room) {
  (pace, expected) =
    each((Pace.steady, [Outcome.whole, :busy]), (Pace.never_reads, [Outcome.cut_off, :whole]))
  clients: List<Client> = [
    Client { is_boat: false, arrives: 0, size: 90, pace },
    Client { is_boat: false, arrives: 60, size: 90, pace: :quick },
  ]
  expect tasks.map_index(2, i => serve(i, clients[i])) == expected
}
