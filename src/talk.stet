// Handles one connection: it sends what's in the guest's outbox, and obeys each line they type.
import net
import shared_state
import tasks
import server/listener
import ./command
import ./hall { Shared }
import ./refusal { Refusal }
import ./seat { GuestId }
import ./sender { Sender }
import ./stance { Misstep }

const max_line_size = 256
const max_silence = 60m  // People wait for their friends to arrive.

// A line of this size is too long even if its last byte turns out to be part of a CRLF.
const max_read_size = max_line_size + 2

const greeting = """
  Welcome to Lakes in Giant Footprints.
  Type join to sit down, rules to learn the game, or help for the commands.

  """

pub const options: listener.Options = listener.Options {
  idle_timeout: forever,  // It would count from the last byte, and Silence counts whole lines.
  shutdown_timeout: 4s,
  files_per_connection: 0,
  memory_per_connection: 2 * hall.max_outbox_size,
  limits: tasks.Limits { cpu: :per_slice(10s), memory: 4 << 20 },
}

// However a connection ends, its Visit is dropped, and that gives up its seat.
unique type Visit { guest: GuestId } cleanup see_off(guest)

fn see_off(guest: GuestId) {
  shared_state.change(Shared, (state, tx) => state.see_off(edit tx, guest))
}

// It began with a guest's last whole line, or the end of their last game if that was later.
type Silence { began: MonotonicTime, was_playing: Bool = false }

fn Silence.new() -> Silence { Silence { began: Clock.monotonic() } }

// A player may wait a long time for their turn, and the turn timer ends every game.
fn Silence.time_left(edit self, is_playing: Bool) -> Duration {
  if @was_playing { @began = Clock.monotonic() }
  @was_playing = is_playing
  if is_playing { forever } else { @began + max_silence - Clock.monotonic() }
}

pub fn handle_connection(edit connection: listener.Connection) {
  visit = Visit { guest: shared_state.change(Shared, (state, _) => state.admit()) }
  var sender = Sender(greeting, options.write_timeout), silence = Silence()
  loop {
    outbox = shared_state.change(Shared, (state, _) => state.take_outbox(visit.guest))
    sender.send(connection, outbox)
    if outbox.is_last { return }

    line = read_line(edit connection, visit.guest, edit silence) else continue
    obey(visit.guest, line)
  }
}

// Returns none if there may be something to send first. Fails with `:idle` if the silence runs out.
fn read_line(
  edit connection: listener.Connection,
  guest: GuestId,
  edit silence: Silence,
) -> List<u8>? {
  is_playing = shared_state.read(Shared, state => state.is_playing(guest))
  connection.mark_idle()
  line = tasks.limit_waits(
    silence.time_left(is_playing),
    () => connection.read_line_or(
      max_read_size,
      hall.output_added.derive(guest),
      () => shared_state.read(Shared, state => state.has_output(guest)),
    ),
  ) catch :too_long {
    shorten_line(edit connection)
    return none
  }

  if line is not none { silence = Silence() }
  line
}

// Drops the start of a very long line, and leaves enough that `obey` will refuse it once it ends.
// `Connection.skip_line` would wait for that end, and nothing could be sent meanwhile.
fn shorten_line(edit connection: listener.Connection) {
  connection.skip(connection.buffered().find_or_end('\n') - max_read_size)
}

// People mistype, so a bad line doesn't end the connection, which would forfeit their game.
fn obey(guest: GuestId, line: [u8]) {
  if line.size > max_line_size { return refuse(guest, "that line is too long") }
  parsed = command.parse(line) catch mistake { return refuse(guest, mistake.reason) }
  order = parsed else return
  shared_state.change(Shared, (state, tx) => state.obey(edit tx, guest, order)) catch refusal {
    match refusal {
      Refusal(why) => refuse(guest, why.reason)
      Misstep(why) => refuse(guest, why.reason)
    }
  }
}

fn refuse(guest: GuestId, reason: Str) {
  shared_state.change(Shared, (state, tx) => state.tell(edit tx, guest, "Sorry: {reason}.\n"))
}

// The listener calls this whenever a connection ends, unless handle_connection returned normally.
pub fn send_goodbye(socket: net.Conn, reason: listener.EndReason) {
  match reason {
    :full => _ = Net.write(socket, "The server is full. Goodbye.\n")
    :draining => _ = Net.write(socket, "The server is shutting down. Goodbye.\n")
    :idle => _ = Net.write(socket, "You've been silent for too long. Goodbye.\n")
    :too_long | :stopped(_) | :closed | :aborted => {}
  }
}
