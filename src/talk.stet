// Handles one connection: it sends what's in the guest's outbox, and obeys each line they type.
import net
import shared_state
import tasks
import server/listener
import ./command
import ./hall { Shared }
import ./refusal { Refusal }
import ./seat { GuestId }
import ./stance { Misstep }

const max_line_size = 256
const max_batch_size = 64 << 10
const max_silence = 60m  // People wait for their friends to arrive.

const greeting = """
  Welcome to Lakes in Giant Footprints.
  Type join to sit down, rules to learn the game, or help for the commands.

  """

pub const options: listener.Options = listener.Options {
  idle_timeout: forever,  // It would count from the last byte, and Silence counts whole lines.
  shutdown_timeout: 4s,
  files_per_connection: 0,
  memory_per_connection: 2 * hall.max_outbox_size,
  limits: tasks.Limits { cpu: :per_slice(10s), memory: 4 << 20 },
}

// However a connection ends, its Visit is dropped, and that gives up its seat.
unique type Visit { guest: GuestId } cleanup see_off(guest)

fn see_off(guest: GuestId) {
  shared_state.change(Shared, (state, tx) => state.see_off(edit tx, guest))
}

// It began with a guest's last whole line, or the end of their last game if that was later.
type Silence { began: MonotonicTime, was_playing: Bool = false }

fn Silence.new() -> Silence { Silence { began: Clock.monotonic() } }

// A player may wait a long time for their turn, and the turn timer ends every game.
fn Silence.time_left(edit self, is_playing: Bool) -> Duration {
  if @was_playing { @began = Clock.monotonic() }
  @was_playing = is_playing
  if is_playing { forever } else { @began + max_silence - Clock.monotonic() }
}

// Output that's waiting to share a write. A guest's lines are still obeyed after they hang up, so
// this stands in for `Connection.send`, after whose failure a connection gives no more lines.
type Output { batch: Text, is_cut_off: Bool = false }

fn Output.flush(edit self, socket: net.Conn) fails listener.EndReason {
  batch = replace(edit @batch, "")
  if @is_cut_off or batch.is_empty() { return }
  (outcome, _) = net.write_counted(socket, batch, options.write_timeout)
  @is_cut_off = outcome is not :sent

  // A guest who has stopped reading is dropped, unless they've closed their sending side.
  if outcome is :timed_out and not has_hung_up(socket) { fail listener.EndReason.aborted }
}

fn has_hung_up(socket: net.Conn) -> Bool {
  tasks.limit_waits(1ms, () => Net.wait_for_close(socket)) is :closed
}

pub fn handle_connection(edit connection: listener.Connection) {
  visit = Visit { guest: shared_state.change(Shared, (state, _) => state.admit()) }
  var output = Output { batch: greeting }, silence = Silence(), is_too_long = false
  loop {
    outbox = shared_state.change(Shared, (state, _) => state.take_outbox(visit.guest))
    output.batch.add(outbox.text)
    can_wait = connection.buffered().has('\n') and output.batch.size < max_batch_size
    if outbox.is_last or not can_wait { output.flush(connection.socket) }
    if outbox.is_last { return }

    is_playing = shared_state.read(Shared, state => state.is_playing(visit.guest))
    connection.mark_idle()
    line = tasks.limit_waits(
      silence.time_left(is_playing),
      () => connection.read_line_or(
        max_line_size,
        hall.output_added.derive(visit.guest),
        () => shared_state.read(Shared, state => state.has_output(visit.guest)),
      ),
    ) catch :too_long {
      // Drop only what has arrived, since skip_line would wait for the rest and send nothing.
      connection.skip(connection.buffered().find_or_end('\n'))
      is_too_long = true
      continue
    }

    typed = line else continue
    silence = Silence()
    if is_too_long {
      refuse(visit.guest, "that line is too long")
    } else {
      obey(visit.guest, typed)
    }

    is_too_long = false
  }
}

// People mistype, so a bad line doesn't end the connection, which would forfeit their game.
fn obey(guest: GuestId, line: [u8]) {
  parsed = command.parse(line) catch mistake { return refuse(guest, mistake.reason) }
  order = parsed else return
  shared_state.change(Shared, (state, tx) => state.obey(edit tx, guest, order)) catch refusal {
    match refusal {
      Refusal(why) => refuse(guest, why.reason)
      Misstep(why) => refuse(guest, why.reason)
    }
  }
}

fn refuse(guest: GuestId, reason: Str) {
  shared_state.change(Shared, (state, tx) => state.tell(edit tx, guest, "Sorry: {reason}.\n"))
}

// The listener calls this whenever a connection ends, unless handle_connection returned normally.
pub fn send_goodbye(socket: net.Conn, reason: listener.EndReason) {
  match reason {
    :full => _ = Net.write(socket, "The server is full. Goodbye.\n")
    :draining => _ = Net.write(socket, "The server is shutting down. Goodbye.\n")
    :idle => _ = Net.write(socket, "You've been silent for too long. Goodbye.\n")
    :too_long | :stopped(_) | :closed | :aborted => {}
  }
}
