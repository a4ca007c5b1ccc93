// Writes a guest's outbox to their socket, and decides when.
import net
import tasks
import server/listener
import ./hall { Outbox }

const max_batch_size = 64 << 10

// A guest's lines are still obeyed after they hang up, so this stands in for `Connection.send`,
// after whose failure a connection gives no more lines. Once it's cut off, it drops all text.
pub type Sender { batch: Text, write_timeout: Duration, is_cut_off: Bool = false }

// The greeting goes out with the first outbox.
pub fn Sender.new(greeting: Str, write_timeout: Duration) -> Sender {
  Sender { batch: greeting, write_timeout }
}

// Holds the text back if the guest's next line is already here, so that replies share a write.
pub fn Sender.send(edit self, connection: listener.Connection, outbox: Outbox) {
  @batch.add(outbox.text)
  is_more_coming = not outbox.is_last and connection.buffered().has('\n')
  if not is_more_coming or @batch.size >= max_batch_size { @flush(connection.socket) }
}

fn Sender.flush(edit self, socket: net.Conn) fails listener.EndReason {
  batch = replace(edit @batch, "")
  if @is_cut_off or batch.is_empty() { return }
  (outcome, _) = net.write_counted(socket, batch, @write_timeout)
  @is_cut_off = outcome is not :sent

  // A guest who has stopped reading is dropped, unless they've closed their sending side.
  if outcome is :timed_out and not has_hung_up(socket) { fail listener.EndReason.aborted }
}

fn has_hung_up(socket: net.Conn) -> Bool {
  tasks.limit_waits(1ms, () => Net.wait_for_close(socket)) is :closed
}
