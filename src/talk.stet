// Handles one connection, which is one sounder's stream of pings. Connections share nothing.
import net
import tasks
import server/listener
import ./echoes { Levels }
import ./protocol { Request }
import ./replies
import ./survey { Survey }

const max_line_size = 32 << 10  // about twice what the largest ping needs

pub const options: listener.Options = listener.Options {
  shutdown_timeout: 4s,
  files_per_connection: 0,
  memory_per_connection: 1 << 20,
  limits: tasks.Limits { cpu: :per_slice(10s), memory: 8 << 20 },
}

pub fn handle_connection(edit connection: listener.Connection, levels: Levels) {
  var trip = Survey(levels)
  goodbye = answer_pings(edit connection, edit trip) catch reason {
    // The client may still be listening in these cases.
    if reason is :closed | :idle | :draining { send_last_news(edit connection, edit trip) }
    fail reason
  }

  send_last_news(edit connection, edit trip)
  connection.send(goodbye)
}

// Returns the last line to send, once a request ends the stream.
fn answer_pings(edit connection: listener.Connection, edit trip: Survey) -> Text {
  // Every ping so far has had exactly one answer before another line is read.
  claim before read_request(_) {
    listener.Connection.send.calls.size == Survey.hear.calls.size + Survey.miss.calls.size
  }

  loop {
    connection.mark_idle()  // A shutdown doesn't wait for a connection that is between requests.
    (request, is_overlong) = read_request(edit connection)
    answer = match request {
      :ping(ping) => trip.hear(ping)
      :bad_ping(flaw) => trip.miss(flaw)
      :blank => continue
      :end => return "BYE end\n"
      :unknown => return "BYE bad-command\n"  // The client may be speaking some other protocol.
    }

    connection.send(replies.format_answer(answer))

    // This comes after the answer, since the line may never end.
    if is_overlong { discard_line(edit connection) }
  }
}

fn send_last_news(edit connection: listener.Connection, edit trip: Survey) {
  connection.send(replies.format_news(trip.finish()))
  connection.flush()
  connection.mark_idle()
}

// Also returns whether the line was too long, in which case it's left unread.
fn read_request(edit connection: listener.Connection) -> (Request, Bool) {
  line = connection.read_line(max_line_size) catch reason {
    if reason is :too_long {
      start = connection.buffered().first_items(max_line_size)
      return (protocol.parse_partial(start, :too_long), true)
    }

    if reason is :closed and not connection.buffered().trim().is_empty() {
      start = connection.read_exact(connection.buffered_size())
      return (protocol.parse_partial(start, :cut_off), false)
    }

    fail reason
  }

  (protocol.parse(line), false)
}

// With `Connection.skip_line`, a stream that ended inside the line would be reset, and the client
// could lose its last answers.
fn discard_line(edit connection: listener.Connection) {
  loop {
    if connection.buffered().find('\n') is some(end) { return connection.skip(end + 1) }
    connection.skip(connection.buffered_size())
    connection.mark_idle()
    connection.fill_buffer()
  }
}

// The listener calls this whenever a connection ends, unless handle_connection returned normally.
pub fn send_goodbye(socket: net.Conn, reason: listener.EndReason) {
  match reason {
    :full => _ = Net.write(socket, "BYE full\n")
    :idle => _ = Net.write(socket, "BYE idle\n")
    :draining => _ = Net.write(socket, "BYE shutdown\n")
    :too_long | :stopped(_) | :closed | :aborted => {}
  }
}
