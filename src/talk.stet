// Handles one connection, which is one sounder's stream of pings. Connections share nothing.
import net
import tasks
import server/listener
import ./echoes { Levels }
import ./protocol { Request }
import ./replies
import ./survey { Survey }

const max_line_size = 32 << 10  // about twice what the largest ping needs

pub const options: listener.Options = listener.Options {
  shutdown_timeout: 4s,
  files_per_connection: 0,
  memory_per_connection: 1 << 20,
  limits: tasks.Limits { cpu: :per_slice(10s), memory: 8 << 20 },
}

pub fn handle_connection(edit connection: listener.Connection, levels: Levels) {
  var trip = Survey(levels)
  goodbye = answer_pings(edit connection, edit trip) catch reason {
    // The client may still be listening in these cases.
    if reason is :closed | :idle | :draining { send_last_news(edit connection, edit trip) }
    fail reason
  }

  send_last_news(edit connection, edit trip)
  connection.send(goodbye)
}

// Returns the last line to send, once a request ends the stream.
fn answer_pings(edit connection: listener.Connection, edit trip: Survey) -> Text {
  loop {
    connection.mark_idle()  // A shutdown doesn't wait for a connection that is between requests.
    answer = match read_request(edit connection) {
      :ping(ping) => trip.hear(ping)
      :bad_ping(flaw) => trip.miss(flaw)
      :blank => continue
      :end => return "BYE end\n"
      :unknown => return "BYE bad-command\n"  // The client may be speaking some other protocol.
    }

    connection.send(replies.format_answer(answer))
  }
}

fn send_last_news(edit connection: listener.Connection, edit trip: Survey) {
  connection.send(replies.format_news(trip.finish()))
  connection.flush()
  connection.mark_idle()
}

fn read_request(edit connection: listener.Connection) -> Request {
  line = connection.read_line(max_line_size) catch reason {
    if reason is :too_long {
      request = protocol.parse_partial(connection.buffered().first_items(max_line_size), :too_long)

      // If the stream ends inside this line, the next read says so, once this ping has its answer.
      connection.skip_line() catch :closed {}
      return request
    }

    if reason is :closed and not connection.buffered().trim().is_empty() {
      return protocol.parse_partial(connection.read_exact(connection.buffered_size()), :cut_off)
    }

    fail reason
  }

  protocol.parse(line)
}

// The listener calls this whenever a connection ends, unless handle_connection returned normally.
pub fn send_goodbye(socket: net.Conn, reason: listener.EndReason) {
  match reason {
    :full => _ = Net.write(socket, "BYE full\n")
    :idle => _ = Net.write(socket, "BYE idle\n")
    :draining => _ = Net.write(socket, "BYE shutdown\n")
    :too_long | :stopped(_) | :closed | :aborted => {}
  }
}
