// Handles one connection, which is one sounder's stream of pings. Connections share nothing.
import net
import tasks
import server/listener
import ./echoes { Levels }
import ./protocol { Request }
import ./replies
import ./survey { Answer, Survey }

const max_line_size = 32 << 10  // about twice what the largest ping needs

pub const options: listener.Options = listener.Options {
  shutdown_timeout: 4s,
  files_per_connection: 0,
  memory_per_connection: 1 << 20,
  limits: tasks.Limits { cpu: :per_slice(10s), memory: 8 << 20 },
}

pub fn handle_connection(edit connection: listener.Connection, levels: Levels) {
  claim never uses network except [answer_pings, send_last_news, send_news]

  var trip = Survey(levels)
  goodbye = answer_pings(edit connection, edit trip) catch reason {
    // The client may still be listening in these cases.
    if reason is :closed | :idle | :draining { send_last_news(edit connection, edit trip) }
    fail reason
  }

  send_last_news(edit connection, edit trip)
  send_news(edit connection, goodbye)
}

spec fn replies_sent() -> Int { listener.Connection.send.calls.size }

spec fn pings_read() -> Int {
  read_request.calls.count(call => call.result is some(read) and read.0.is_ping())
}

spec fn opens_read() -> Int {
  read_request.calls.count(call => call.result is some(read) and read.0 is :open(_) | :bad_open)
}

spec fn opens_accepted() -> Int {
  read_request.calls.count(call => call.result is some(read) and read.0 is :open(_))
}

spec fn drafts_read() -> Int {
  read_request.calls.count(call => call.result is some(read) and read.0 is :draft(_) | :bad_draft)
}

spec fn replies_owed() -> Int { pings_read() + opens_read() + drafts_read() }

// The last draft that came before any ping, or else 0.
spec fn draft_among(requests: [Request]) -> Int {
  request = requests.last() else return 0
  earlier = requests[..requests.size - 1]
  is_in_time = earlier.count(each => each.is_ping()) == 0
  if is_in_time and request is :draft(draft) { draft } else { draft_among(earlier) }
}

spec fn requests_read() -> [Request] { read_request.calls.filter_map(call => (try call.result).0) }
spec fn draft_given() -> Int { draft_among(requests_read()) }

spec fn overlong_lines() -> Int {
  read_request.calls.count(call => call.result is some(read) and read.1)
}

spec fn is_answer(text: [u8], number: Int, answer: Answer) -> Bool {
  answer.number == number
    and replies.is_whole_lines(text)
    and replies.depth_lines(text) == [replies.depth_line(number, answer.depth, draft_given())]
}

// Returns the last line to send, once a request ends the stream.
fn answer_pings(edit connection: listener.Connection, edit trip: Survey) -> Text {
  proved require trip.pings == 0 and trip.draft == 0

  // Every ping, OPEN or DRAFT so far has had exactly one reply before another line is read, or
  // the trip ends.
  claim before read_request(_) { replies_sent() == replies_owed() }
  claim if succeeds { replies_sent() == replies_owed() }
  claim before listener.Connection.send(_, _) { replies_sent() + 1 == replies_owed() }

  // The reply to a ping has one DEPTH line, with that ping's number and what was made of it, plus
  // the draft. The reply to an OPEN or a DRAFT has none.
  claim before listener.Connection.send(_, text) {
    last read_request returned read
      and if read.0.is_ping() {
        (last Survey.hear returned heard and is_answer(text, pings_read(), heard))
          or (last Survey.miss returned missed and is_answer(text, pings_read(), missed))
      } else {
        replies.is_news(text)
      }
  }

  // The fisher's depth is set by each OPEN that's accepted, and by no other line.
  claim before Survey.set_open(_, at_least) {
    last read_request returned read and read.0 is :open(sent) and sent == at_least
  }

  claim before read_request(_) { Survey.set_open.calls.size == opens_accepted() }

  claim before Survey.hear(_, heard) {
    last read_request returned read and read.0 is :ping(sent) and sent == heard
  }

  // A ping that could be read is never answered as if it couldn't.
  claim before Survey.miss(_, flaw) {
    last read_request returned read and read.0 is :bad_ping(found) and found == flaw
  }

  // Nothing else is read, apart from the rest of an overlong line.
  claim before read_request(_) { discard_line.calls.size == overlong_lines() }
  claim never uses network except [read_request, discard_line, listener.Connection.send]
  claim never uses listener.Connection.skip except [discard_line]

  claim if succeeds { replies.is_news(result) }

  loop {
    invariant replies_sent() == replies_owed() and pings_read() == trip.pings
    invariant requests_read().count(each => each.is_ping()) == trip.pings
    invariant trip.draft == draft_given()

    connection.mark_idle()  // A shutdown doesn't wait for a connection that is between requests.
    (request, is_overlong) = read_request(edit connection)
    answer = match request {
      :ping(ping) => trip.hear(ping)
      :bad_ping(flaw) => trip.miss(flaw)
      :open(at_least) => {
        trip.set_open(at_least)
        send_news(edit connection, replies.format_open(at_least))
        continue
      }
      :bad_open => {
        send_news(edit connection, "OPEN refused\n")
        continue
      }
      :draft(draft) => {
        is_accepted = trip.set_draft(draft)
        reply = if is_accepted { replies.format_draft(draft) } else { "DRAFT refused\n" }
        send_news(edit connection, reply)
        continue
      }
      :bad_draft => {
        send_news(edit connection, "DRAFT refused\n")
        continue
      }
      :blank => continue
      :end => return "BYE end\n"
      :unknown => return "BYE bad-command\n"  // The client may be speaking some other protocol.
    }

    connection.send(replies.format_answer(answer, trip.draft))

    // This comes after the answer, since the line may never end.
    if is_overlong { discard_line(edit connection) }
  }
}

fn send_last_news(edit connection: listener.Connection, edit trip: Survey) {
  send_news(edit connection, replies.format_news(trip.finish(), trip.draft))
  connection.flush()
  connection.mark_idle()
}

fn send_news(edit connection: listener.Connection, text: Str) {
  proved require replies.is_news(text)

  connection.send(text)
}

// Also returns whether the line was too long, in which case it's left unread.
fn read_request(edit connection: listener.Connection) -> (Request, Bool) {
  // It reads one line, which counts as a ping if its first word is PING, even if it's incomplete.
  claim listener.Connection.read_line.calls.size <= 1
  claim never uses network except [listener.Connection.read_line, listener.Connection.read_exact]
  claim every listener.Connection.read_line(_, _) returned line {
    succeeds and result == (protocol.parse(line), false)
  }

  claim if succeeds and result.1 {
    connection.consumed == old connection.consumed
      and result.0.is_ping()
        == protocol.is_ping_line(connection.buffered().first_items(max_line_size))
  }

  claim every listener.Connection.read_exact(_, _) returned start {
    succeeds and result.0.is_ping() == protocol.is_ping_line(start)
  }

  line = connection.read_line(max_line_size) catch reason {
    if reason is :too_long {
      start = connection.buffered().first_items(max_line_size)
      return (protocol.parse_partial(start, :too_long), true)
    }

    if reason is :closed and not connection.buffered().trim().is_empty() {
      start = connection.read_exact(connection.buffered_size())
      return (protocol.parse_partial(start, :cut_off), false)
    }

    fail reason
  }

  (protocol.parse(line), false)
}

// With `Connection.skip_line`, a stream that ended inside the line would be reset, and the client
// could lose its last answers.
fn discard_line(edit connection: listener.Connection) {
  claim if succeeds {
    connection.consumed.count_of('\n') == (old connection.consumed).count_of('\n') + 1
      and connection.consumed.last() == some('\n')
  }

  loop {
    invariant connection.consumed.count_of('\n') == (old connection.consumed).count_of('\n')

    if connection.buffered().find('\n') is some(end) { return connection.skip(end + 1) }
    connection.skip(connection.buffered_size())
    connection.mark_idle()
    connection.fill_buffer()
  }
}

// The listener calls this whenever a connection ends, unless handle_connection returned normally.
pub fn send_goodbye(socket: net.Conn, reason: listener.EndReason) {
  match reason {
    :full => _ = Net.write(socket, "BYE full\n")
    :idle => _ = Net.write(socket, "BYE idle\n")
    :draining => _ = Net.write(socket, "BYE shutdown\n")
    :too_long | :stopped(_) | :closed | :aborted => {}
  }
}
