// Handles one connection: it reads each line, and sends the reply. A watcher is also sent reports.
import net
import shared_state
import tasks
import server/listener
import ./fleet { Outline }
import ./gate { Gate }
import ./notice
import ./protocol { Feed, Goodbye, Reply, Request }

const max_line_size = 256

pub const options: listener.Options = listener.Options {
  // A caller may have nothing to say for as long as the bridge takes to move.
  idle_timeout: 15m,
  read_timeout: 60s,
  shutdown_timeout: 4s,
  limits: tasks.Limits { cpu: :per_slice(10s), memory: 16 << 20 },
  // The listener would drop an HTTP request with no reply. It's safe to read one only because an
  // unknown command ends a connection that has had no `ok`, so nothing that follows is obeyed.
  http: true,
}

// What one connection remembers. If it's watching, `reports_seen` counts the gate's reports from
// before it began, and those that it has been sent or that its feed left out.
type Caller { reports_seen: Int? = none, feed: Feed = :everything, has_had_ok: Bool = false }

// What the server does about a line.
type Response = nothing | reply(Reply) | hang_up(Goodbye)

pub fn handle_connection(edit connection: listener.Connection, outlines: [Outline]) {
  var caller = Caller {}
  loop {
    connection.mark_idle()
    line = connection.read_line_or(max_line_size, gate.report_added, () => caller.has_news())

    // Nothing waits between these two, so a reply is never newer than a report that follows it.
    news = caller.take_news() else return connection.send(Goodbye.behind.line)
    response: Response = if line is some(bytes) {
      caller.respond(bytes.utf8_lossy(), outlines)
    } else {
      :nothing
    }

    connection.send(news)
    match response {
      :nothing => {}
      :reply(reply) => connection.send(reply.line())
      :hang_up(goodbye) => return connection.send(goodbye.line)
    }

    if caller.reports_seen is not none { connection.idle_timeout = forever }
  }
}

fn Caller.has_news(self) -> Bool {
  @reports_seen is some(seen) and shared_state.read(Gate, state => state.report_count) > seen
}

// Returns the lines that a watcher hasn't had yet, or none if it has missed some.
fn Caller.take_news(edit self) -> Text? {
  seen = @reports_seen else return ""
  var reports = try shared_state.read(Gate, state => state.reports_after(seen))
  @reports_seen = seen + reports.size
  if @feed is :notices { reports.retain(report => report is :notice(_)) }
  reports.map(report => protocol.event_line(report)).join("")
}

fn Caller.respond(edit self, line: Str, outlines: [Outline]) -> Response {
  if line.is_blank() { return :nothing }
  request = protocol.parse(line) catch bad {
    // Until its first `ok`, the caller may be speaking some other protocol. Hanging up here is what
    // keeps a web page from commanding the bridge.
    if bad is :unknown_command and not @has_had_ok { return :hang_up(:unknown_command) }
    return :reply(:bad_line(bad))
  }

  reply = @answer(request, outlines)
  if reply.is_ok() { @has_had_ok = true }
  :reply(reply)
}

fn Caller.answer(edit self, request: Request, outlines: [Outline]) -> Reply {
  match request {
    :fleet => :fields(protocol.describe_fleet(outlines))
    :status => shared_state.read(Gate, state => status_reply(state))
    :notice => shared_state.read(Gate, state => notice_reply(state))
    :watch(feed) => {
      (count, reply) =
        shared_state.read(Gate, state => (state.report_count, watch_reply(state, feed)))
      @reports_seen = @reports_seen else count
      @feed = feed
      reply
    }
    :command(command) => {
      reports = gate.obey(command, outlines) catch refusal { return :refused(refusal) }
      if reports.has(:blocked) { :blocked } else { :done }
    }
  }
}

fn watch_reply(state: gate.State, feed: Feed) -> Reply {
  match feed {
    :everything => status_reply(state)
    :notices => notice_reply(state)
  }
}

fn status_reply(state: gate.State) -> Reply {
  :fields(protocol.describe_status(state.reporter.bridge))
}

fn notice_reply(state: gate.State) -> Reply {
  :fields(protocol.describe_notice(notice.shown(state.reporter.bridge)))
}

pub fn send_goodbye(socket: net.Conn, reason: listener.EndReason) {
  match reason {
    :full => _ = Net.write(socket, Goodbye.full.line)
    :too_long => _ = Net.write(socket, Goodbye.too_long.line)
    :draining | :idle | :stopped(_) | :closed | :aborted => {}
  }
}
