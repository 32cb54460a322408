// Handles one connection: it reads each line, and sends the reply. A watcher is also sent reports.
import net
import shared_state
import tasks
import server/listener
import ./fleet { Outline }
import ./gate { Gate }
import ./notice
import ./protocol { Feed }

const max_line_size = 256

pub const options: listener.Options = listener.Options {
  // A caller may have nothing to say for as long as the bridge takes to move.
  idle_timeout: 15m,
  read_timeout: 60s,
  shutdown_timeout: 4s,
  limits: tasks.Limits { cpu: :per_slice(10s), memory: 16 << 20 },
  // The listener would drop an HTTP request with no reply. It's safe to read one only because an
  // unknown command ends a connection that has had no `ok`, so nothing that follows is obeyed.
  http: true,
}

// What one connection remembers. If it's watching, `reports_seen` counts the gate's reports from
// before it began, and those that it has been sent or that its feed left out.
type Caller { reports_seen: Int? = none, feed: Feed = :everything, has_had_ok: Bool = false }

pub fn handle_connection(edit connection: listener.Connection, outlines: [Outline]) {
  var caller = Caller {}
  loop {
    connection.mark_idle()
    line = connection.read_line_or(max_line_size, gate.report_added, () => caller.has_news())

    // Nothing waits between these two, so a reply is never newer than a report that follows it.
    news = caller.take_news() else return connection.send("error behind: goodbye\n")
    reply = if line is some(bytes) { caller.reply(bytes.utf8_lossy(), outlines) } else { "" }

    connection.send(news)
    text = reply else return connection.send("error unknown_command: goodbye\n")
    connection.send(text)
    if text.starts_with("ok") { caller.has_had_ok = true }
    if caller.reports_seen is not none { connection.idle_timeout = forever }
  }
}

fn Caller.has_news(self) -> Bool {
  @reports_seen is some(seen) and shared_state.read(Gate, state => state.report_count) > seen
}

// Returns the lines that a watcher hasn't had yet, or none if it has missed some.
fn Caller.take_news(edit self) -> Text? {
  seen = @reports_seen else return ""
  var reports = try shared_state.read(Gate, state => state.reports_after(seen))
  @reports_seen = seen + reports.size
  if @feed is :notices { reports.retain(report => report is :notice(_)) }
  reports.map(report => "event {protocol.describe_report(report)}\n").join("")
}

// Returns none for an unknown command before any `ok`, when the caller may be speaking some other
// protocol.
fn Caller.reply(edit self, line: Str, outlines: [Outline]) -> Text? {
  if line.is_blank() { return "" }
  request = protocol.parse(line) catch bad {
    return match bad {
      :usage(form) => "error usage: {form}\n"
      :unknown_command if @has_had_ok => "error unknown_command: there's no such command\n"
      :unknown_command => none
    }
  }

  match request {
    :fleet => "ok {protocol.describe_fleet(outlines)}\n"
    :status => shared_state.read(Gate, state => status_reply(state))
    :notice => shared_state.read(Gate, state => notice_reply(state))
    :watch(feed) => {
      (count, reply) =
        shared_state.read(Gate, state => (state.report_count, watch_reply(state, feed)))
      @reports_seen = @reports_seen else count
      @feed = feed
      reply
    }
    :command(command) => {
      reports = gate.obey(command, outlines) catch refusal {
        return "error {refusal.name}: {refusal.message}\n"
      }

      if reports.has(:blocked) { "ok blocked\n" } else { "ok\n" }
    }
  }
}

fn watch_reply(state: gate.State, feed: Feed) -> Text {
  match feed {
    :everything => status_reply(state)
    :notices => notice_reply(state)
  }
}

fn status_reply(state: gate.State) -> Text {
  "ok {protocol.describe_status(state.reporter.bridge)}\n"
}

fn notice_reply(state: gate.State) -> Text {
  "ok {protocol.describe_notice(notice.shown(state.reporter.bridge))}\n"
}

pub fn send_goodbye(socket: net.Conn, reason: listener.EndReason) {
  match reason {
    :full => _ = Net.write(socket, "error full: too many callers\n")
    :too_long => _ = Net.write(socket, "error too_long: goodbye\n")
    :draining | :idle | :stopped(_) | :closed | :aborted => {}
  }
}
