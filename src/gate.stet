// The state that all connections share. A change runs on a draft, so one that's refused or panics
// leaves it as it was.
import shared_state { Queue, SharedState, Tx, Visitor }
import tasks
import ./bridge { Command }
import ./fleet { Outline }
import ./reports { Report, Reporter }
import ./route

// A watcher that falls further behind than this is disconnected.
const max_kept_reports = 10_000

pub const report_added = tasks.Notify.new()

pub shared port Gate = SharedState<State>

// Each watcher keeps its own count of the reports that it has had, so a slow one delays nobody.
pub type State {
  pub readonly reporter: Reporter = Reporter.new(),
  pub readonly report_count: Int = 0,
  latest_reports: Queue<Report> = Queue(),
}

fn State.visit_tables(edit self, edit visitor: Visitor) { @latest_reports.visit(edit visitor) }

pub fn new() -> SharedState<State> { shared_state.new(State {}, State.visit_tables) }

fn State.publish(edit self, edit tx: Tx, reports: [Report]) {
  for report in reports {
    @latest_reports.push_back(report)
    @report_count += 1
    if @latest_reports.size() > max_kept_reports { _ = @latest_reports.pop_front() }
    tx.wake_all(report_added)
  }
}

// The reports that came after the first `count`, or none if some of them are no longer kept.
pub fn State.reports_after(self, count: Int) -> List<Report>? {
  first_kept = @report_count - @latest_reports.size()
  var reports = List<Report>()
  for number in count..@report_count { reports.push(try @latest_reports.get(number - first_kept)) }
  reports
}

// Returns what the watchers are told of this command.
pub fn obey(command: Command, outlines: [Outline]) -> List<Report> {
  shared_state.change(Gate, (state, tx) => {
    reports = state.reporter.obey_and_autopark(command, outlines)
    state.publish(edit tx, reports)
    reports
  })
}

// How many times faster than a real bridge this one runs.
pub type Speed = Int where 1 <= it <= 100

// Keeps the bridge moving until the server stops.
pub fn run_clock(speed: Speed) {
  while tasks.sleep(route.tick) is :woke {
    shared_state.change(
      Gate,
      (state, tx) => for _ in 0..speed {
        reports = state.reporter.tick()
        state.publish(edit tx, reports)
      },
    )
  }
}
