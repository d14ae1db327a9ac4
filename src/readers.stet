// Answers readers. Each answer comes from one snapshot of what's on disk.
import net
import server/listener { Connection }
import ./answers
import ./counts { Field }
import ./discards { Discard }
import ./filters { Filters }
import ./pace
import ./requests { Query, Request }
import ./search { Search }
import ./state { database, Room, State }
import ./window { Window }

const max_line_size = 4_096
const rows_per_piece = 256
const bytes_per_piece = 64 << 10

pub const options: listener.Options = listener.Options {
  max_connections: 64,  // A slow reader keeps its snapshot in memory.
  files_per_connection: 0,
  memory_per_connection: 1 << 20,
  idle_timeout: 10m,
  request_read_timeout: 30s,
  queues_new_callers: false,  // or else a new reader would wait for the long searches to end
}

pub fn handle_connection(edit connection: Connection, room: Room) {
  loop {
    connection.mark_idle()
    line = connection.read_line(max_line_size) catch :too_long {
      connection.skip_line()
      connection.send("error the request is too long\n")
      continue
    }

    request = requests.parse_request(line, Clock.now()) catch refusal {
      connection.send("error {refusal.text}\n")
      if refusal is :unknown_command { return }  // It may be speaking another protocol.
      continue
    }

    state = database.state()
    pace.holding_snapshot(state.received, () => send_answer(edit connection, request, state, room))
  }
}

fn send_answer(edit connection: Connection, request: Request, state: State, room: Room) {
  var answer = Answer {}
  match request {
    :history(query) => {
      send_discards(edit connection, edit answer, state, query)  // so that no gap goes unnoticed
      send_runs(edit connection, edit answer, state, query)
    }
    :discarded(query) => send_discards(edit connection, edit answer, state, query)
    :search(wanted) => send_search(edit connection, edit answer, state, wanted)
    :count(field, filters) => send_counts(edit connection, edit answer, state, field, filters)
    :hosts => send_hosts(edit connection, edit answer, state)
    :status => answer.lines.add(answers.status_lines(state, room))
  }

  connection.send("{answer.lines}end\n")
}

// An answer that's cut short has no "end" line, so there's nothing more to say.
pub fn send_goodbye(_socket: net.Conn, _reason: listener.EndReason) {}

fn send_runs(edit connection: Connection, edit answer: Answer, state: State, query: Query) {
  runs = state.runs.rows.all_by(it => it.history).under(query.host)
  for row in runs.from((query.host, query.window.since)) {
    run = row.value()
    if query.window.matches(run.message.severity, run.tally) {
      answer.lines.add(answers.run_line(run))
    }

    answer.finish_row(edit connection)
  }
}

fn send_discards(edit connection: Connection, edit answer: Answer, state: State, query: Query) {
  answer.add_unattributed(state, query.window)
  for row in state.discards.by_host.all().under(query.host) {
    answer.add_discard("discarded", row.value(), query.window)
    answer.finish_row(edit connection)
  }
}

fn send_search(edit connection: Connection, edit answer: Answer, state: State, wanted: Search) {
  answer.add_all_discards(state, wanted.filters)
  var found = wanted.find_runs(state.runs)
  if found.omitted_runs > 0 {
    answer.lines.add("omitted {found.omitted_runs} {found.omitted_messages}\n")
  }

  pace.holding_gathered(found.bytes(), () => {
    while found.take_earliest() is some(next) {
      run = state.runs.rows.get(next.key) else panic("a snapshot keeps its runs")
      answer.lines.add(answers.run_line_with_host(run))
      answer.finish_row(edit connection)
    }
  })
}

fn send_counts(
  edit connection: Connection,
  edit answer: Answer,
  state: State,
  field: Field,
  filters: Filters,
) {
  answer.add_all_discards(state, filters)
  counted = counts.count(state, field, filters)
  bytes = counted.bytes
  var ranking = counted.ranked()
  pace.holding_gathered(bytes, () => {
    while ranking.take_highest() is some((value, totals)) {
      answer.lines.add(answers.count_line(field, value, totals))
      answer.finish_row(edit connection)
    }
  })
}

fn send_hosts(edit connection: Connection, edit answer: Answer, state: State) {
  var host = ""
  loop {
    host = state.host_after(host) else return
    answer.lines.add("host {host}\n")
    answer.finish_row(edit connection)
  }
}

// The part of an answer that hasn't been sent yet.
type Answer { lines: Text = "", rows_read: Int = 0 }

fn Answer.add_discard(edit self, label: Str, discard: Discard, window: Window) {
  if window.matches(discard.severity, discard.tally) {
    @lines.add(answers.discard_line(label, discard))
  }
}

fn Answer.add_unattributed(edit self, state: State, window: Window) {
  for row in state.discards.unattributed.all() { @add_discard("unattributed", row.value(), window) }
}

// Adds at most two lines for each severity, however many hosts there are.
fn Answer.add_all_discards(edit self, state: State, filters: Filters) {
  @add_unattributed(state, filters.window)
  for total in search.sum_discards(state.discards, filters) {
    if total is some(discard) { @lines.add(answers.discard_line("discarded", discard)) }
  }
}

// Sends a long answer in pieces, so that it takes little memory and doesn't hold up the senders.
fn Answer.finish_row(edit self, edit connection: Connection) {
  @rows_read += 1
  if @rows_read < rows_per_piece and @lines.size < bytes_per_piece { return }
  connection.send(@lines)
  self = Answer {}
  pace.give_way()
}
