// Writes the lines that answer readers. README.md describes them.
import time
import ./counts { Field, Totals }
import ./discards { Discard }
import ./message { shown }
import ./runs { Run }
import ./state { Room, State }
import ./tally { Tally }

pub fn run_line(run: Run) -> Text { "run {run_fields(run)}\n" }

pub fn run_line_with_host(run: Run) -> Text { "run {run.message.host} {run_fields(run)}\n" }

fn run_fields(run: Run) -> Text {
  message = run.message
  fields = [message.app, message.process, message.message_id, message.structured_data].map(
    field => shown(field)
  )
  origin = "{message.facility.name} {message.sender} {fields.join(" ")}"
  ending = if message.is_truncated { `\...` } else { "" }
  "{tally_fields(run.tally)} {message.severity.name} {origin} {message.text}{ending}"
}

pub fn discard_line(label: Str, discard: Discard) -> Text {
  "{label} {tally_fields(discard.tally)} {discard.severity.name}\n"
}

pub fn count_line(field: Field, value: Str, totals: Totals) -> Text {
  discarded = if field is :host { "{totals.discarded}" } else { "-" }
  "count {value} {totals.runs} {totals.messages} {discarded}\n"
}

pub fn status_lines(state: State, room: Room) -> Text {
  """
    received {state.received}
    runs {state.runs.rows.size()}
    bytes {state.runs.used_bytes} of {room.runs}

    """
}

fn tally_fields(tally: Tally) -> Text {
  "{time.format(tally.first)} {time.format(tally.last)} {tally.count}"
}
