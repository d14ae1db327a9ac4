// Counts the matching messages for each host, app or sender.
import ./filters { Filters }
import ./message { Message, shown }
import ./pace
import ./state { State }

pub type Field = host | app | sender

fn Field.value_in(self, message: Message) -> Str {
  match self {
    :host => message.host
    :app => shown(message.app)
    :sender => message.sender
  }
}

// What was discarded has no app or sender, so only a host's totals count it.
pub data Totals { runs: Int = 0, messages: Int = 0, discarded: Int = 0 }

// About what the map takes for a value, apart from its text.
const bytes_per_value = 100

pub type Counts { by_value: Map<Text, Totals> = Map(), pub readonly bytes: Int = 0 }

pub fn count(state: State, field: Field, filters: Filters) -> Counts {
  var counts = Counts {}
  for row in state.runs.rows.all() {
    run = row.value()
    if filters.matches_run(run) {
      pace.wait_for_memory(counts.bytes)
      counts.add(field.value_in(run.message), Totals { runs: 1, messages: run.tally.count })
    }

    pace.give_way()
  }

  if field is not :host { return counts }
  for row in state.discards.by_host.all() {
    (host, _, _) = row.key()
    discard = row.value()
    if filters.matches_discard(host, discard) {
      pace.wait_for_memory(counts.bytes)
      counts.add(host, Totals { discarded: discard.tally.count })
    }

    pace.give_way()
  }

  counts
}

fn Counts.add(edit self, value: Str, more: Totals) {
  if not @by_value.has(value) { @bytes += bytes_per_value + value.size }
  edit totals = @by_value.get_or_insert(value, Totals {})
  totals.runs += more.runs
  totals.messages += more.messages
  totals.discarded += more.discarded
}

pub type Count = (Text, Totals)

// One long sort would hold up the other tasks.
pub type Ranking { counts: Heap<Count> }

pub fn Counts.ranked(take self) -> Ranking {
  Ranking { counts: Heap.of(@by_value.into_list(), ranks_higher) }
}

pub fn Ranking.take_highest(edit self) -> Count? { @counts.pop(ranks_higher) }

fn ranks_higher(a: Count, b: Count) -> Bool {
  ours = a.1.messages + a.1.discarded
  theirs = b.1.messages + b.1.discarded
  ours > theirs or (ours == theirs and a.0 < b.0)
}
