// Counts the matching messages for each host, app or sender.
import ./discards { Discards }
import ./filters { Filters }
import ./message { Message, shown }
import ./pace
import ./runs { Runs }
import ./search { discards_wanted, messages_wanted, total_discarded, total_wanted }
import ./state { State }
import ./sums { take_row }

pub type Field = host | app | sender

fn Field.value_in(self, message: Message) -> Str {
  match self {
    :host => message.host
    :app => shown(message.app)
    :sender => message.sender
  }
}

// What was discarded has no app or sender, so only a host's totals count it.
pub data Totals { runs: Int = 0, messages: Int = 0, discarded: Int = 0 }

// About what the map takes for a value, apart from its text.
const bytes_per_value = 100

pub type Counts { by_value: Map<Text, Totals> = Map(), pub readonly bytes: Int = 0 }

spec fn Counts.messages(self) -> Int { @by_value.values().sum(totals => totals.messages) }
spec fn Counts.discarded(self) -> Int { @by_value.values().sum(totals => totals.discarded) }

pub fn count(state: State, field: Field, filters: Filters) -> Counts {
  // A count comes to the same totals as a search.
  claim if succeeds {
    result.messages() == total_wanted(state.runs.rows.contents(), filters)
  }

  claim if succeeds and field is :host {
    result.discarded() == total_discarded(state.discards.by_host.contents(), filters)
  }

  var counts = count_runs(state.runs, field, filters)
  if field is :host { counts.add_discards(state.discards, filters) }
  counts
}

fn count_runs(runs: Runs, field: Field, filters: Filters) -> Counts {
  claim if succeeds {
    result.messages() == total_wanted(runs.rows.contents(), filters) and result.discarded() == 0
  }

  var counts = Counts {}
  spec var left = runs.rows.contents()
  for row in runs.rows.all() {
    invariant left == _rest.rows_left()
    invariant counts.messages() + total_wanted(left, filters)
      == total_wanted(runs.rows.contents(), filters)

    proof take_row(left, row.key(), (_, run) => messages_wanted(filters, run))
    spec left = left.without(row.key())

    run = row.value()
    if filters.matches_run(run) {
      pace.wait_for_memory(counts.bytes)
      counts.add(field.value_in(run.message), Totals { runs: 1, messages: run.tally.count })
    }

    pace.give_way()
  }

  counts
}

fn Counts.add_discards(edit self, discards: Discards, filters: Filters) {
  spec due = (old self).discarded() + total_discarded(discards.by_host.contents(), filters)
  claim if succeeds { @discarded() == due and @messages() == (old self).messages() }

  spec var left = discards.by_host.contents()
  for row in discards.by_host.all() {
    invariant left == _rest.rows_left()
    invariant @discarded() + total_discarded(left, filters) == due

    proof take_row(left, row.key(), (key, discard) => discards_wanted(filters, key, discard))
    spec left = left.without(row.key())

    (host, _, _) = row.key()
    discard = row.value()
    if filters.matches_discard(host, discard) {
      pace.wait_for_memory(@bytes)
      @add(host, Totals { discarded: discard.tally.count })
    }

    pace.give_way()
  }
}

fn Counts.add(edit self, value: Str, more: Totals) {
  if not @by_value.has(value) { @bytes += bytes_per_value + value.size }
  edit totals = @by_value.get_or_insert(value, Totals {})
  totals.runs += more.runs
  totals.messages += more.messages
  totals.discarded += more.discarded
}

pub type Count = (Text, Totals)

// One long sort would hold up the other tasks.
pub type Ranking { counts: Heap<Count> }

pub fn Counts.ranked(take self) -> Ranking {
  Ranking { counts: Heap.of(@by_value.into_list(), ranks_higher) }
}

pub fn Ranking.take_highest(edit self) -> Count? { @counts.pop(ranks_higher) }

fn ranks_higher(a: Count, b: Count) -> Bool {
  ours = a.1.messages + a.1.discarded
  theirs = b.1.messages + b.1.discarded
  ours > theirs or (ours == theirs and a.0 < b.0)
}
