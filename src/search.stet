// Finds the runs and the discards of all hosts.
//
// The runs have no index by time alone, since that would slow the saving of every message. So a
// search reads them all, and puts just the matching ones in order.
import ./discards { Discard, DiscardKey, Discards }
import ./filters { Filters }
import ./message { Severity }
import ./pace
import ./runs { Run, RunKey, Runs }
import ./sums { take_row, total }

pub type Limit = Int where 1 <= it <= 1_000_000

// With a limit in `last`, only that many of the latest runs are wanted.
pub data Search { filters: Filters = Filters {}, last: Limit? = none }

// A run that matched. Its text stays in the snapshot until it's sent.
pub data Match { last: Moment, key: RunKey, count: Int }

const bytes_per_match = 32

fn is_earlier(a: Match, b: Match) -> Bool { (a.last, a.key.1) < (b.last, b.key.1) }

pub type Found {
  matches: Heap<Match> = Heap(),  // One long sort would hold up the other tasks.
  pub readonly omitted_runs: Int = 0,
  pub readonly omitted_messages: Int = 0,
}

pub spec fn messages_wanted(filters: Filters, run: Run) -> Int {
  if filters.wants_run(run) { run.tally.count } else { 0 }
}

pub spec fn total_wanted(rows: SpecMap<RunKey, Run>, filters: Filters) -> Int {
  total(rows, (_, run) => messages_wanted(filters, run))
}

spec fn Found.message_count(self) -> Int {
  @matches.items().sum(kept => kept.count) + @omitted_messages
}

// Only the limit leaves any run out.
spec fn Found.is_cut_to(self, limit: Limit?) -> Bool {
  (limit is not some(most) or @matches.size <= most)
    and ((@omitted_runs == 0 and @omitted_messages == 0)
      or (@omitted_runs > 0 and limit is some(most) and @matches.size == most))
}

spec fn Match.is_wanted(self, runs: Runs, filters: Filters) -> Bool {
  runs.rows.row(@key) is some(run) and filters.wants_run(run) and @count == run.tally.count
}

pub fn Search.find_runs(self, runs: Runs) -> Found {
  // Each wanted message is in a run that's kept, or is counted as omitted.
  claim if succeeds {
    result.message_count() == total_wanted(runs.rows.contents(), @filters)
  }

  claim if succeeds {
    every kept in result.matches.items() { kept.is_wanted(runs, @filters) }
  }

  claim if succeeds { result.is_cut_to(@last) }

  var found = Found {}
  spec var left = runs.rows.contents()
  for row in runs.rows.all() {
    invariant left == _rest.rows_left()
    invariant found.message_count() + total_wanted(left, @filters)
      == total_wanted(runs.rows.contents(), @filters)

    invariant every kept in found.matches.items() { kept.is_wanted(runs, @filters) }
    invariant found.is_cut_to(@last)

    proof take_row(left, row.key(), (_, run) => messages_wanted(@filters, run))
    spec left = left.without(row.key())

    run = row.value()
    if @filters.matches_run(run) {
      pace.wait_for_memory(found.bytes())
      found.add(Match { last: run.tally.last, key: row.key(), count: run.tally.count }, @last)
    }

    pace.give_way()
  }

  found
}

fn Found.add(edit self, next: Match, limit: Limit?) {
  claim @message_count() == (old self).message_count() + next.count
  claim every kept in @matches.items() { kept == next or (old @matches).items().has(kept) }
  claim if (old self).is_cut_to(limit) { @is_cut_to(limit) }

  @matches.push(next, is_earlier)
  spec all = @matches.items()
  proof permutation_sum(all, (old @matches).items() + [next], kept => kept.count)
  proof permutation_has_same_items(all, (old @matches).items() + [next])
  if limit is some(most) and @matches.size > most {
    omitted = @take_earliest() else panic("a match was just added")
    proof permutation_sum(@matches.items() + [omitted], all, kept => kept.count)
    proof permutation_has_same_items(@matches.items() + [omitted], all)
    @omitted_runs += 1
    @omitted_messages += omitted.count
  }
}

pub fn Found.bytes(self) -> Int { @matches.size * bytes_per_match }

// The runs come out by last time, and then in the order that they began.
pub fn Found.take_earliest(edit self) -> Match? { @matches.pop(is_earlier) }

pub spec fn discards_wanted(filters: Filters, key: DiscardKey, discard: Discard) -> Int {
  if filters.wants_discard(key.0, discard) { discard.tally.count } else { 0 }
}

pub spec fn total_discarded(rows: SpecMap<DiscardKey, Discard>, filters: Filters) -> Int {
  total(rows, (key, discard) => discards_wanted(filters, key, discard))
}

spec fn messages_in(totals: [Discard?]) -> Int { totals.sum(each => each?.tally.count else 0) }

// Adds up the hosts' matching tallies for each severity. The result is indexed by rank.
pub fn sum_discards(discards: Discards, filters: Filters) -> List<Discard?> {
  claim if succeeds {
    messages_in(result) == total_discarded(discards.by_host.contents(), filters)
  }

  var totals = List<Discard?>.filled(Severity.all.size, none)
  spec var left = discards.by_host.contents()
  for row in discards.by_host.all() {
    invariant left == _rest.rows_left()
    invariant messages_in(totals) + total_discarded(left, filters)
      == total_discarded(discards.by_host.contents(), filters)

    proof take_row(left, row.key(), (key, discard) => discards_wanted(filters, key, discard))
    spec left = left.without(row.key())

    discard = row.value()
    if filters.matches_discard(row.key().0, discard) {
      rank = discard.severity.rank
      totals[rank] = discard.joined_with(totals[rank])
    }

    pace.give_way()
  }

  totals
}
