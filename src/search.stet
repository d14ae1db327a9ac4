// Finds the runs and the discards of all hosts.
//
// The runs have no index by time alone, since that would slow the saving of every message. So a
// search reads them all, and puts just the matching ones in order.
import ./discards { Discard, Discards }
import ./filters { Filters }
import ./message { Severity }
import ./pace
import ./runs { RunKey, Runs }

pub type Limit = Int where 1 <= it <= 1_000_000

// With a limit in `last`, only that many of the latest runs are wanted.
pub data Search { filters: Filters = Filters {}, last: Limit? = none }

// A run that matched. Its text stays in the snapshot until it's sent.
pub data Match { last: Moment, key: RunKey, count: Int }

const bytes_per_match = 32

fn is_earlier(a: Match, b: Match) -> Bool { (a.last, a.key.1) < (b.last, b.key.1) }

pub type Found {
  matches: Heap<Match> = Heap(),  // One long sort would hold up the other tasks.
  pub readonly omitted_runs: Int = 0,
  pub readonly omitted_messages: Int = 0,
}

pub fn Search.find_runs(self, runs: Runs) -> Found {
  var found = Found {}
  for row in runs.rows.all() {
    run = row.value()
    if @filters.matches_run(run) {
      pace.wait_for_memory(found.bytes())
      found.add(Match { last: run.tally.last, key: row.key(), count: run.tally.count }, @last)
    }

    pace.give_way()
  }

  found
}

fn Found.add(edit self, next: Match, limit: Limit?) {
  @matches.push(next, is_earlier)
  if limit is some(most) and @matches.size > most {
    omitted = @take_earliest() else panic("a match was just added")
    @omitted_runs += 1
    @omitted_messages += omitted.count
  }
}

pub fn Found.bytes(self) -> Int { @matches.size * bytes_per_match }

// The runs come out by last time, and then in the order that they began.
pub fn Found.take_earliest(edit self) -> Match? { @matches.pop(is_earlier) }

// Adds up the hosts' matching tallies for each severity. The result is indexed by rank.
pub fn sum_discards(discards: Discards, filters: Filters) -> List<Discard?> {
  var totals = List<Discard?>.filled(Severity.all.size, none)
  for row in discards.by_host.all() {
    discard = row.value()
    if filters.matches_discard(row.key().0, discard) {
      rank = discard.severity.rank
      totals[rank] = discard.joined_with(totals[rank])
    }

    pace.give_way()
  }

  totals
}
