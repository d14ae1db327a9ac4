// Terms for claims, which say what the record of discards has to hold once some runs have gone.
// `was` is the record before that, and `had` and `has` are the runs before and after.
part of discards

// How many of these runs' messages would be filed under `key`, if they were discarded.
spec fn count_for(runs: Runs, key: DiscardKey) -> Int {
  runs.rows.sum(run => if key_of(run) == key { run.tally.count } else { 0 })
}

// The count that this record's tally for `key` should come to.
spec fn Discards.count_due(self, key: DiscardKey, had: Runs, has: Runs) -> Int {
  (@by_host.row(key)?.tally.count else 0) + count_for(had, key) - count_for(has, key)
}

pub spec fn Discards.accounts_for(
  self,
  was: Discards,
  had: Runs,
  has: Runs,
  max_bytes: Int,
) -> Bool {
  @has_right_counts(was, had, has)
    and @spans_lost_runs(had, has)
    and @names_all_that_fit(was, had, has, max_bytes)
}

// No count moves to another host, day or severity.
spec fn Discards.has_right_counts(self, was: Discards, had: Runs, has: Runs) -> Bool {
  every key: DiscardKey {
    if @by_host.row(key) is some(discard) { discard.tally.count == was.count_due(key, had, has) }
  }
}

// A reader who asks about a lost run's host and times is shown a tally that covers it.
pub spec fn Discards.spans_lost_runs(self, had: Runs, has: Runs) -> Bool {
  every key: RunKey {
    if had.rows.row(key) is some(run) and has.rows.row(key) is none {
      if @by_host.row(key_of(run)) is some(discard) {
        discard.tally.covers(run.tally)
      } else {
        @total_covers(run.message.severity.rank, run.tally)
      }
    }
  }
}

// If any host's tally is missing, then one that's missing wouldn't have fitted.
spec fn Discards.names_all_that_fit(
  self,
  was: Discards,
  had: Runs,
  has: Runs,
  max_bytes: Int,
) -> Bool {
  (every key: DiscardKey { not @lacks(key, was, had, has) }) or any key: DiscardKey {
    @lacks(key, was, had, has) and @used_bytes + stored_size(key) > max_bytes
  }
}

spec fn Discards.lacks(self, key: DiscardKey, was: Discards, had: Runs, has: Runs) -> Bool {
  @by_host.row(key) is none and was.count_due(key, had, has) > 0
}

// Until the record is shrunk, it has every tally that's due.
pub spec fn Discards.has_every_count(self, was: Discards, had: Runs, has: Runs) -> Bool {
  (every key: DiscardKey {
    (@by_host.row(key)?.tally.count else 0) == was.count_due(key, had, has)
  })
    and every key: RunKey {
      if had.rows.row(key) is some(run) and has.rows.row(key) is none {
        @by_host.row(key_of(run)) is some(discard) and discard.tally.covers(run.tally)
      }
    }
}
