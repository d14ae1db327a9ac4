// The stored data, and the rules that every change to it has to follow.
import server/saved_state
import server/store
import ./discards { Discards }
import ./message { Event, Severity }
import ./runs { RunKey, Runs }

pub type State {
  pub readonly runs: Runs = Runs(),
  pub readonly discards: Discards = Discards(),
  pub readonly received: Int = 0,
}

pub State is store.Tables

pub const database = saved_state.Database<State>.new()

// Every message that was received is either stored or counted as discarded.
spec fn State.is_valid(self) -> Bool {
  @runs.is_valid()
    and @discards.is_valid()
    and @runs.message_count() + @discards.message_count() == @received
}

pub proof fn new_state_is_valid() { claim State {}.is_valid() }

pub State is saved_state.Stored {
  fn rules(before: State, after: State, edit tx: saved_state.Tx) {
    rows = after.runs.rows
    least_kept = after.runs.least_rank() else Severity.emergency.rank
    least_severe_went =
      rows.all_changes(before.runs.rows, (key, _, run) => run is not none or key.0 <= least_kept)
    tx.guard_rule("nothing is discarded while something less severe is kept", least_severe_went)

    // A message that arrives and is discarded in one batch never shows among the runs.
    least_severe_counted = after.discards.growth_above(least_kept, before.discards) == 0
    tx.guard_rule(
      "nothing is counted as discarded while something less severe is kept",
      least_severe_counted,
    )

    growth = after.runs.growth_since(before.runs) + after.discards.growth_since(before.discards)
    adds_up = growth == i128(after.received) - i128(before.received)
    tx.guard_rule("each message is stored or counted as discarded, once", adds_up)

    if not tx.skips_proof {
      proved require if before.is_valid() { after.is_valid() }
      proved require if before.is_valid() { least_severe_went }
      proved require if before.is_valid() { least_severe_counted }
      proved require if before.is_valid() { adds_up }
    }
  }
}

// The bytes that each kind of row may take.
pub data Room { runs: Size, discards: Size }

// Whether this is what should be left of those runs and discards, when there's only this much room.
spec fn State.is_cut_from(self, runs: Runs, discards: Discards, room: Room) -> Bool {
  @runs.is_cut_from(runs, room.runs)
    and @discards.accounts_for(discards, runs, @runs, room.discards)
}

// Each message of `was` and of the batch is stored or counted under its own severity, and if any of
// a severity isn't stored, then nothing less severe is.
spec fn State.lost_least_severe(self, was: State, batch: [Event]) -> Bool {
  every severity: Severity {
    offered = was.runs.count_of(severity) + batch.count(event => event.message.severity == severity)
    lost = offered - @runs.count_of(severity)
    @discards.count_of(severity) == was.discards.count_of(severity) + lost
      and (lost == 0 or @runs.has_nothing_below(severity))
  }
}

// Nothing that's more severe than a stored run has been added to the record `was`.
spec fn State.counted_least_severe(self, was: Discards) -> Bool {
  every rank: Int {
    @discards.count_above(rank) == was.count_above(rank)
      or (rank < Severity.emergency.rank
        and every key: RunKey { @runs.rows.row(key) is none or key.0 > rank })
  }
}

// Whether both are from one change, which the rules need in order to compare their totals.
spec fn State.has_same_origin(self, was: State) -> Bool {
  @runs.rows.has_same_origin(was.runs.rows) and @discards.has_same_origin(was.discards)
}

// `position` is the number of messages that came before the batch. A save that reported a failure
// may have happened all the same, and this keeps the next try from counting its messages again.
pub fn State.record(edit self, position: Int, batch: [Event], room: Room) {
  claim if (old self).is_valid() { @is_valid() }
  claim @has_same_origin(old self)
  claim if (old self).is_valid() { @counted_least_severe(old @discards) }
  claim if position == old @received {
    @received == position + batch.size and @fits_in(room)
  } else {
    identical(self, old self)
  }

  // The batch's own messages are discarded by the same rules as those that were stored already.
  claim if position == old @received and (old self).is_valid() {
    @is_cut_from((old @runs).with_all(batch), old @discards, room)
  }

  // The same rule again, in counts: an error is only missing if no debug message is stored.
  claim if position == old @received and (old self).is_valid() {
    @lost_least_severe(old self, batch)
  }

  if position != @received { return }

  // The new messages go in first, so that they compete for room with the old ones.
  @runs.add_all(batch)
  @received += batch.size
  @shrink_to(room)
}

pub fn State.fits_in(self, room: Room) -> Bool {
  @runs.used_bytes <= room.runs and @discards.used_bytes <= room.discards
}

pub fn State.shrink_to(edit self, room: Room) {
  claim if (old self).is_valid() { @is_valid() }
  claim @has_same_origin(old self)
  claim if (old self).is_valid() { @counted_least_severe(old @discards) }
  claim @fits_in(room)
  claim if (old self).fits_in(room) { identical(@runs, old @runs) }
  claim if (old self).is_valid() { @is_cut_from(old @runs, old @discards, room) }

  // No error is discarded while a debug message remains stored, and so on for every severity.
  claim if (old self).is_valid() {
    every key: RunKey {
      if (old @runs).rows.row(key) is some(run) and @runs.rows.row(key) != run {
        @runs.has_nothing_below(run.message.severity)
      }
    }
  }

  claim if (old self).is_valid() { @lost_least_severe(old self, []) }

  while @runs.used_bytes > room.runs {
    invariant if (old self).is_valid() { @is_valid() }
    invariant if (old self).is_valid() { @lost_least_severe(old self, []) }
    invariant if (old self).is_valid() { @counted_least_severe(old @discards) }
    invariant if (old self).is_valid() { @runs.is_part_of(old @runs) }
    invariant if (old self).is_valid() { @runs.lost_in_order(old @runs) }
    invariant if (old self).is_valid() { @runs.lost_no_more_than_needed(old @runs, room.runs) }

    invariant if (old self).is_valid() {
      @discards.has_every_count(old @discards, old @runs, @runs)
    }

    @discards.add(@runs.remove_least_severe())
  }

  @discards.shrink_to(room.discards)
}

// Returns the next host in alphabetical order that has a run or a record of discards.
pub fn State.host_after(self, host: Str) -> Text? {
  with_runs = @runs.rows.all_by(it => it.history).after(host).limit(1).map(row => row.walk_key().0)
  with_discards = @discards.by_host.all().after(host).limit(1).map(row => row.key().0)
  (with_runs + with_discards).min()
}
