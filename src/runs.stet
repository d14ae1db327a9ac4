// The stored messages. A *run* is one or more identical messages that a host sent in a row.
import server/store
import ./message { Event, Message, Severity }
import ./tally { Tally }

pub data Run { message: Message, tally: Tally }

// Runs sort from the least severe to the most, and then in the order that they began.
pub type RunKey = (Int, Int)

pub data RunIndexes { history: store.Index<(Text, Moment, Int)> }

pub RunIndexes is store.Indexes<RunKey, Run> {
  // The last time, and not the first, lets a reader skip the runs that ended before their range.
  fn add_keys(edit self, key: RunKey, run: Run) {
    @history.add((run.message.host, run.tally.last, key.1))
  }
}

pub type Runs {
  pub readonly rows: store.Table<RunKey, Run, store.InMemory, RunIndexes> = store.Table(),
  pub readonly used_bytes: Int = 0,
  latest: store.Table<Text, RunKey> = store.Table(),  // the run that a host's next message may join
  next_number: Int = 0,
}

pub Runs is store.Tables

pub fn Runs.new() -> Runs { Runs {} }

pub spec fn Runs.message_count(self) -> Int { @rows.sum(run => run.tally.count) }

pub spec fn Runs.count_of(self, severity: Severity) -> Int {
  @rows.sum(run => if run.message.severity == severity { run.tally.count } else { 0 })
}

// Each run is filed under its own severity, and `used_bytes` is the size of them all.
pub spec fn Runs.is_valid(self) -> Bool {
  @used_bytes == @rows.sum(run => run.message.stored_size())
    and @has_valid_keys()
    and @opens_only_newest_runs()
}

spec fn Runs.has_valid_keys(self) -> Bool {
  every key: RunKey {
    if @rows.row(key) is some(run) { key.0 == run.message.severity.rank and key.1 < @next_number }
  }
}

// A host's open run is stored, is that host's, and began after all of its other runs.
spec fn Runs.opens_only_newest_runs(self) -> Bool {
  (every host: Text {
    if @open_key(host) is some(open) { @rows.row(open) is some(run) and run.message.host == host }
  })
    and every key: RunKey {
      if @rows.row(key) is some(run) and @open_key(run.message.host) is some(open) {
        key == open or key.1 < open.1
      }
    }
}

// A host's *open* run is the one that has its latest message, unless that has been discarded.
pub spec fn Runs.open_key(self, host: Text) -> RunKey? { @latest.row(host) }

// Whether this is, in full, the very message that its host sent last.
pub spec fn Runs.is_repeat(self, message: Message) -> Bool {
  not message.is_truncated
    and @open_key(message.host) is some(key)
    and @rows.row(key) is some(run)
    and run.message == message
}

pub spec fn Runs.has_nothing_below(self, severity: Severity) -> Bool {
  every key: RunKey {
    if @rows.row(key) is some(run) { run.message.severity.rank >= severity.rank }
  }
}

// Whether the run that `was` has under this key is no longer stored as it was.
pub spec fn Runs.has_lost(self, was: Runs, key: RunKey) -> Bool {
  was.rows.row(key) is some(run) and @rows.row(key) != run
}

// Whether these are the runs of `was` that should stay when there's only room for `max_bytes`.
pub spec fn Runs.is_cut_from(self, was: Runs, max_bytes: Int) -> Bool {
  @used_bytes <= max_bytes
    and @is_part_of(was)
    and @lost_in_order(was)
    and @lost_no_more_than_needed(was, max_bytes)
}

// A run stays whole or goes whole, and one that stays is still open if it was.
pub spec fn Runs.is_part_of(self, was: Runs) -> Bool {
  (every key: RunKey {
    @rows.row(key) is none or @rows.row(key) == was.rows.row(key)
  })
    and every host: Text {
      @open_key(host)
        == if was.open_key(host) is some(open) and @rows.row(open) is not none {
          some(open)
        } else {
          none
        }
    }
}

// Each run that went is less severe than each that stayed, or else is as severe and began earlier.
pub spec fn Runs.lost_in_order(self, was: Runs) -> Bool {
  every lost: RunKey {
    every kept: RunKey {
      if @has_lost(was, lost) and @rows.row(kept) is not none { lost < kept }
    }
  }
}

// If any run went, then the last one to go wouldn't have fitted beside those that stayed.
pub spec fn Runs.lost_no_more_than_needed(self, was: Runs, max_bytes: Int) -> Bool {
  (every key: RunKey { not @has_lost(was, key) })
    or any last: RunKey { @lost_last(was, last, max_bytes) }
}

spec fn Runs.lost_last(self, was: Runs, last: RunKey, max_bytes: Int) -> Bool {
  was.rows.row(last) is some(run)
    and @rows.row(last) is none
    and @used_bytes + run.message.stored_size() > max_bytes
    and every key: RunKey {
      if @has_lost(was, key) { key <= last }
    }
}

// How many more messages are stored than in `before`, which is from earlier in the same change.
pub fn Runs.growth_since(self, before: Runs) -> i128 {
  claim if @rows.has_same_origin(before.rows) {
    result == @message_count() - before.message_count()
  }

  @rows.total_change(before.rows, run => run.tally.count)
}

// Returns the rank of the least severe run, if there is any run.
pub fn Runs.least_rank(self) -> Int? {
  claim every key: RunKey {
    if @rows.row(key) is not none { result is some(rank) and rank <= key.0 }
  }

  claim if result is some(rank) {
    any key: RunKey { @rows.row(key) is not none and key.0 == rank }
  }

  @rows.all().limit(1).keys().first()?.0
}

pub fn Runs.add(edit self, event: Event) {
  claim @message_count() == (old self).message_count() + 1
  claim if (old self).is_valid() { @is_valid() }

  // The event ends up in its host's open run, and no other run changes. A repeat joins the run that
  // was open, and any other message begins a new one, so that nothing folds across it.
  claim @open_key(event.message.host) is some(key)
    and @rows.differs_only_at(old @rows, key)
    and @rows.row(key) is some(run)
    and run.message == event.message
    and if (old self).is_repeat(event.message) {
      (old self).open_key(event.message.host) == key
        and (old @rows).row(key) is some(was)
        and run.tally.is_sum_of(was.tally, Tally.one(event.time))
    } else {
      (old @rows).row(key) is none
        and key.1 == old @next_number
        and run.tally == Tally.one(event.time)
    }

  // One host's messages don't end another's run.
  claim every host: Text {
    host == event.message.host or @open_key(host) == (old self).open_key(host)
  }

  message = event.message
  if @run_to_join(message) is some((key, run)) {
    @rows.put(key, Run { message, tally: run.tally.plus(Tally.one(event.time)) })
    return
  }

  key = (message.severity.rank, @next_number)
  @next_number += 1
  @rows.insert(key, Run { message, tally: Tally.one(event.time) })
  @used_bytes += message.stored_size()
  @latest.put(message.host, key)
}

pub fn Runs.add_all(edit self, events: [Event]) {
  // Each event is added once, in the order of arrival.
  claim before Runs.add(_, event) { events.get(Runs.add.calls.size) == event }
  claim Runs.add.calls.size == events.size

  claim if (old self).is_valid() { @is_valid() }
  claim @rows.has_same_origin(old @rows)
  claim every key: RunKey { (old @rows).row(key) is none or @rows.row(key) is not none }
  claim @message_count() == (old self).message_count() + events.size
  claim every severity: Severity {
    @count_of(severity)
      == (old self).count_of(severity) + events.count(event => event.message.severity == severity)
  }

  for event in events { @add(event) }
}

// Returns a copy that has these events too. It's for claims, which can't call `add_all`.
pub fn Runs.with_all(self, events: [Event]) -> Runs {
  var runs = copy self
  runs.add_all(events)
  runs
}

fn Runs.run_to_join(self, message: Message) -> (RunKey, Run)? {
  if message.is_truncated { return none }  // The parts that were lost may have differed.
  key = try @latest.get(message.host)
  run = try @rows.get(key)
  if run.message == message { (key, run) } else { none }
}

// Removes and returns the oldest of the least severe runs. There has to be one.
pub fn Runs.remove_least_severe(edit self) -> Run {
  claim @message_count() == (old self).message_count() - result.tally.count
  claim if (old self).is_valid() { @is_valid() and @has_nothing_below(result.message.severity) }
  claim any key: RunKey {
    (old @rows).row(key) == result
      and @rows.row(key) is none
      and @rows.differs_only_at(old @rows, key)
      and every kept: RunKey { @rows.row(kept) is none or key < kept }
  }

  claim if (old self).is_valid() { @is_part_of(old self) }

  key = @rows.all().limit(1).keys().first() else panic("there is no run to remove")
  run = @rows.get(key) else panic("a walk's key has a row")
  @rows.remove(key)
  @used_bytes -= run.message.stored_size()
  if @latest.get(run.message.host) == key { @latest.remove(run.message.host) }
  run
}
