// The stored messages. A *run* is one or more identical messages that a host sent in a row.
import server/store
import ./message { Event, Message, Severity }
import ./tally { Tally }

pub data Run { message: Message, tally: Tally }

// Runs sort from the least severe to the most, and then in the order that they began.
pub type RunKey = (Int, Int)

pub data RunIndexes { history: store.Index<(Text, Moment, Int)> }

pub RunIndexes is store.Indexes<RunKey, Run> {
  // The last time, and not the first, lets a reader skip the runs that ended before their range.
  fn add_keys(edit self, key: RunKey, run: Run) {
    @history.add((run.message.host, run.tally.last, key.1))
  }
}

pub type Runs {
  pub readonly rows: store.Table<RunKey, Run, store.InMemory, RunIndexes> = store.Table(),
  pub readonly used_bytes: Int = 0,
  latest: store.Table<Text, RunKey> = store.Table(),  // the run that a host's next message may join
  next_number: Int = 0,
}

pub Runs is store.Tables

pub fn Runs.new() -> Runs { Runs {} }

pub spec fn Runs.message_count(self) -> Int { @rows.sum(run => run.tally.count) }

// Each run is filed under its own severity, and `used_bytes` is the size of them all.
pub spec fn Runs.is_valid(self) -> Bool {
  @used_bytes == @rows.sum(run => run.message.stored_size()) and every key: RunKey {
    if @rows.row(key) is some(run) { key.0 == run.message.severity.rank }
  }
}

pub spec fn Runs.has_nothing_below(self, severity: Severity) -> Bool {
  every key: RunKey {
    if @rows.row(key) is some(run) { run.message.severity.rank >= severity.rank }
  }
}

pub fn Runs.add(edit self, event: Event) {
  claim @message_count() == (old self).message_count() + 1
  claim if (old self).is_valid() { @is_valid() }

  // The event either starts a run or joins one of the very same message. No other run changes.
  claim every key: RunKey {
    match ((old @rows).row(key), @rows.row(key)) {
      (none, none) => true
      (none, some(run)) => run.message == event.message and run.tally == Tally.one(event.time)
      (some(was), some(run)) => run == was
        or (was.message == event.message
          and run.message == event.message
          and run.tally == was.tally.plus(Tally.one(event.time)))
      (some(_), none) => false
    }
  }

  message = event.message
  if @run_to_join(message) is some((key, run)) {
    @rows.put(key, Run { message, tally: run.tally.plus(Tally.one(event.time)) })
    return
  }

  key = (message.severity.rank, @next_number)
  @next_number += 1
  @rows.insert(key, Run { message, tally: Tally.one(event.time) })
  @used_bytes += message.stored_size()
  @latest.put(message.host, key)
}

fn Runs.run_to_join(self, message: Message) -> (RunKey, Run)? {
  if message.is_truncated { return none }  // The parts that were lost may have differed.
  key = try @latest.get(message.host)
  run = try @rows.get(key)
  if run.message == message { (key, run) } else { none }
}

// Removes and returns the oldest of the least severe runs. There has to be one.
pub fn Runs.remove_least_severe(edit self) -> Run {
  claim @message_count() == (old self).message_count() - result.tally.count
  claim if (old self).is_valid() { @is_valid() and @has_nothing_below(result.message.severity) }
  claim every key: RunKey {
    @rows.row(key) == (old @rows).row(key)
      or (@rows.row(key) is none and (old @rows).row(key) == result)
  }

  key = @rows.all().limit(1).keys().first() else panic("there is no run to remove")
  run = @rows.get(key) else panic("a walk's key has a row")
  @rows.remove(key)
  @used_bytes -= run.message.stored_size()
  if @latest.get(run.message.host) == key { @latest.remove(run.message.host) }
  run
}
