// The record of what was discarded: a tally for each host, day and severity.
//
// It has to fit the budget too, and a sender can make up any number of hosts. So when it's full,
// the tally that was added to longest ago joins a total for its severity, which names no host.
part accounting

import time
import server/store
import ./message { Severity }
import ./runs { Run, RunKey, Runs }
import ./tally { Tally }

pub data Discard {
  severity: Severity,
  tally: Tally,
  turn: Int,  // higher if it was added to more recently
}

// A host, the day in UTC on which the runs ended, and their rank.
pub type DiscardKey = (Text, time.Date, Int)

pub data DiscardIndexes { turn: store.Index<Int> }

pub DiscardIndexes is store.Indexes<DiscardKey, Discard> {
  fn add_keys(edit self, _key: DiscardKey, discard: Discard) { @turn.add(discard.turn) }
}

pub type Discards {
  pub readonly by_host: store.Table<DiscardKey, Discard, store.InMemory, DiscardIndexes> =
    store.Table(),
  pub readonly unattributed: store.Table<Int, Discard> = store.Table(),  // by rank
  pub readonly used_bytes: Int = 0,                                      // by the rows of by_host
  next_turn: Int = 0,
}

pub Discards is store.Tables

pub fn Discards.new() -> Discards { Discards {} }

// The most that a row takes in the store's file, apart from its host.
const row_overhead = 96

pub spec fn Discards.message_count(self) -> Int {
  @by_host.sum(discard => discard.tally.count) + @unattributed.sum(discard => discard.tally.count)
}

pub spec fn Discards.count_of(self, severity: Severity) -> Int {
  @by_host.sum(discard => discard.count_of(severity))
    + @unattributed.sum(discard => discard.count_of(severity))
}

spec fn Discard.count_of(self, severity: Severity) -> Int {
  if @severity == severity { @tally.count } else { 0 }
}

// Each tally is filed under its own day and severity, and `used_bytes` is the size of `by_host`.
pub spec fn Discards.is_valid(self) -> Bool {
  @used_bytes == @by_host.entries().sum(((key, _)) => stored_size(key)) and @has_valid_keys()
}

spec fn Discards.has_valid_keys(self) -> Bool {
  (every key: DiscardKey {
    if @by_host.row(key) is some(discard) {
      key.1 == time.date(discard.tally.last)
        and key.2 == discard.severity.rank
        and discard.turn < @next_turn
    }
  })
    and every rank: Int {
      if @unattributed.row(rank) is some(discard) { rank == discard.severity.rank }
    }
}

spec fn key_of(run: Run) -> DiscardKey {
  (run.message.host, time.date(run.tally.last), run.message.severity.rank)
}

// Whether `now` is what `was` becomes when `added` joins it.
spec fn is_joined(now: Discard?, was: Discard?, added: Tally) -> Bool {
  now is some(discard)
    and if was is some(earlier) {
      discard.tally.is_sum_of(added, earlier.tally)
    } else {
      discard.tally == added
    }
}

pub spec fn Discards.has_same_origin(self, was: Discards) -> Bool {
  @by_host.has_same_origin(was.by_host) and @unattributed.has_same_origin(was.unattributed)
}

// How many more messages are counted than in `before`, which is from earlier in the same change.
pub fn Discards.growth_since(self, before: Discards) -> i128 {
  claim if @has_same_origin(before) { result == @message_count() - before.message_count() }

  @by_host.total_change(before.by_host, discard => discard.tally.count)
    + @unattributed.total_change(before.unattributed, discard => discard.tally.count)
}

// The same, for just the messages above this rank.
pub fn Discards.growth_above(self, rank: Int, before: Discards) -> i128 {
  claim if @has_same_origin(before) { result == @count_above(rank) - before.count_above(rank) }

  named = @by_host.total_change(before.by_host, discard => discard.count_above(rank))
  unnamed = @unattributed.total_change(before.unattributed, discard => discard.count_above(rank))
  prove if @has_same_origin(before) {
    named
      == @by_host.sum(discard => discard.count_above(rank))
        - before.by_host.sum(discard => discard.count_above(rank))
  }

  prove if @has_same_origin(before) {
    unnamed
      == @unattributed.sum(discard => discard.count_above(rank))
        - before.unattributed.sum(discard => discard.count_above(rank))
  }

  named + unnamed
}

pub spec fn Discards.count_above(self, rank: Int) -> Int {
  @by_host.sum(discard => discard.count_above(rank))
    + @unattributed.sum(discard => discard.count_above(rank))
}

fn Discard.count_above(self, rank: Int) -> Int {
  if @severity.rank > rank { @tally.count } else { 0 }
}

pub fn Discards.add(edit self, run: Run) {
  claim @message_count() == (old self).message_count() + run.tally.count
  claim if (old self).is_valid() { @is_valid() }

  // The run joins the tally for its own host, day and severity, and no other tally changes.
  spec own_key = key_of(run)
  claim is_joined(@by_host.row(own_key), (old @by_host).row(own_key), run.tally)
  claim @by_host.row(own_key)?.turn == old @next_turn
  claim @by_host.differs_only_at(old @by_host, own_key)
  claim identical(@unattributed, old @unattributed)

  severity = run.message.severity
  key = (run.message.host, time.date(run.tally.last), severity.rank)
  earlier = @by_host.get(key)
  if earlier is none { @used_bytes += stored_size(key) }
  @by_host.put(key, Discard { severity, tally: run.tally, turn: @next_turn }.joined_with(earlier))
  @next_turn += 1
}

pub fn Discards.shrink_to(edit self, max_bytes: Size) {
  claim @message_count() == (old self).message_count()
  claim @has_same_origin(old self)
  claim @used_bytes <= max_bytes
  claim if old @used_bytes <= max_bytes { identical(self, old self) }
  claim if (old self).is_valid() { @is_valid() }

  // No count moves to another severity.
  claim if (old self).is_valid() {
    every severity: Severity { @count_of(severity) == (old self).count_of(severity) }
  }

  claim if (old self).is_valid() {
    every rank: Int { @count_above(rank) == (old self).count_above(rank) }
  }

  // A host's tally stays as it was, or else its severity's total has taken it in.
  claim every key: DiscardKey {
    @by_host.row(key) is none or @by_host.row(key) == (old @by_host).row(key)
  }

  claim if (old self).is_valid() {
    every key: DiscardKey {
      if (old @by_host).row(key) is some(discard) and @by_host.row(key) is none {
        @total_covers(key.2, discard.tally)
      }
    }
  }

  claim every rank: Int {
    if (old @unattributed).row(rank) is some(total) { @total_covers(rank, total.tally) }
  }

  // No more tallies lose their host than have to.
  claim if old @used_bytes > max_bytes {
    any key: DiscardKey {
      (old @by_host).row(key) is not none
        and @by_host.row(key) is none
        and @used_bytes + stored_size(key) > max_bytes
    }
  }

  while @used_bytes > max_bytes { @forget_stalest_host() }
}

spec fn Discards.total_covers(self, rank: Int, part: Tally) -> Bool {
  @unattributed.row(rank) is some(total) and total.tally.covers(part)
}

fn Discards.forget_stalest_host(edit self) {
  // One tally moves, with its count and its times, and it's the one that was added to longest ago.
  claim any key: DiscardKey {
    (old @by_host).row(key) is some(moved)
      and @by_host.row(key) is none
      and @by_host.differs_only_at(old @by_host, key)
      and @unattributed.differs_only_at(old @unattributed, moved.severity.rank)
      and is_joined(
        @unattributed.row(moved.severity.rank),
        (old @unattributed).row(moved.severity.rank),
        moved.tally,
      )
      and every other: DiscardKey {
        if @by_host.row(other) is some(kept) { moved.turn <= kept.turn }
      }
  }

  key = @by_host.all_by(it => it.turn).limit(1).keys().first()
    else panic("bytes are used by no row")
  discard = @by_host.get(key) else panic("an index's key has a row")
  @by_host.remove(key)
  @used_bytes -= stored_size(key)

  rank = discard.severity.rank
  @unattributed.put(rank, discard.joined_with(@unattributed.get(rank)))
}

fn stored_size(key: DiscardKey) -> Int { row_overhead + key.0.size }

pub fn Discard.joined_with(self, earlier: Discard?) -> Discard {
  Discard { ..self, tally: @tally.plus(earlier?.tally else return self) }
}
