// The record of what was discarded: a tally for each host, day and severity.
//
// It has to fit the budget too, and a sender can make up any number of hosts. So when it's full,
// the tally that was added to longest ago joins a total for its severity, which names no host.
import time
import server/store
import ./message { Severity }
import ./runs { Run }
import ./tally { Tally }

pub data Discard {
  severity: Severity,
  tally: Tally,
  turn: Int,  // higher if it was added to more recently
}

// A host, the day in UTC on which the runs ended, and their rank.
pub type DiscardKey = (Text, time.Date, Int)

pub data DiscardIndexes { turn: store.Index<Int> }

pub DiscardIndexes is store.Indexes<DiscardKey, Discard> {
  fn add_keys(edit self, _key: DiscardKey, discard: Discard) { @turn.add(discard.turn) }
}

pub type Discards {
  pub readonly by_host: store.Table<DiscardKey, Discard, store.InMemory, DiscardIndexes> =
    store.Table(),
  pub readonly unattributed: store.Table<Int, Discard> = store.Table(),  // by rank
  pub readonly used_bytes: Int = 0,                                      // by the rows of by_host
  next_turn: Int = 0,
}

pub Discards is store.Tables

pub fn Discards.new() -> Discards { Discards {} }

// The most that a row takes in the store's file, apart from its host.
const row_overhead = 96

pub spec fn Discards.message_count(self) -> Int {
  @by_host.sum(discard => discard.tally.count) + @unattributed.sum(discard => discard.tally.count)
}

pub fn Discards.add(edit self, run: Run) {
  claim @message_count() == (old self).message_count() + run.tally.count

  severity = run.message.severity
  key = (run.message.host, time.date(run.tally.last), severity.rank)
  earlier = @by_host.get(key)
  if earlier is none { @used_bytes += stored_size(key) }
  @by_host.put(key, Discard { severity, tally: run.tally, turn: @next_turn }.joined_with(earlier))
  @next_turn += 1
}

pub fn Discards.shrink_to(edit self, max_bytes: Size) {
  claim @message_count() == (old self).message_count()
  claim @used_bytes <= max_bytes

  while @used_bytes > max_bytes { @forget_stalest_host() }
}

fn Discards.forget_stalest_host(edit self) {
  key = @by_host.all_by(it => it.turn).limit(1).keys().first()
    else panic("bytes are used by no row")
  discard = @by_host.get(key) else panic("an index's key has a row")
  @by_host.remove(key)
  @used_bytes -= stored_size(key)

  rank = discard.severity.rank
  @unattributed.put(rank, discard.joined_with(@unattributed.get(rank)))
}

fn stored_size(key: DiscardKey) -> Int { row_overhead + key.0.size }

fn Discard.joined_with(self, earlier: Discard?) -> Discard {
  Discard { ..self, tally: @tally.plus(earlier?.tally else return self) }
}
