import random
import ./model { Level, Model, Sent }
import ./runs { Run }
import ./samples { event, tally_of }
import ./tally { Tally }

// Room for this many runs whose host and text are one letter each.
fn room_for(count: Size) -> Room {
  Room { runs: count * event("a", :info, "x").message.stored_size(), discards: 1_000 }
}

fn State.record_each(edit self, events: [Event], room: Room) {
  for one in events { @record(@received, [one], room) }
}

fn State.texts(self) -> List<Text> {
  @runs.rows.all().values().map(run => "{run.tally.count} {run.message.text}")
}

test "a batch that's tried again isn't counted twice" {
  var state = State {}
  batch = [event("a", :info, "up"), event("a", :info, "up")]
  for position in [0, 0, 2] { state.record(position, batch, room_for(9)) }
  expect state.received == 4
  expect state.runs.rows.all().values().map(run => run.tally.count) == [4]
}

test "of any two messages the less severe goes, and of equals the one that came first" {
  older = each(Severity.all)
  newer = each(Severity.all)
  var state = State {}
  state.record_each([event("a", older, "o", 999), event("b", newer, "n", 0)], room_for(1))

  // On the wire, a lower code is more severe.
  expect state.texts() == [if Int(older) < Int(newer) { "1 o" } else { "1 n" }]
}

test "a repeat needs no room" {
  var state = State {}
  state.record_each(
    [event("a", :debug, "d"), event("b", :error, "e"), event("b", :error, "e")],
    room_for(2),
  )
  expect state.texts() == ["1 d", "2 e"]
}

test "a message ends a run even if it's discarded" {
  var state = State {}
  events = [event("a", :error, "e"), event("a", :debug, "long"), event("a", :error, "e")]
  state.record_each(events, room_for(2))
  expect state.texts() == ["1 e", "1 e"]
}

// Returns whether the rules allow this edit to a state that has one error.
fn is_allowed(make_edit: fn(edit State)) -> Bool {
  var before = State {}
  before.record_each([event("a", :error, "e")], room_for(1))

  var after = copy before
  make_edit(edit after)
  is_allowed_change(before, after)
}

fn is_allowed_change(before: State, after: State) -> Bool {
  var tx = saved_state.fake_tx("", Moment.epoch())
  saved_state.run_rules(before, after, edit tx)
  tx.broken_rule is none
}

test "the rules refuse a lost message, or an error that gave way to a debug message" {
  expect is_allowed(state => state.shrink_to(room_for(0)))
  expect not is_allowed(state => { _ = state.runs.remove_least_severe() })
  expect not is_allowed(state => {
    state.shrink_to(room_for(0))
    state.record_each([event("a", :debug, "d")], room_for(1))
  })
}

test "the rules refuse an error that arrives and is discarded while a debug message stays" {
  discards = each(1_000, 0)  // With no room, the error's count goes on to the total.
  room = Room { ..room_for(9), discards }
  expect is_allowed(state => lose_on_arrival(edit state, :error, room))
  expect not is_allowed(state => lose_on_arrival(edit state, :critical, room))
  expect not is_allowed(state => {
    state.record_each([event("a", :debug, "d")], room)
    lose_on_arrival(edit state, :error, room)
  })
}

fn lose_on_arrival(edit state: State, severity: Severity, room: Room) {
  state.received += 1
  state.discards.add(Run { message: event("b", severity, "x").message, tally: tally_of(1, 0, 0) })
  state.discards.shrink_to(room.discards)
}

test "the rules let an error's tally lose its host while a debug message is stored" {
  var before = State {}
  before.record_each([event("a", :error, "e")], room_for(0))
  before.record_each([event("a", :debug, "d")], room_for(1))

  var after = copy before
  after.shrink_to(Room { ..room_for(1), discards: 0 })
  expect after.discards.unattributed.size() == 1 and is_allowed_change(before, after)
}

// ## Against the plain model

// The record has room for anything from no tallies to all that there can be.
test "the runs and the discards agree with a plain model" (
  batches: List<List<Sent>>,
  size: u8,
  record_size: u8,
) {
  compare_batches(batches, Room { runs: Int(size) * 8, discards: Int(record_size) * 12 })
}

// Drawn lists are seldom long enough to fill the record over and over.
test "the runs and the discards agree with the model over a long time, in little room" (seed: u64) {
  var rng = random.new(seed)
  batches = List.filled_by(20, _ => List.filled_by(rng.below(6), _ => model.draw(edit rng)))
  compare_batches(batches, Room { runs: rng.below(1_500), discards: rng.below(800) })
}

fn compare_batches(batches: [List<Sent>], room: Room) {
  var state = State {}, plain = Model {}
  for batch in batches {
    state.record(state.received, batch.map(sent => sent.event()), room)
    plain.record(batch, room.runs, room.discards)
    compare(state, plain)
  }
}

fn compare(state: State, plain: Model) {
  expect state.runs.rows.all().values()
    == plain.kept()
      .sorted_by(run => -Int(run.sent.level))
      .map(run => Run { message: run.sent.event().message, tally: tally_of_times(run.times) })
  expect state.runs.used_bytes == plain.run_bytes()

  stalest_first = state.discards.by_host.all().to_list().sorted_by(((_, it)) => it.turn)
  expect stalest_first.map(((key, it)) => ("{key.0} {key.1} {it.severity.name}", it.tally))
    == plain.discards.map(
      it => ("{it.host.name} {it.date} {it.level.name}", tally_of_times(it.times))
    )
  expect state.discards.used_bytes == plain.discard_bytes()

  levels = Level.all.reversed().filter(level => not plain.unattributed_times(level).is_empty())
  expect state.discards.unattributed.all().values().map(it => ("{it.severity.name}", it.tally))
    == levels.map(level => ("{level.name}", tally_of_times(plain.unattributed_times(level))))
}

fn tally_of_times(times: [Moment]) -> Tally {
  Tally { count: times.size, first: model.earliest(times), last: model.latest(times) }
}
