import ./runs { Run }
import ./samples { event, tally_of }
import ./tally { Tally }

// Room for this many runs whose host and text are one letter each.
fn room_for(count: Size) -> Room {
  Room { runs: count * event("a", :info, "x").message.stored_size(), discards: 1_000 }
}

fn State.record_each(edit self, events: [Event], room: Room) {
  for one in events { @record(@received, [one], room) }
}

fn State.texts(self) -> List<Text> {
  @runs.rows.all().values().map(run => "{run.tally.count} {run.message.text}")
}

test "a batch that's tried again isn't counted twice" {
  var state = State {}
  batch = [event("a", :info, "up"), event("a", :info, "up")]
  for position in [0, 0, 2] { state.record(position, batch, room_for(9)) }
  expect state.received == 4
  expect state.runs.rows.all().values().map(run => run.tally.count) == [4]
}

test "of any two messages the less severe goes, and of equals the one that came first" {
  older = each(Severity.all)
  newer = each(Severity.all)
  var state = State {}
  state.record_each([event("a", older, "o", 999), event("b", newer, "n", 0)], room_for(1))

  // On the wire, a lower code is more severe.
  expect state.texts() == [if Int(older) < Int(newer) { "1 o" } else { "1 n" }]
}

test "a repeat needs no room" {
  var state = State {}
  state.record_each(
    [event("a", :debug, "d"), event("b", :error, "e"), event("b", :error, "e")],
    room_for(2),
  )
  expect state.texts() == ["1 d", "2 e"]
}

test "a message ends a run even if it's discarded" {
  var state = State {}
  events = [event("a", :error, "e"), event("a", :debug, "long"), event("a", :error, "e")]
  state.record_each(events, room_for(2))
  expect state.texts() == ["1 e", "1 e"]
}

// Returns whether the rules allow this edit to a state that has one error.
fn is_allowed(make_edit: fn(edit State)) -> Bool {
  var before = State {}
  before.record_each([event("a", :error, "e")], room_for(1))

  var after = copy before
  make_edit(edit after)
  is_allowed_change(before, after)
}

fn is_allowed_change(before: State, after: State) -> Bool {
  var tx = saved_state.fake_tx("", Moment.epoch())
  saved_state.run_rules(before, after, edit tx)
  tx.broken_rule is none
}

test "the rules refuse a lost message, or an error that gave way to a debug message" {
  expect is_allowed(state => state.shrink_to(room_for(0)))
  expect not is_allowed(state => { _ = state.runs.remove_least_severe() })
  expect not is_allowed(state => {
    state.shrink_to(room_for(0))
    state.record_each([event("a", :debug, "d")], room_for(1))
  })
}

test "the rules refuse an error that arrives and is discarded while a debug message stays" {
  discards = each(1_000, 0)  // With no room, the error's count goes on to the total.
  room = Room { ..room_for(9), discards }
  expect is_allowed(state => lose_on_arrival(edit state, :error, room))
  expect not is_allowed(state => lose_on_arrival(edit state, :critical, room))
  expect not is_allowed(state => {
    state.record_each([event("a", :debug, "d")], room)
    lose_on_arrival(edit state, :error, room)
  })
}

fn lose_on_arrival(edit state: State, severity: Severity, room: Room) {
  state.received += 1
  state.discards.add(Run { message: event("b", severity, "x").message, tally: tally_of(1, 0, 0) })
  state.discards.shrink_to(room.discards)
}

test "the rules let an error's tally lose its host while a debug message is stored" {
  var before = State {}
  before.record_each([event("a", :error, "e")], room_for(0))
  before.record_each([event("a", :debug, "d")], room_for(1))

  var after = copy before
  after.shrink_to(Room { ..room_for(1), discards: 0 })
  expect after.discards.unattributed.size() == 1 and is_allowed_change(before, after)
}

// ## A plain model, which remembers every message's time and never removes anything

type Host = a | b
type Level = error | info | debug
data Sent { host: Host, level: Level, is_long: Bool, second: u8 }
data ModelRun { host: Host, level: Level, text: Text, seconds: List<Int>, is_kept: Bool = true }

fn Sent.text(self) -> Text {
  "x".repeat(if @is_long { 300 } else { 1 })
}

fn model_receive(edit model: List<ModelRun>, sent: Sent) {
  if model.find_last_where(run => run.host == sent.host) is some(at)
      and model[at].is_kept
      and model[at].level == sent.level
      and model[at].text == sent.text() {
    model[at].seconds.push(sent.second)
  } else {
    model.push(ModelRun {
      host: sent.host,
      level: sent.level,
      text: sent.text(),
      seconds: [sent.second],
    })
  }
}

fn model_discard(edit model: List<ModelRun>, max_bytes: Int) {
  for level in [Level.debug, Level.info, Level.error] {
    for at in 0..model.size {
      used = model.filter(run => run.is_kept).sum(run => 202 + run.text.size)
      if used > max_bytes and model[at].level == level { model[at].is_kept = false }
    }
  }
}

fn summary(seconds: [Int]) -> Tally? {
  tally_of(seconds.size, try seconds.min(), try seconds.max())
}

test "the runs and the discards agree with a plain model" (batches: List<List<Sent>>, size: u8) {
  room = Room { runs: Int(size) * 8, discards: 1_000 }
  var state = State {}, model = List<ModelRun>()
  for batch in batches {
    events =
      batch.map(sent => event(sent.host.name, severity_of(sent.level), sent.text(), sent.second))
    state.record(state.received, events, room)
    for sent in batch { model_receive(edit model, sent) }
    model_discard(edit model, room.runs)

    for host in Host.all {
      for level in Level.all { compare(state, model, host, level) }
    }
  }
}

fn severity_of(level: Level) -> Severity {
  Severity.from_name(level.name) else panic("no such severity")
}

fn compare(state: State, model: [ModelRun], host: Host, level: Level) {
  expected = model.filter(run => run.host == host and run.level == level)
  stored = state.runs.rows.all()
    .values()
    .filter(run => run.message.host == host.name and run.message.severity.name == level.name)
  expect stored.map(run => (run.message.text, some(run.tally)))
    == expected.filter(run => run.is_kept).map(run => (run.text, summary(run.seconds)))

  discarded = state.discards.by_host.all().under(host.name).values()
  expect discarded.first_where(discard => discard.severity.name == level.name)?.tally
    == summary(expected.filter(run => not run.is_kept).flat_map(run => run.seconds))
}
