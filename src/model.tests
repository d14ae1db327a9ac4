// A slow, plain model of what's stored and discarded, written from README.md and NOTES.md. It
// remembers every message's time, never removes a run, and calls none of the server's code.
import random
import time
import ./message { Event, Message, Severity }
import ./samples

// With so few of each, drawn messages often share a host, a day or a time.
pub type Host = a | ab | b
pub type Level = error | info | debug  // from the most severe to the least
pub type Body = short | long | truncated
pub type Day = Int where 0 <= it <= 2

pub table Hour | micros: Int {
  start        | 0
  just_after   | 1
  noon         | 43_200_000_000
  end          | 86_399_999_999
}

pub data When { day: Day, hour: Hour }
pub data Sent { host: Host, level: Level, body: Body, when: When }

// The first day is before 1970, where a Moment is negative.
pub fn When.moment(self) -> Moment { Moment.epoch() + 24h * (@day - 1) + 1us * @hour.micros }

pub fn Sent.text(self) -> Text {
  "x".repeat(if @body is :long { 300 } else { 1 })
}

pub fn Sent.event(self) -> Event {
  severity = Severity.from_name(@level.name) else panic("no such severity")
  message = samples.event(@host.name, severity, @text()).message
  Event { message: Message { ..message, is_truncated: @body is :truncated }, time: @when.moment() }
}

pub fn draw(edit rng: random.Rng) -> Sent {
  Sent {
    host: Host.all[rng.below(Host.all.size)],
    level: Level.all[rng.below(Level.all.size)],
    body: Body.all[rng.below(Body.all.size)],
    when: When { day: rng.below(3), hour: Hour.all[rng.below(Hour.all.size)] },
  }
}

pub data ModelRun { sent: Sent, times: List<Moment>, is_kept: Bool = true }
pub data ModelDiscard { host: Host, date: time.Date, level: Level, times: List<Moment> }

pub data Model {
  runs: List<ModelRun> = [],          // in the order that they began
  discards: List<ModelDiscard> = [],  // the stalest first
  unattributed: List<ModelDiscard> = [],
}

pub fn Model.record(edit self, batch: [Sent], room_for_runs: Int, room_for_discards: Int) {
  for sent in batch { @receive(sent) }
  for level in Level.all.reversed() {
    for at in 0..@runs.size {
      is_candidate = @runs[at].is_kept and @runs[at].sent.level == level
      if is_candidate and @run_bytes() > room_for_runs { @discard(at) }
    }
  }

  while @discard_bytes() > room_for_discards { @unattributed.push(@discards.remove(0)) }
}

fn Model.receive(edit self, sent: Sent) {
  if @runs.find_last_where(run => run.sent.host == sent.host) is some(at)
      and @runs[at].is_kept
      and @runs[at].sent.level == sent.level
      and @runs[at].sent.body == sent.body
      and sent.body is not :truncated {
    @runs[at].times.push(sent.when.moment())
  } else {
    @runs.push(ModelRun { sent, times: [sent.when.moment()] })
  }
}

fn Model.discard(edit self, at: Int) {
  @runs[at].is_kept = false
  ModelRun { sent, times, .. } = copy @runs[at]
  var discard = ModelDiscard {
    host: sent.host,
    date: time.date(latest(times)),
    level: sent.level,
    times,
  }

  if @discards.find_where(
    it => (it.host, it.date, it.level) == (discard.host, discard.date, discard.level)
  ) is some(earlier) {
    discard.times.append(@discards.remove(earlier).times)
  }

  @discards.push(discard)
}

pub fn Model.kept(self) -> List<ModelRun> { @runs.filter(run => run.is_kept) }

pub fn Model.run_bytes(self) -> Int {
  @kept().sum(run => 200 + 2 * run.sent.host.name.size + run.sent.text().size)
}

pub fn Model.discard_bytes(self) -> Int { @discards.sum(discard => 96 + discard.host.name.size) }

pub fn Model.unattributed_times(self, level: Level) -> List<Moment> {
  @unattributed.filter(discard => discard.level == level).flat_map(discard => discard.times)
}

pub fn ModelRun.line(self, sender: Str) -> Text {
  ending = if @sent.body is :truncated { `\...` } else { "" }
  "run {summary(@sent.level, @times)} user {sender} - - - - {@sent.text()}{ending}"
}

// Returns the fields that every line of a history has.
pub fn summary(level: Level, times: [Moment]) -> Text {
  "{time.format(earliest(times))} {time.format(latest(times))} {times.size} {level.name}"
}

pub fn earliest(times: [Moment]) -> Moment { times.min() else panic("there are no times") }
pub fn latest(times: [Moment]) -> Moment { times.max() else panic("there are no times") }
