// A slow, plain model of what's stored, what's discarded and what readers are told, written from
// README.md and NOTES.md. It remembers every message's time, never removes a run, and calls none of
// the server's code.
import random
import time
import ./message { Event, Message, Severity }
import ./samples

// With so few of each, drawn messages often share a host, a day or a time.
pub type Host = a | ab | b
pub type Level = error | info | debug  // from the most severe to the least
pub type Body = short | long | truncated
pub type Day = Int where 0 <= it <= 2

pub table Hour | micros: Int {
  start        | 0
  just_after   | 1
  noon         | 43_200_000_000
  end          | 86_399_999_999
}

pub data When { day: Day, hour: Hour }
pub data Sent { host: Host, level: Level, body: Body, when: When }

// The first day is before 1970, where a Moment is negative.
pub fn When.moment(self) -> Moment { Moment.epoch() + 24h * (@day - 1) + 1us * @hour.micros }

pub fn Sent.text(self) -> Text {
  "x".repeat(if @body is :long { 300 } else { 1 })
}

pub fn Sent.event(self) -> Event {
  severity = Severity.from_name(@level.name) else panic("no such severity")
  message = samples.event(@host.name, severity, @text()).message
  Event { message: Message { ..message, is_truncated: @body is :truncated }, time: @when.moment() }
}

pub fn draw(edit rng: random.Rng) -> Sent {
  Sent {
    host: Host.all[rng.below(Host.all.size)],
    level: Level.all[rng.below(Level.all.size)],
    body: Body.all[rng.below(Body.all.size)],
    when: When { day: rng.below(3), hour: Hour.all[rng.below(Hour.all.size)] },
  }
}

// ## What's stored and discarded

pub data ModelRun { sent: Sent, times: List<Moment>, is_kept: Bool = true }
pub data ModelDiscard { host: Host, date: time.Date, level: Level, times: List<Moment> }

pub data Model {
  runs: List<ModelRun> = [],          // in the order that they began
  discards: List<ModelDiscard> = [],  // the stalest first
  unattributed: List<ModelDiscard> = [],
}

pub fn Model.record(edit self, batch: [Sent], room_for_runs: Int, room_for_discards: Int) {
  for sent in batch { @receive(sent) }
  for level in Level.all.reversed() {
    for at in 0..@runs.size {
      is_candidate = @runs[at].is_kept and @runs[at].sent.level == level
      if is_candidate and @run_bytes() > room_for_runs { @discard(at) }
    }
  }

  while @discard_bytes() > room_for_discards { @unattributed.push(@discards.remove(0)) }
}

fn Model.receive(edit self, sent: Sent) {
  if @runs.find_last_where(run => run.sent.host == sent.host) is some(at)
      and @runs[at].is_kept
      and @runs[at].sent.level == sent.level
      and @runs[at].sent.body == sent.body
      and sent.body is not :truncated {
    @runs[at].times.push(sent.when.moment())
  } else {
    @runs.push(ModelRun { sent, times: [sent.when.moment()] })
  }
}

fn Model.discard(edit self, at: Int) {
  @runs[at].is_kept = false
  ModelRun { sent, times, .. } = copy @runs[at]
  var discard = ModelDiscard {
    host: sent.host,
    date: time.date(latest(times)),
    level: sent.level,
    times,
  }

  if @discards.find_where(
    it => (it.host, it.date, it.level) == (discard.host, discard.date, discard.level)
  ) is some(earlier) {
    discard.times.append(@discards.remove(earlier).times)
  }

  @discards.push(discard)
}

pub fn Model.kept(self) -> List<ModelRun> { @runs.filter(run => run.is_kept) }

// The server charges a run 192 bytes and its texts, with the host twice. Of the other texts, a
// drawn message has only its own and its sender, whose "10.0.0.9" is 8 bytes. A tally is charged 96
// bytes and its host. These are written again here so that a slip in the server's figures shows.
const bytes_per_run = 192 + 8
const bytes_per_tally = 96

pub fn Model.run_bytes(self) -> Int {
  @kept().sum(run => bytes_per_run + 2 * run.sent.host.name.size + run.sent.text().size)
}

pub fn Model.discard_bytes(self) -> Int {
  @discards.sum(discard => bytes_per_tally + discard.host.name.size)
}

pub fn Model.unattributed_times(self, level: Level) -> List<Moment> {
  @unattributed.filter(discard => discard.level == level).flat_map(discard => discard.times)
}

pub fn ModelRun.line(self, sender: Str) -> Text {
  ending = if @sent.body is :truncated { `\...` } else { "" }
  "run {summary(@sent.level, @times)} user {sender} - - - - {@sent.text()}{ending}"
}

// Returns the fields that every line of a history has.
pub fn summary(level: Level, times: [Moment]) -> Text {
  "{time.format(earliest(times))} {time.format(latest(times))} {times.size} {level.name}"
}

pub fn earliest(times: [Moment]) -> Moment { times.min() else panic("there are no times") }
pub fn latest(times: [Moment]) -> Moment { times.max() else panic("there are no times") }

// ## The answers to `history` and `discarded`

// The times and the severity that a request gives.
pub data Filter { since: When?, until: When?, level: Level? }

pub fn Filter.words(self) -> Text {
  var words = ""
  if @since is some(since) { words.add(" since={since.moment()}") }
  if @until is some(until) { words.add(" until={until.moment()}") }
  if @level is some(level) { words.add(" severity={level.name}") }
  words
}

pub fn Filter.is_backward(self) -> Bool {
  @since is some(since) and @until is some(until) and since.moment() > until.moment()
}

fn Filter.shows(self, level: Level, times: [Moment]) -> Bool {
  Int(level) <= Int(@level else :debug)
    and times.any(at => @since is not some(since) or at >= since.moment())
    and times.any(at => @until is not some(until) or at <= until.moment())
}

fn unattributed_lines(plain: Model, filter: Filter) -> List<Text> {
  Level.all.reversed()
    .filter(level => filter.shows(level, plain.unattributed_times(level)))
    .map(level => "unattributed {summary(level, plain.unattributed_times(level))}")
}

pub fn discard_lines(plain: Model, host: Host, filter: Filter) -> List<Text> {
  tallies = plain.discards
    .filter(it => it.host == host and filter.shows(it.level, it.times))
    .sorted_by(it => (it.date, -Int(it.level)))
    .map(it => "discarded {summary(it.level, it.times)}")
  unattributed_lines(plain, filter) + tallies
}

pub fn run_lines(plain: Model, host: Host, filter: Filter) -> List<Text> {
  plain.kept()
    .filter(run => run.sent.host == host and filter.shows(run.sent.level, run.times))
    .sorted_by(run => latest(run.times))
    .map(run => run.line("10.0.0.9"))
}

// ## The answers to `search` and `count`

pub table Hosts | words: Str          | names: [Str] {
  all           | ""                  | ["a", "ab", "b"]
  exact         | " host=A"           | ["a"]
  by_start      | " host=a*"          | ["a", "ab"]
  either        | " host=*b host=ab*" | ["ab", "b"]
  unknown       | " host=ba"          | []
}

// These are the filters that say nothing of what was discarded.
pub table Contents | words: Str                                | bodies: [Body] {
  anything         | ""                                        | [:short, :long, :truncated]
  has              | " has=X has=xx"                           | [:long]
  lacks            | " lacks=xx lacks=."                       | [:short, :truncated]
  origin           | " app=- sender=10.0.0.0/8 facility=user"  | [:short, :long, :truncated]
  other_app        | " app=x sender=10.0.0.0/8 facility=user"  | []
  other_sender     | " app=- sender=10.0.0.0/29 facility=user" | []
}

pub type Last = Int where 1 <= it <= 12

// A search. Without its `last`, it's a count's filters.
pub data Asked { filter: Filter, hosts: Hosts, contents: Contents, last: Last? }

pub fn Asked.words(self) -> Text { "{@filter.words()}{@hosts.words}{@contents.words}" }

pub fn Asked.search(self) -> Text {
  "search{@words()}{@last.map(last => " last={last}") else ""}"
}

pub fn Asked.wants(self, sent: Sent, times: [Moment]) -> Bool {
  @hosts.names.has(sent.host.name)
    and @contents.bodies.has(sent.body)
    and @filter.shows(sent.level, times)
}

fn Asked.runs(self, plain: Model) -> List<ModelRun> {
  plain.kept().filter(run => @wants(run.sent, run.times)).sorted_by(run => latest(run.times))
}

fn Asked.discards(self, plain: Model) -> List<ModelDiscard> {
  plain.discards.filter(it => @hosts.names.has(it.host.name) and @filter.shows(it.level, it.times))
}

fn Asked.gap_lines(self, plain: Model) -> List<Text> {
  var lines = unattributed_lines(plain, @filter)
  for level in Level.all.reversed() {
    times = @discards(plain).filter(it => it.level == level).flat_map(it => it.times)
    if not times.is_empty() { lines.push("discarded {summary(level, times)}") }
  }

  lines
}

pub fn Asked.search_lines(self, plain: Model) -> List<Text> {
  runs = @runs(plain)
  omitted = runs[..max(runs.size - (@last else runs.size), 0)]
  var lines = @gap_lines(plain)
  if not omitted.is_empty() {
    lines.push("omitted {omitted.size} {omitted.sum(run => run.times.size)}")
  }

  lines + runs[omitted.size..].map(run => {
    run.line("10.0.0.9").replace("run ", "run {run.sent.host.name} ")
  })
}

pub fn Asked.host_count_lines(self, plain: Model) -> List<Text> {
  counts = Host.all.map(host => {
    runs = @runs(plain).filter(run => run.sent.host == host)
    messages = runs.sum(run => run.times.size)
    discarded = @discards(plain).filter(it => it.host == host).sum(it => it.times.size)
    (messages + discarded, "count {host.name} {runs.size} {messages} {discarded}")
  })

  @gap_lines(plain) + counts.filter(it => it.0 > 0).sorted_by(it => -it.0).map(it => copy it.1)
}

// Every run has the same app, and the same sender.
pub fn Asked.one_count_lines(self, plain: Model, value: Str) -> List<Text> {
  runs = @runs(plain)
  if runs.is_empty() { return @gap_lines(plain) }
  @gap_lines(plain) + ["count {value} {runs.size} {runs.sum(run => run.times.size)} -"]
}
