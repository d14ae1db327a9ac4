// These tests read over a simulated network, from a server whose room can be tiny.
import random
import time
import server/scenarios { write_bytes }
import ./asking { ask }
import ./message { Event, Severity }
import ./model { Asked, discard_lines, Filter, Host, Model, run_lines, Sent }
import ./samples { event, plenty }
import ./saved_server { with_saved }

with scenarios

test "a tally that has lost its host is shown to every reader that it may concern" {
  batches: List<List<Event>> = [
    [event("a", :debug, "x", 20), event("a", :debug, "x", 10)],
    [event("b", :debug, "x", 86_400)],
    [event("b", :error, "x", 30)],
    [event("c", :info, "x", 40)],
  ]

  with_saved(batches, Room { runs: 0, discards: 100 }, () => {
    debug = "unattributed 1970-01-01T00:00:10.000Z 1970-01-02T00:00:00.000Z 3 debug"
    error = "unattributed 1970-01-01T00:00:30.000Z 1970-01-01T00:00:30.000Z 1 error"
    info = "discarded 1970-01-01T00:00:40.000Z 1970-01-01T00:00:40.000Z 1 info"
    expect ask("history a") == [debug, error]
    expect ask("discarded c") == [debug, error, info]
    expect ask("discarded c severity=info") == [error, info]
    expect ask("history nobody since=1970-01-01T00:00:31Z") == [debug]
    expect ask("history b until=1970-01-01T00:00:09Z").is_empty()
    expect ask("search") == [debug, error, info]
    expect ask("search host=nobody app=nope") == [debug, error]
    expect ask("count host") == [debug, error, info, "count c 0 0 1"]
    expect ask("count app") == [debug, error, info]
    expect ask("hosts") == ["host c"]
  })
}

// ## Answers that are sent in several pieces

fn stamp(second: Int) -> Text { time.format(Moment.from_seconds(second)) }

test "a long history or search is whole and in order, however many rows or bytes it has" {
  (count, padding) = each(
    (rows_per_piece - 1, 0),
    (rows_per_piece, 0),
    (2 * rows_per_piece + 1, 0),
    (9, bytes_per_piece / 3),
  )

  // They arrive newest first, and each third one is an error.
  texts = List.filled_by(count, i => "{i}{"x".repeat(padding)}")
  severities = List.filled_by(count, i => if i % 3 == 0 { Severity.error } else { :debug })
  events = List.filled_by(count, i => event("a", severities[i], texts[i], i)).reversed()
  lines = List.filled_by(count, i => {
    "run {stamp(i)} {stamp(i)} 1 {severities[i].name} user 10.0.0.9 - - - - {texts[i]}"
  })

  with_saved([events], plenty, () => {
    expect ask("history a") == lines
    expect ask("history a severity=error") == lines.filter(line => line.contains("error"))
    expect ask("history a until={stamp(0)}") == lines[..1]
    expect ask("search") == lines.map(line => line.replace("run ", "run a "))
  })
}

test "a long list of discards comes whole and in order, before the runs" {
  days = List.filled_by(2 * rows_per_piece + 1, day => day * 86_400)
  events = days.reversed().map(second => event("a", :debug, "{second}", second))
  kept = event("a", :error, "fire")
  with_saved([events + [kept]], Room { ..plenty, runs: kept.message.stored_size() }, () => {
    lines = days.map(second => "discarded {stamp(second)} {stamp(second)} 1 debug")
    expect ask("discarded a") == lines
    expect ask("history a")
      == lines + ["run {stamp(0)} {stamp(0)} 1 error user 10.0.0.9 - - - - fire"]
  })
}

test "a long list of hosts has each once and in order, whether it has runs, discards or both" {
  hosts = List.filled_by(2 * rows_per_piece + 1, i => "h{i}")
  kept = hosts.filter(host => not host.ends_with("1")).map(host => event(host, :error, "x"))
  lost = hosts.filter(host => not host.ends_with("2")).map(host => event(host, :debug, "x"))
  with_saved(
    [kept + lost],
    Room { ..plenty, runs: kept.sum(one => one.message.stored_size()) },
    () => {
      expect ask("hosts") == hosts.sorted().map(host => "host {host}")
    },
  )
}

// ## Against the plain model

fn compare_answers(batches: [List<Sent>], room: Room, filters: [Filter]) {
  var plain = Model {}
  for batch in batches { plain.record(batch, room.runs, room.discards) }

  with_saved(batches.map(batch => batch.map(sent => sent.event())), room, () => {
    for host in Host.all {
      for filter in filters {
        query = "{host.name}{filter.words()}"
        if filter.is_backward() {
          expect write_bytes("reader", "history {query}\n", 1s).bytes()
            == "error since is later than until\n"
          continue
        }

        discarded = discard_lines(plain, host, filter)
        expect ask("discarded {query}") == discarded
        expect ask("history {query}") == discarded + run_lines(plain, host, filter)
      }
    }

    hosts = Host.all.filter(
      host => plain.kept().any(run => run.sent.host == host)
        or plain.discards.any(it => it.host == host)
    )
    expect ask("hosts") == hosts.map(host => "host {host.name}")
    expect ask("status") == [
      "received {batches.sum(batch => batch.size)}",
      "runs {plain.kept().size}",
      "bytes {plain.run_bytes()} of {room.runs}",
    ]
  })
}

type FewFilters = List<Filter> where it.size <= 4

const no_filter = Filter { since: none, until: none, level: none }

fn draw_history(seed: u64) -> (List<List<Sent>>, Room) {
  var rng = random.new(seed)
  batches = List.filled_by(4, _ => List.filled_by(rng.below(20), _ => model.draw(edit rng)))
  (batches, Room { runs: rng.below(8_000), discards: rng.below(1_500) })
}

test "the answers agree with a plain model" (seed: u64, filters: FewFilters) {
  (batches, room) = draw_history(seed)
  compare_answers(batches, room, [no_filter] + filters)
}

// ## Searches and counts, against the same model

type FewAsked = List<Asked> where it.size <= 4

const everything = Asked { filter: no_filter, hosts: :all, contents: :anything, last: none }

test "searches and counts agree with the plain model" (seed: u64, drawn: FewAsked) {
  (batches, room) = draw_history(seed)
  var plain = Model {}
  for batch in batches { plain.record(batch, room.runs, room.discards) }

  with_saved(batches.map(batch => batch.map(sent => sent.event())), room, () => {
    for asked in [everything] + drawn {
      if asked.filter.is_backward() {
        expect write_bytes("reader", "{asked.search()}\n", 1s).bytes()
          == "error since is later than until\n"
        continue
      }

      expect ask(asked.search()) == asked.search_lines(plain)
      expect ask("count host{asked.words()}") == asked.host_count_lines(plain)
      expect ask("count app{asked.words()}") == asked.one_count_lines(plain, "-")
      expect ask("count sender{asked.words()}") == asked.one_count_lines(plain, "10.0.0.9")
    }
  })
}

// The messages that an answer's lines stand for.
fn messages_in(lines: [Text]) -> Int {
  lines.sum(line => {
    numbers = line.words().filter_map(word => word.to_int())
    if line.starts_with("omitted") or line.starts_with("count") {
      numbers[1..].sum()
    } else {
      numbers[0]
    }
  })
}

// This looks only at what was sent, and not at the rules for folding or discarding.
test "a search leaves no wanted message uncounted, and counts none twice" (
  seed: u64,
  asked: Asked,
) {
  if asked.filter.is_backward() { return }
  (batches, room) = draw_history(seed)
  all_sent = batches.flat_map(batch => batch)
  with_saved(batches.map(batch => batch.map(sent => sent.event())), room, () => {
    expect messages_in(ask(Asked { ..everything, last: asked.last }.search())) == all_sent.size

    shown = messages_in(ask(asked.search()))
    expect all_sent.count(sent => asked.wants(sent, [sent.when.moment()])) <= shown <= all_sent.size
    expect messages_in(ask("count app{asked.words()}")) == shown

    by_host = ask("count host{asked.words()}").filter(line => not line.starts_with("discarded"))
    expect messages_in(by_host) == shown
  })
}
