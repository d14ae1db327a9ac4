// Which runs and discards a reader wants, from all hosts.
//
// A request can hold hundreds of patterns, and a field can be 256 KiB once it's escaped. So even
// one run is too much to test in one turn, and these give way between one pattern and the next.
import addr
import ./discards { Discard }
import ./message { Facility, Message, shown }
import ./pace
import ./pattern { Pattern }
import ./runs { Run }
import ./window { Window }

// A list that's empty doesn't narrow anything.
pub data Filters {
  window: Window = Window {},
  hosts: List<Pattern> = [],
  apps: List<Pattern> = [],
  senders: List<addr.Net> = [],
  facilities: List<Facility> = [],
  has: List<Text> = [],    // in lowercase
  lacks: List<Text> = [],  // in lowercase
}

pub spec fn Filters.wants_run(self, run: Run) -> Bool {
  message = run.message
  @window.matches(message.severity, run.tally)
    and allows(@hosts, message.host)
    and allows(@apps, if message.app == "" { "-" } else { message.app })
    and (@senders.size == 0 or any network in @senders {
      addr.parse(message.sender) is some(address) and network.contains_exact(address)
    })
    and (@facilities.size == 0 or any facility in @facilities { facility == message.facility })
    and @wants_texts(message)
}

spec fn Filters.wants_texts(self, message: Message) -> Bool {
  (every text in @has { mentions(message, text) })
    and every text in @lacks { not mentions(message, text) }
}

pub spec fn Filters.wants_discard(self, host: Str, discard: Discard) -> Bool {
  @window.matches(discard.severity, discard.tally) and allows(@hosts, host)
}

spec fn allows(patterns: [Pattern], field: Str) -> Bool {
  patterns.size == 0 or any pattern in patterns { pattern.matches(field.lower_ascii()) }
}

spec fn mentions(message: Message, text: Str) -> Bool {
  message.app.lower_ascii().contains(text)
    or message.process.lower_ascii().contains(text)
    or message.message_id.lower_ascii().contains(text)
    or message.structured_data.lower_ascii().contains(text)
    or message.text.lower_ascii().contains(text)
}

// No filter hides a gap. A tally that has taken in a wanted run is wanted too, with or without its
// host.
pub proof fn discarding_hides_nothing(filters: Filters, run: Run, discard: Discard) {
  require filters.wants_run(run)
  require discard.severity == run.message.severity and discard.tally.covers(run.tally)
  claim filters.wants_discard(run.message.host, discard)
  claim filters.window.matches(discard.severity, discard.tally)
}

pub fn Filters.matches_run(self, run: Run) -> Bool {
  claim if succeeds { result == @wants_run(run) }

  message = run.message
  @window.matches(message.severity, run.tally)
    and (@facilities.is_empty() or @facilities.has(message.facility))
    and is_in_any(@senders, message.sender)
    and matches_any(@hosts, message.host)
    and matches_any(@apps, shown(message.app))
    and @matches_texts(message)
}

// What was discarded has no other fields, so it may have met any of the other filters.
pub fn Filters.matches_discard(self, host: Str, discard: Discard) -> Bool {
  claim if succeeds { result == @wants_discard(host, discard) }

  @window.matches(discard.severity, discard.tally) and matches_any(@hosts, host)
}

fn is_in_any(networks: [addr.Net], sender: Str) -> Bool {
  if networks.is_empty() { return true }
  address = addr.parse(sender) else panic("a sender is an address")
  networks.any(network => network.contains_exact(address))
}

fn matches_any(patterns: [Pattern], field: Str) -> Bool {
  claim if succeeds { result == allows(patterns, field) }

  if patterns.is_empty() { return true }
  lowercase = field.lower_ascii()
  for pattern in patterns {
    if pattern.matches(lowercase) { return true }
    pace.give_way()
  }

  false
}

fn Filters.matches_texts(self, message: Message) -> Bool {
  claim if succeeds { result == @wants_texts(message) }

  if @has.is_empty() and @lacks.is_empty() { return true }
  fields = [
    message.app,
    message.process,
    message.message_id,
    message.structured_data,
    message.text,
  ].map(field => field.lower_ascii())
  @has.all(text => occurs_in(fields, text)) and not @lacks.any(text => occurs_in(fields, text))
}

fn occurs_in(fields: [Text], text: Str) -> Bool {
  pace.give_way()
  fields.any(field => field.contains(text))
}
