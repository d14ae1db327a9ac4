// Which runs and discards a reader wants, from all hosts.
//
// A request can hold hundreds of patterns, and a field can be 256 KiB once it's escaped. So even
// one run is too much to test in one turn, and these give way between one pattern and the next.
import addr
import ./discards { Discard }
import ./message { Facility, Message, shown }
import ./pace
import ./pattern { Pattern }
import ./runs { Run }
import ./window { Window }

// A list that's empty doesn't narrow anything.
pub data Filters {
  window: Window = Window {},
  hosts: List<Pattern> = [],
  apps: List<Pattern> = [],
  senders: List<addr.Net> = [],
  facilities: List<Facility> = [],
  has: List<Text> = [],    // in lowercase
  lacks: List<Text> = [],  // in lowercase
}

pub fn Filters.matches_run(self, run: Run) -> Bool {
  message = run.message
  @window.matches(message.severity, run.tally)
    and (@facilities.is_empty() or @facilities.has(message.facility))
    and is_in_any(@senders, message.sender)
    and matches_any(@hosts, message.host)
    and matches_any(@apps, shown(message.app))
    and @matches_texts(message)
}

// What was discarded has no other fields, so it may have met any of the other filters.
pub fn Filters.matches_discard(self, host: Str, discard: Discard) -> Bool {
  @window.matches(discard.severity, discard.tally) and matches_any(@hosts, host)
}

fn is_in_any(networks: [addr.Net], sender: Str) -> Bool {
  if networks.is_empty() { return true }
  address = addr.parse(sender) else panic("a sender is an address")
  networks.any(network => network.contains_exact(address))
}

fn matches_any(patterns: [Pattern], field: Str) -> Bool {
  if patterns.is_empty() { return true }
  lowercase = field.lower_ascii()
  for pattern in patterns {
    if pattern.matches(lowercase) { return true }
    pace.give_way()
  }

  false
}

fn Filters.matches_texts(self, message: Message) -> Bool {
  if @has.is_empty() and @lacks.is_empty() { return true }
  fields = [
    message.app,
    message.process,
    message.message_id,
    message.structured_data,
    message.text,
  ].map(field => field.lower_ascii())
  @has.all(text => occurs_in(fields, text)) and not @lacks.any(text => occurs_in(fields, text))
}

fn occurs_in(fields: [Text], text: Str) -> Bool {
  pace.give_way()
  fields.any(field => field.contains(text))
}
