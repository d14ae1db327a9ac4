// The one form that both styles of syslog message are normalized to.
import addr
import ./printable { escape, is_printable }

// A higher rank is more severe. The cases are in the order of their codes on the wire.
pub table Severity | rank: Int {
  emergency        | 7
  alert            | 6
  critical         | 5
  error            | 4
  warning          | 3
  notice           | 2
  info             | 1
  debug            | 0
}

claim every a: Severity {
  every b: Severity { (a.rank > b.rank) == (Int(a) < Int(b)) }
}

claim Severity.error.rank > Severity.debug.rank

// The cases are in the order of their codes on the wire.
pub type Facility =
  | kern
  | user
  | mail
  | daemon
  | auth
  | syslog
  | lpr
  | news
  | uucp
  | cron
  | authpriv
  | ftp
  | ntp
  | audit
  | alert
  | clock
  | local0
  | local1
  | local2
  | local3
  | local4
  | local5
  | local6
  | local7

// Everything but the time, so two messages are identical if they're equal. Each text has been
// through `printable.escape`, and is empty if the sender left it out.
pub data Message {
  host: Text,
  sender: Text,  // the IP address that it came from, which may be a relay's
  facility: Facility,
  severity: Severity,
  app: Text = "",
  process: Text = "",
  message_id: Text = "",
  structured_data: Text = "",
  text: Text = "",
  is_truncated: Bool = false,
}

// Covers a run's key, its tally and the store's own bytes around each field. budget.tests measures
// that it does.
const run_overhead = 192

// This names every field, so that the claims can't miss a new one.
spec fn Message.texts(self) -> [Text] {
  Message {
    host,
    sender,
    facility: _,
    severity: _,
    app,
    process,
    message_id,
    structured_data,
    text,
    is_truncated: _,
  } = self

  [host, sender, app, process, message_id, structured_data, text]
}

// The most that a run of this message takes in the store's file. Its host is there twice.
pub fn Message.stored_size(self) -> Int {
  claim result > 0
  claim result == run_overhead + @texts().sum(field => field.size) + @host.size

  header = 2 * @host.size + @sender.size + @app.size + @process.size + @message_id.size
  run_overhead + header + @structured_data.size + @text.size
}

pub spec fn Message.is_printable(self) -> Bool {
  every field in @texts() { is_printable(field) }
}

// A field as an answer has it.
pub fn shown(field: Str) -> Str {
  if field.is_empty() { "-" } else { field }
}

pub data Event { message: Message, time: Moment }

const max_host_size = 255  // from RFC 5424

// RFC 5424 allows any visible ASCII. A backslash would need an escape, and "=" marks a filter.
const host_bytes = ascii_set_where(c => c is '!'..='~' and c is not '\\' | '=')

// Gives each host one spelling, for filing its messages and for looking them up. Returns none if
// `word` can't be a host.
pub fn host_name(word: [u8]) -> Text? {
  claim if result is some(name) { is_printable(name) }

  if addr.parse(word) is some(address) { return address_text(address) }
  is_name = 1 <= word.size <= max_host_size and word.all(byte => host_bytes.has(byte))
  if is_name { word.lower_ascii().utf8_lossy() } else { none }
}

// An IPv4 address is written the same way even if it came in IPv6 form.
pub fn address_text(address: addr.Addr) -> Text {
  claim is_printable(result)

  escape("{address.unmapped()}")  // There's nothing to escape, but the library doesn't claim so.
}
