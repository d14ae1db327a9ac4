import ./samples { moment }

const now = "2027-01-06T12:00:00Z"

fn try_read(frame: [u8]) -> Event? {
  event_of(frame, Arrival { sender: "10.0.0.9", time: moment(now) })
}

fn read(frame: [u8]) -> Event { try_read(frame) else panic("the frame is empty") }

test "a new-style message gives every field, and its time in UTC" {
  event =
    read(`<165>1 2003-08-24T05:14:15.000003-07:00 Web.Example.com shop 8710 ID47 [a b="c"] up`)
  expect event.time == moment("2003-08-24T12:14:15.000003Z")
  expect event.message == Message {
    host: "web.example.com",
    sender: "10.0.0.9",
    facility: :local4,
    severity: :notice,
    app: "shop",
    process: "8710",
    message_id: "ID47",
    structured_data: `[a b="c"]`,
    text: "up",
  }
}

test "nil fields fall back on how the message arrived" {
  expect read("<0>1 - - - - - -") == Event {
    time: moment(now),
    message: Message {
      host: "10.0.0.9",
      sender: "10.0.0.9",
      facility: :kern,
      severity: :emergency,
    },
  }
}

test "structured data ends at its last bracket outside quotes" {
  message = read(`<191>1 - h - - - [a b="x\"] y" c="\\"][d] [not data]`).message
  expect (message.facility, message.severity) == (:local7, :debug)
  expect message.structured_data == `[a b="x\\"] y" c="\\\\"][d]`
  expect message.text == "[not data]"
}

test "broken structured data is kept as text" {
  message = read(`<14>1 - h - - - [a b="oops] on`).message
  expect message.host == "h" and message.structured_data == ""
  expect message.text == `[a b="oops] on`
}

test "a byte order mark and line endings aren't part of the text" {
  expect read("<14>1 - h - - - - \u{feff}one\ntwo\r\n\0").message.text == `one\x0atwo`
  expect try_read(each("", "\r\n", "\0")) is none
}

test "an address has one spelling" {
  expect read("<14>1 - 2001:DB8:0::01 - - - -").message.host == "2001:db8::1"
  expect read("<14>1 - ::ffff:10.0.0.1 - - - -").message.host == "10.0.0.1"
}

test "a message with no valid priority is kept whole, as user.notice" {
  line = each("paper jam", "<192>x", "<>x", "<-1>x", "<0013>x", "<13")
  message = read(line).message
  expect (message.facility, message.severity) == (:user, :notice)
  expect message.text == line
}

test "a broken header keeps its severity, and the rest as text" {
  for body in ["1 yesterday h - - - - x", "1 - h", "1 - {"h".repeat(256)} - - - - x"] {
    event = read("<11>{body}")
    expect event.time == moment(now) and event.message.host == "10.0.0.9"
    expect event.message.severity == :error and event.message.text == body
  }
}
