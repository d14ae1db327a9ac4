fn describe(frame: Frame) -> Text {
  "{frame.bytes.utf8_lossy()}{if frame.is_truncated { "…" } else { "" }}"
}

// Returns the frames of a stream that arrives in pieces of this size, and is then closed.
fn split(stream: [u8], piece_size: Int) -> List<Text> {
  var framer = Framer(20), frames = List<Frame>()
  for piece in stream.chunks(piece_size) { frames.append(framer.feed(piece)) }
  if not framer.is_between_frames() { frames.push(framer.finish(was_closed: true)) }
  frames.map(describe)
}

test "both framings may share a stream, however it's split" {
  expect split("<1>a\n6 <2>b\nc4 <3>d<4>e\03 <0><5>f", each(1..40))
    == ["<1>a", "<2>b\nc", "<3>d", "<4>e", "<0>", "<5>f"]
}

test "a line may begin with a number" {
  expect split("3 pages left\n0 <1>a\n12: <b>\n", each(1..40))
    == ["3 pages left", "0 <1>a", "12: <b>"]
}

test "a long message is truncated, and the next one is whole" {
  full = "<1>{"x".repeat(17)}"
  expect split("{full}\n{full}y\n22 {full}\ny<2>b\n", each(1..80))
    == [full, "{full}…", "{full}…", "<2>b"]
}

test "a message that's cut off is marked" {
  expect split("999999999999999 <1>a", 5) == ["<1>a…"]

  var framer = Framer(20)
  expect framer.feed("<1>a").is_empty()
  expect describe(framer.finish(was_closed: false)) == "<1>a…"
}

data Framed { body: List<u8>, is_counted: Bool }

test "any messages come out as they went in, in either framing and split anywhere" (
  messages: List<Framed>,
  piece_size: u8,
  max_size: u8,
) {
  limit = max_prefix_size + Int(max_size) % 8
  var stream = List<u8>(), expected = List<Frame>()
  for message in messages {
    body = message.body.filter(byte => message.is_counted or byte is not '\n' | 0)
    bytes = concat(["<1>", body])
    stream.append(
      if message.is_counted { concat(["{bytes.size} ", bytes]) } else { concat([bytes, "\n"]) }
    )
    expected.push(Frame { bytes: bytes.first_items(limit), is_truncated: bytes.size > limit })
  }

  var framer = Framer(limit), frames = List<Frame>()
  for piece in stream.chunks(Int(piece_size) + 1) { frames.append(framer.feed(piece)) }
  expect frames == expected and framer.is_between_frames()
}

test "counted messages may hold any bytes" (bodies: List<List<u8>>) {
  var framer = Framer(1 << 20)
  messages = bodies.map(body => concat(["<1>", body]))
  stream = messages.flat_map(message => concat(["{message.size} ", message]))
  expect framer.feed(stream) == messages.map(bytes => Frame { bytes })
}

// The pieces of lines that come close to a length and a priority.
table Piece | text: Str {
  zero      | "0"
  seven     | "7"
  space     | " "
  length    | "12 "
  open      | "<"
  close     | ">"
  priority  | "<13>"
  word      | "html"
}

// Whether it begins as a counted message does: a length, a space, and a priority that fits in it.
fn looks_counted(line: Str) -> Bool {
  (length, rest) = line.cut(' ')
  (opening, after) = (rest else "").cut('>')
  code = opening.strip_prefix("<") else return false
  after is not none
    and code.size <= 3
    and code.parse_digits(10) is not none
    and not length.starts_with("0")
    and length.parse_digits(10) is some(size)
    and size >= "<{code}>".size
}

test "any other line comes out whole, and so does the message after it" {
  var lines: List<Text> = [""]
  for _ in 0..5 {
    lines = lines.flat_map(line => Piece.all.map(piece => "{line}{piece.text}"))
    for line in lines {
      if not looks_counted(line) { expect split("{line}\n<1>a\n", 1) == [line, "<1>a"] }
    }
  }
}
