// Splits a TCP stream into messages (RFC 6587). Each either follows its length, as in "9
// <13>hello", or ends with a line feed or a zero byte. One stream may use both.

const max_prefix_size = 16  // a length that fits in a Size, and its space

pub data Frame { bytes: List<u8> = [], is_truncated: Bool = false }

pub type Framer {
  max_size: Size,  // A longer message is truncated, and the stream goes on after it.
  frame: Frame = Frame {},
  counted_bytes_left: Size = 0,  // This is 0 unless the frame began with its length.
}

pub fn Framer.new(max_size: Size) -> Framer { Framer { max_size } }

pub fn Framer.is_between_frames(self) -> Bool { @frame.bytes.is_empty() }

// Returns the frames that these bytes complete.
pub fn Framer.feed(edit self, bytes: [u8]) -> List<Frame> {
  var frames = List<Frame>()
  for byte in bytes {
    if @add_byte(byte) { frames.push(replace(edit @frame, Frame {})) }
  }

  frames
}

// Returns what's left as the stream ends. Only a line is complete without its ending, and only if
// the sender chose to close.
pub fn Framer.finish(self, was_closed: Bool) -> Frame {
  is_cut_off = @counted_bytes_left > 0 or not was_closed
  Frame { bytes: @frame.bytes, is_truncated: @frame.is_truncated or is_cut_off }
}

// Returns true if the byte ends the frame.
fn Framer.add_byte(edit self, byte: u8) -> Bool {
  is_counted = @counted_bytes_left > 0
  if not is_counted and byte is '\n' | 0 { return true }
  if @frame.bytes.size < @max_size { @frame.bytes.push(byte) } else { @frame.is_truncated = true }

  if is_counted {
    @counted_bytes_left -= 1
  } else {
    if byte != '>' { return false }
    (prefix_size, bytes_left) = parse_opening(@frame.bytes) else return false
    @frame.bytes.remove_range(0, prefix_size)
    @counted_bytes_left = bytes_left
  }

  @counted_bytes_left == 0
}

// Reads a length and a priority, such as "9 <13>". Both are needed, since a line of text may begin
// with a number. Returns the size of the length and its space, and how many bytes are still to
// come.
fn parse_opening(bytes: [u8]) -> (Size, Size)? {
  if bytes.size > max_prefix_size + "<191>".size or bytes.starts_with("0") { return none }
  (length, rest) = bytes.cut(' ')
  priority = try rest
  code = try (try priority.strip_prefix("<")).strip_suffix(">")
  if code.size > 3 or code.parse_digits(10) is none { return none }
  (length.size + 1, try Size.of((try length.parse_digits(10)) - priority.size))
}
