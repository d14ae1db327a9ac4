// Splits a TCP stream into messages (RFC 6587). Each either follows its length, as in "9
// <13>hello", or ends with a line feed or a zero byte. One stream may use both.

const max_prefix_size = 16  // a length that fits in a Size, and its space

pub data Frame { bytes: List<u8> = [], is_truncated: Bool = false }

pub type Framer {
  max_size: Size,  // A longer message is truncated, and the stream goes on after it.
  frame: Frame = Frame {},
  counted_bytes_left: Size = 0,  // This is 0 unless the frame began with its length.
}

pub fn Framer.new(max_size: Size) -> Framer { Framer { max_size } }

pub fn Framer.is_between_frames(self) -> Bool { @frame.bytes.is_empty() }

// Returns the frames that these bytes complete.
pub fn Framer.feed(edit self, bytes: [u8]) -> List<Frame> {
  var frames = List<Frame>()
  for byte in bytes {
    if @add_byte(byte) { frames.push(replace(edit @frame, Frame {})) }
  }

  frames
}

// Returns what's left as the stream ends. Only a line is complete without its ending, and only if
// the sender chose to close.
pub fn Framer.finish(self, was_closed: Bool) -> Frame {
  is_cut_off = @counted_bytes_left > 0 or not was_closed
  Frame { bytes: @frame.bytes, is_truncated: @frame.is_truncated or is_cut_off }
}

// Returns true if the byte ends the frame.
fn Framer.add_byte(edit self, byte: u8) -> Bool {
  if @counted_bytes_left == 0 {
    if byte is '\n' | 0 { return true }

    // A number is a length only if a priority follows, since a line of text may begin with one.
    if byte == '<' and parse_length(@frame.bytes) is some(length) {
      @frame.bytes.clear()
      @counted_bytes_left = length
    }
  }

  if @frame.bytes.size < @max_size { @frame.bytes.push(byte) } else { @frame.is_truncated = true }
  if @counted_bytes_left == 0 { return false }
  @counted_bytes_left -= 1
  @counted_bytes_left == 0
}

fn parse_length(prefix: [u8]) -> Size? {
  if prefix.size > max_prefix_size or prefix.starts_with("0") { return none }
  Size.of(try (try prefix.strip_suffix(" ")).parse_digits(10))
}
