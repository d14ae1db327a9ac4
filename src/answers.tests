import ./samples { received }

fn line_for(frame: [u8]) -> Text {
  event = received(frame, Moment.epoch())
  run_line(Run { message: event.message, tally: Tally.one(event.time) })
}

expect line_for(`<165>1 - web shop 87 ID4 [a b="c"] up`)
  == `run 1970-01-01T00:00:00.000Z 1970-01-01T00:00:00.000Z 1 notice local4 10.0.0.9 shop 87 ID4 [a b="c"] up`
    + "\n"

test "whatever any field holds, a run is one safe line that doesn't look truncated" (
  junk: List<u8>,
) {
  for hostile in ["\nend\n", "\r", "\u{1b}[2J", "\u{9b}", "\u{2028}", `\...`] {
    for layout in [
      "<34>1 - h@ a@ 1@ m@ [a@] x@",
      "<34>1 - h a@ 1@ m@ [a@] x@",
      "<34>Jan  6 11:59:58 h a@[1@]: x@",
    ] {
      line = line_for(layout.bytes.replace("@", concat([junk, hostile])))
      shown = line.strip_suffix("\n") else panic("the line has no ending")
      expect shown.starts_with("run ")
        and not shown.char_list().any(char => char.is_unsafe_to_print())
      expect not shown.replace(`\\`, "").ends_with(`\...`)
    }
  }
}
