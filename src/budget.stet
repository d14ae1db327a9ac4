// Divides up the disk budget.
import settings
import ./state { Room }

// Below this, the store's own files and one batch of the largest messages wouldn't fit.
pub type Budget = Size where it >= 32 << 20

pub fn parse(text: Str) -> Budget? { Budget.of(try settings.SizeBase.binary.parse_size(text)) }

// The rows get a fifth. The store needs the rest for its journal, and to rewrite that.
pub fn room_in(budget: Budget) -> Room {
  rows = budget / 5
  Room { runs: rows - rows / 8, discards: rows / 8 }
}

expect parse("32M") == 32 << 20
expect parse("31M") is none
expect parse("plenty") is none
