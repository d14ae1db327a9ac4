// Divides up the disk budget, and works out the memory that goes with it.
//
// The store appends each change to a journal, and now and then rewrites that as a second file with
// just the rows that are left. Both files are on disk meanwhile, and in the worst case they're the
// same size. So the journal may grow to two fifths of the budget, and the rows to half of that. The
// last fifth covers the batch that takes the journal over its limit.
import settings
import ./state { Room }

// Below this, the store's own files and one batch of the largest messages wouldn't fit.
pub type Budget = Size where it >= 32 << 20

pub fn parse(text: Str) -> Budget? { Budget.of(try settings.SizeBase.binary.parse_size(text)) }

pub fn room_in(budget: Budget) -> Room {
  claim result.runs + result.discards == budget / 5
  claim 7 * result.discards <= result.runs < 7 * result.discards + 8

  rows = budget / 5
  Room { runs: rows - rows / 8, discards: rows / 8 }
}

pub fn max_journal_size(budget: Budget) -> Size {
  // A rewrite leaves room in the journal, and two full journals leave a fifth of the budget spare.
  claim result >= 2 * (room_in(budget).runs + room_in(budget).discards)
  claim 2 * result + budget / 5 <= budget

  budget / 5 * 2
}

// The most bytes of datagrams that may wait to be saved.
pub fn datagram_room(budget: Budget) -> Size {
  // Nothing is saved while the journal is rewritten, which takes longer for a larger one. At any
  // budget there's room for what arrives meanwhile, at up to a quarter of the rewrite's speed.
  claim 4 * result >= max_journal_size(budget)

  max(32 << 20, budget / 8)
}

// The store holds its rows in memory too, and refuses even an error once memory is short. This
// allows for rows at twice their stored size, a full inbox, and what the connections hold.
pub fn memory_needed(budget: Budget) -> Int { budget + (128 << 20) }

expect parse("32M") == 32 << 20
expect parse("31M") is none
expect parse("plenty") is none
