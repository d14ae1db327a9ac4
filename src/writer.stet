// The one task that saves messages. It takes them in batches, so that many share a sync.
import backoff
import error
import io
import runtime
import server/rules
import ./budget { Budget }
import ./inbox { Inbox }
import ./message { Event }
import ./state { database, Room, State }
import ./tcp

const bytes_per_shrink = 256 << 10

// However the writer ends, no receiver is left waiting for it to make room.
unique type Running {} cleanup Inbox.close()

// Runs until the inbox is closed and empty. `folder` is the store's.
pub fn run(folder: Path, disk_budget: Budget) {
  // Nothing is discarded to fit any less room than the budget gives.
  claim before State.record(_, _, _, given) { given == budget.room_in(disk_budget) }
  claim before State.shrink_to(_, given) {
    given.runs >= budget.room_in(disk_budget).runs
      and given.discards >= budget.room_in(disk_budget).discards
  }

  // Each batch that leaves the inbox is saved.
  claim after inbox.next_batch() returned some(batch) { save(batch: batch) called }

  _running = Running {}
  room = budget.room_in(disk_budget)
  keep_trying(() => shrink_in_steps(room))  // The budget may be smaller than at the last start.
  loop {
    keep_trying(() => limit_journal(folder, budget.max_journal_size(disk_budget)))
    batch = inbox.next_batch() else return
    save(database.state().received, batch, room)
  }
}

fn save(position: Int, batch: [Event], room: Room) {
  // Every try gives the same position, so at most one of them counts the batch.
  claim before State.record(_, at, events, given) {
    at == position and events == batch and given == room
  }

  keep_trying(() => {
    database.change(rules.no_caller(), (state, _) => state.record(position, batch, room))
  })
}

// The store limits the size of a change, so a large cut takes many.
fn shrink_in_steps(room: Room) {
  while not database.state().fits_in(room) {
    database.change(rules.no_caller(), (state, _) => state.shrink_to(Room {
      runs: max(room.runs, state.runs.used_bytes - bytes_per_shrink),
      discards: max(room.discards, state.discards.used_bytes - bytes_per_shrink),
    }))
  }
}

// The store rewrites its journal in the background, but a flood can outrun that many times over.
// Waiting for a rewrite here is what keeps the folder within the budget.
fn limit_journal(folder: Path, max_size: Size) {
  size = io.list(folder).sum(entry => entry.stat.size)
  if size > max_size { database.erase_removed_data() }
}

// Syslog has no way to tell a sender that a save failed, so this tries until the server stops.
fn keep_trying(attempt: fn() fails error.Error | io.Error) {
  var retries = backoff.Backoff.new(max_attempts: Int.max_value(), max_delay: 5s)
  loop {
    is_last_try = Inbox.is_closed() or is_shutdown_overdue()
    attempt() catch e {
      Log.line("can't save messages: {e}")
      if is_last_try or not retries.wait() { fail e }
      continue
    }

    return
  }
}

// Receivers that are waiting for room keep the inbox open, however long the disk fails.
fn is_shutdown_overdue() -> Bool {
  runtime.read(:since_sigterm_ms) is some(ms) and Duration.from_ms(ms) > tcp.options.drain_timeout
}
