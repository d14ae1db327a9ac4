// Keeps a reader's long work from taking the time or the memory that others need.
import tasks
import server/listener
import ./budget

pub const memory_check_interval = 50ms

// An answer may gather this much whatever else is going on, as part of its connection's allowance.
const free_bytes = 256 << 10

// Lets the other tasks run if this one has had its turn. Fails if the answer has been cut off.
pub fn give_way() {
  if not tasks.yield_now() { fail listener.EndReason.aborted }
}

// Call this before an answer gathers more. It waits for the answers that are being sent to be cut
// off before it gives up, or else stalled readers could keep every later one from its answer.
pub fn wait_for_memory(gathered_bytes: Int) {
  if not is_too_much(gathered_bytes) { return }
  if tasks.sleep(4 * memory_check_interval) is not :woke or is_too_much(gathered_bytes) {
    fail listener.EndReason.aborted
  }
}

// Cuts off `send` if the memory that its answer holds is needed.
pub fn while_memory_lasts(gathered_bytes: Int, send: fn() fails listener.EndReason) {
  tasks.cancel_when(send, () => {
    while tasks.sleep(memory_check_interval) is :woke {
      if is_too_much(gathered_bytes) { return }
    }
  })
}

fn is_too_much(gathered_bytes: Int) -> Bool {
  gathered_bytes > free_bytes and budget.is_memory_short_for_answers()
}
