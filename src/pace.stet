// Keeps a reader's long work from holding up the senders and the other readers.
import tasks
import server/listener

// Lets the other tasks run if this one has had its turn. Fails if the answer has been cut off.
pub fn give_way() {
  if not tasks.yield_now() { fail listener.EndReason.aborted }
}
