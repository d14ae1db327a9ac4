// The stored data, and the rules that every change to it has to follow.
import server/saved_state
import server/store
import ./message { Event }
import ./runs { Runs }

pub type State { pub readonly runs: Runs = Runs(), pub readonly received: Int = 0 }

pub State is store.Tables

pub const database = saved_state.Database<State>.new()

pub State is saved_state.Stored {
  fn rules(_before: State, _after: State, edit _tx: saved_state.Tx) {}
}

// `position` is the number of messages that came before the batch. A save that reported a failure
// may have happened all the same, and this keeps the next try from counting its messages again.
pub fn State.record(edit self, position: Int, batch: [Event]) {
  if position != @received { return }
  for event in batch { @runs.add(event) }
  @received += batch.size
}
