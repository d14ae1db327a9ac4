// A server for readers alone, whose messages are given to it and whose room can be tiny.
import server/listener
import server/rules
import server/saved_state
import server/scenarios
import ./message { Event }
import ./readers
import ./state { database, Room }

pub fn with_saved(batches: [List<Event>], room: Room, scenario: fn()) {
  scenarios.run(() => serve_saved(batches, room), scene: scenario)
}

fn serve_saved(batches: [List<Event>], room: Room) -> u8 {
  with saved_state.Store = database.open_in("data") {
    database.upkeep().run(() => {
      for batch in batches {
        database.change(rules.no_caller(), (state, _) => state.record(state.received, batch, room))
      }

      _ = listener.serve(
        "127.0.0.1",
        scenarios.port,
        readers.options,
        _ => {},
        connection => readers.handle_connection(edit connection, room),
        readers.send_goodbye,
      )
    })
  }

  0
}
