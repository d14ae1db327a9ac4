// These tests measure what rows really take in the store's files, on a simulated disk.
import io
import time
import server/rules
import server/saved_state
import server/scenarios { run_command }
import ./message { Event, Message }
import ./printable { escape }
import ./samples { plenty }
import ./state { database }

with scenarios

// Enough that a few bytes too few for each row show beside the store's own.
const row_count = 50

// Each run spans all the time that there is, so that its times take the most bytes.
const times = [time.min_millis, time.max_millis].map(ms => Moment.from_ms(ms) + 999us)

data Sizes { on_disk: Int, charged: Int }

fn measure(events: [Event], room: Room) -> Sizes {
  var numbers = List<Int>()
  scenarios.run(() => save_and_print_sizes(events, room), autostart: false, () => {
    numbers = run_command("").stdout.words().filter_map(word => word.to_int())
  })

  [charged, on_disk] = numbers else panic("the sizes weren't printed")
  Sizes { on_disk, charged }
}

fn save_and_print_sizes(events: [Event], room: Room) -> u8 {
  with saved_state.Store = database.open_in("data") {
    database.upkeep().run(() => {
      database.change(rules.no_caller(), (state, _) => state.record(0, events, room))
      database.erase_removed_data()
      saved = database.state()
      Console.print("{saved.runs.used_bytes + saved.discards.used_bytes}")
    })
  }

  Console.print("{io.list("data").sum(entry => entry.stat.size)}")
  0
}

// Each copy of the message is from a new host, which takes a row of its own too.
fn check_charge(message: Message, room: Room) {
  events = List
    .filled_by(row_count, i => Message { ..message, host: "{i}{message.host}" })
    .flat_map(own => times.map(time => Event { message: own, time }))
  sizes = measure(events, room)
  taken = sizes.on_disk - measure([], room).on_disk
  expect sizes.charged / 4 <= taken <= sizes.charged
}

const only_tallies = Room { ..plenty, runs: 0 }

fn message_with(host: Text, field: Text) -> Message {
  Message {
    host,
    sender: field,
    facility: :local7,
    severity: :debug,
    app: field,
    process: field,
    message_id: field,
    structured_data: field,
    text: field,
  }
}

test "a run takes no more of the disk than it's charged, whatever the sizes of its fields" {
  check_charge(message_with(each("", "h".repeat(253)), "x".repeat(each(0, 300, 17_000))), plenty)
}

test "a run takes no more of the disk than it's charged, whatever bytes it holds" {
  bytes = List.filled_by(256, byte => u8(byte))
  check_charge(message_with("", escape(concat([bytes, "é€😀\u{10ffff}"])).repeat(4)), plenty)
}

test "a tally of discards takes no more of the disk than it's charged" {
  check_charge(message_with(each("", "h".repeat(253)), ""), only_tallies)
}
