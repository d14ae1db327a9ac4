# Central syslog receiver

A syslog server for UDP and TCP. It reads RFC 5424 messages and the older style with no year or time zone, folds each host's repeats into runs, and keeps them within a disk budget by discarding the least severe first. Readers ask for a host's history, and see what was discarded.

## Running it
Build it with `stet build`, and start it:

    tmp/main --listen 127.0.0.1:5514 --read-port 5515 --data data

| Option | Meaning |
|-|-|
| `--listen HOST:PORT` | Where devices send syslog, by UDP or TCP. `0.0.0.0:514` serves a network. |
| `--read-port PORT` | Where readers connect. They don't sign in, so it's only on 127.0.0.1. |
| `--data PATH` | The folder that holds the messages. Keep nothing else in it. |
| `--budget SIZE` | The most that the folder may take: `1G` by default, and at least `32M`. |
| `--zone NAME` | The time zone of old-style timestamps, such as `Europe/Berlin`. It's UTC by default. |

A fifth of the budget holds messages and the record of discards, and the rest is working space for the store's journal. The server won't start unless its memory limit (the machine's, or `STET_MEMORY`) is at least the budget plus 128 MiB.

Then, in another bash:

    echo '<27>1 2027-01-05T08:00:00Z gate ospf 7 - - link down' > /dev/udp/127.0.0.1/5514
    echo '<27>1 2027-01-05T08:00:09Z gate ospf 7 - - link down' > /dev/tcp/127.0.0.1/5514
    echo '<12>Dec 31 23:59:58 printer lpd: paper jam' > /dev/udp/127.0.0.1/5514
    sleep 1
    ask() { { echo "$*" >&3; sed -E '/^(end|error)/q' <&3; } 3<> /dev/tcp/127.0.0.1/5515; }
    ask history gate severity=error since=2027-01-01T00:00:00Z
    ask history printer

In January 2027, that prints:

    run 2027-01-05T08:00:00.000Z 2027-01-05T08:00:09.000Z 2 error daemon 127.0.0.1 ospf 7 - - link down
    end
    run 2026-12-31T23:59:58.000Z 2026-12-31T23:59:58.000Z 1 warning user 127.0.0.1 lpd - - - paper jam
    end

## Reading
A request is one line. Its answer is some lines and then `end`, or else one line that begins with `error`.

| Request | Answer |
|-|-|
| `history HOST [FILTERS]` | What was discarded, and then the runs in the order of their last times |
| `discarded HOST [FILTERS]` | Just what was discarded |
| `hosts` | A line for each host |
| `status` | The messages received, the runs stored, and the bytes that they use of their room |

The filters are `since=TIME` and `until=TIME`, in RFC 3339, and `severity=NAME`, which means that severity or worse: `emergency`, `alert`, `critical`, `error`, `warning`, `notice`, `info` or `debug`.

    run FIRST LAST COUNT SEVERITY FACILITY SENDER APP PROCESS MESSAGE-ID STRUCTURED-DATA TEXT
    discarded FIRST LAST COUNT SEVERITY
    unattributed FIRST LAST COUNT SEVERITY

Times are in UTC, and a missing field is `-`. A backslash is written as `\\`, an unsafe or invalid byte as `\xNN`, and a truncated text ends with `\...`.

A host has a `discarded` line for each day and severity. When that record fills too, its stalest lines join the `unattributed` totals, which may be any host's.

## What's proved, and what's tested
These are proved, taking the store's word for its tables:
- After each batch, and after a cut in the budget, nothing stored is less severe than anything that was just discarded, even if that arrived in the same batch. So no error goes while a debug message remains. Of equally severe runs, the oldest goes first.
- A message folds if, and only if, it's identical to its host's previous one, isn't truncated, and that one's run is still stored. That adds one to the run's count and leaves it with the earliest and latest times. Any other message begins a run, and no other run changes.
- Messages leave the inbox once each, in order. The writer tries to save each batch that it takes, and a batch that's tried again isn't counted twice.
- After every change, the counts of the runs and of the discards add up to the number of messages saved. No batch moves a count to another severity, or to another host's or day's tally.
- After each batch, the runs' computed sizes fit their room. The writer always gives them the budget's own share, or at a cut in the budget no less. No more is discarded than that takes: the last run to go wouldn't have fitted.
- A discarded run's count and times join the tally for its own host, day and severity. When that record is full, the stalest tallies join their own severity's total, and no more of them than have to. The record's computed size is that of its rows.
- A message whose timestamp is laid out as in `<34>Dec 31 23:59:58 `, and which arrives in January in `--zone`, gets the moment at which that zone showed that date and time in the year just ended. That's from its bytes to its event, and for any priority or none. No inferred date is later than next month, or more than ten months back.
- No field of a received message has a line ending or any other character that could control a terminal.

Each change is also checked as it's saved, for the counts and for the order of discards. Those checks are proved never to refuse a change that the server makes.

These are only tested:
- Parsing, time zones, TCP framing, and that escaping loses nothing.
- The answers that readers get, which are compared with a plain model on drawn messages and filters.
- Crashes, power failures, a full disk, shutdown and concurrent senders, in simulation.
- That a row takes no more of the disk than its computed size, which is measured in the store's own files. That size is proved to count every text of a message.
- The folder's real size, which test/flood.py watches while it floods the built server.
