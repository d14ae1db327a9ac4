# Central syslog receiver

This server collects the logs of routers, printers and servers in one place, so that an administrator can look through them. Devices send it syslog by UDP or TCP, either as RFC 5424 has it or in the older style with no year or time zone.

When a host sends the same message several times in a row, however far apart, the server folds them into one *run*, which has a count and the first and last times. It keeps the runs within a disk budget. When that's full, it discards the least severe runs first, and keeps a count of what it discarded. A *reader* connects to a second port to ask for a host's history, or to search and count across all hosts.

## Trying it
In this folder, build the server and start it. It needs 1152 MiB of memory, and creates the folder `data`.

    stet build
    tmp/main --listen 127.0.0.1:5514 --read-port 5515 --data data

It prints some warnings, which are explained below, and it's ready once it has said `receiving syslog` and `answering readers`. Leave it running, and paste this into another bash. It sends three messages, and then makes four requests.

    echo '<27>1 2027-01-05T08:00:00Z gate ospf 7 - - link down' > /dev/udp/127.0.0.1/5514
    echo '<27>1 2027-01-05T08:00:09Z gate ospf 7 - - link down' > /dev/tcp/127.0.0.1/5514
    echo '<12>Dec 31 23:59:58 printer lpd: paper jam' > /dev/udp/127.0.0.1/5514
    sleep 1
    ask() { { echo "$*" >&3; sed -E '/^(end|error)/q' <&3; } 3<> /dev/tcp/127.0.0.1/5515; }
    ask history gate severity=error since=2027-01-01T00:00:00Z
    ask history printer
    ask 'search has="LINK down" sender=127.0.0.0/8 last=10'
    ask count host

The first time, that prints:

    run 2027-01-05T08:00:00.000Z 2027-01-05T08:00:09.000Z 2 error daemon 127.0.0.1 ospf 7 - - link down
    end
    run 2026-12-31T23:59:58.000Z 2026-12-31T23:59:58.000Z 1 warning user 127.0.0.1 lpd - - - paper jam
    end
    run gate 2027-01-05T08:00:00.000Z 2027-01-05T08:00:09.000Z 2 error daemon 127.0.0.1 ospf 7 - - link down
    end
    count gate 1 2 0
    count printer 1 1 0
    end

The gate's two messages have folded into a run of 2. The printer gave no year, so the server put its message in the twelve months that end with next month. You'll see 2026 there until the end of October 2027, and a later year after that.

Press Ctrl-C to stop the server. It first saves the messages that are waiting.

### The first start's warnings
The server runs in spite of both warnings. Each names an environment variable.
- **`DATA_THERE`.** The folder had no store, so the server has begun an empty one. That's expected the first time, but later it would mean a mistyped path or a disk that isn't mounted. Set `DATA_THERE=1` for every later start, and the server will refuse to start without its data.
- **`BACKUP_SENT`.** The server knows of no backup on another machine, and says so at each start. If these logs need no backup, set `BACKUP_SENT=none`. Otherwise `stet deploy backup` writes the tool `out/backup`, and you set `BACKUP_SENT` to the folder where `out/backup send` writes its receipt.

## Options
| Option | Meaning |
|-|-|
| `--listen HOST:PORT` | Where devices send syslog, by UDP or TCP. `0.0.0.0:514` serves a network. |
| `--read-port PORT` | Where readers connect. It's only on 127.0.0.1, since they don't sign in, and any user of the machine may read. |
| `--data PATH` | The folder that holds the messages. Keep nothing else in it. |
| `--budget SIZE` | The most that the folder may take: `1G` by default, and at least `32M`. |
| `--zone NAME` | The time zone of every device's old-style timestamps, such as `Europe/Berlin`. It's UTC by default, and doesn't apply to a time that's followed by `UTC:` or `GMT:`. |

A fifth of the budget holds messages and the record of discards, and the rest is working space for the store's journal. The server won't start unless its memory limit (the machine's, or `STET_MEMORY`) is at least the budget plus 128 MiB.

## A clock that isn't set
A router that has just rebooted puts a `*` before the month until its clock has been set:

    <189>1: rtr1: *Mar  1 00:00:41.123: %SYS-5-RESTART: System restarted

Such a message gets its time of arrival, so `search since=15m` finds it. That goes for one that says `UTC:` or `GMT:` too. The device's own time, that name and the `*` are dropped, and the rest is read as usual. A `.` there means that the clock was set and has only lost its time server, so that time is believed.

In one case the device's time stands, even with a `*`: it's in December, has no year, and arrives in January. It's then in the year just ended, and in UTC if it says so.

## Bursts and floods
When messages come faster than they can be saved, TCP senders are slowed. Datagrams can't be slowed, so they go first, and have room of their own to wait in: an eighth of the budget, and at least 32 MiB. Each takes its own size and about 200 bytes more. Even in a flood of them, TCP keeps about a seventeenth of the saving.

Datagrams can still be lost, errors included, and then they're counted nowhere:
- **When that room is full.** They have kept coming faster than they can be saved, or saving has stopped for too long. It stops while the disk is full or failing, and while the journal is rewritten, which took one or two seconds for each GiB of the budget where it was measured. Beside a TCP backlog, about 94% of the rate of saving is enough to fill it in the end, and half of it during a shutdown.
- **When the system's buffer for the socket overflows** before the server can read it, in a very sharp burst or on an overloaded machine. The server asks for 1 MiB, and on Linux gets less unless `net.core.rmem_max` is at least 1048576.
- **While the server isn't running,** or is still opening its folder. A crash also loses whatever was waiting.
- **In the network,** before they arrive.

A clean shutdown saves all that's waiting, so allow it time. After a flood that took about 20 seconds for each GiB of the budget. What TCP senders have sent and it hasn't read within 15 seconds is lost.

## Reading
A request is one line. Its answer is some lines and then `end`, or else one line that begins with `error`. If the connection closes before either, the answer is incomplete, so ask again.

| Request | Answer |
|-|-|
| `history HOST [FILTERS]` | What was discarded, and then the runs in the order of their last times |
| `discarded HOST [FILTERS]` | Just what was discarded |
| `search [FILTERS]` | What was discarded, and then the runs of all hosts in the order of their last times |
| `count FIELD [FILTERS]` | What was discarded, and then a line for each `host`, `app` or `sender`, the largest first |
| `hosts` | A line for each host |
| `status` | The messages received, the runs stored, and the bytes that they use of their room |

The filters are `since=TIME` and `until=TIME`, and `severity=NAME`, which means that severity or worse: `emergency`, `alert`, `critical`, `error`, `warning`, `notice`, `info` or `debug`. A time is in RFC 3339, or is an age: a whole number and `s`, `m`, `h` or `d`, so `since=15m` means 15 minutes ago.

    run FIRST LAST COUNT SEVERITY FACILITY SENDER APP PROCESS MESSAGE-ID STRUCTURED-DATA TEXT
    discarded FIRST LAST COUNT SEVERITY
    unattributed FIRST LAST COUNT SEVERITY

Times are in UTC, and a missing field is `-`. A backslash is written as `\\`, an unsafe or invalid byte as `\xNN`, and a truncated text ends with `\...`.

A host has a `discarded` line for each day and severity. When that record fills too, its stalest lines join the `unattributed` totals, which may be any host's.

### Searching and counting
`search` and `count` take these filters too, and all but `last` may be repeated:

| Filter | Finds the runs |
|-|-|
| `host=PATTERN`, `app=PATTERN` | Whose whole field matches, with `*` for any characters or none. `app=-` finds those with no app. |
| `sender=ADDRESS`, `sender=ADDRESS/BITS` | From that address or network. An IPv6 network holds no IPv4 sender. |
| `facility=NAME` | Of that facility, such as `auth` or `local7` |
| `has=TEXT`, `lacks=TEXT` | That have the text within their app, process, message id, structured data or text, or within none of them. The `-` of a missing field and a truncation's `\...` don't count. |
| `last=N` | That are the last N of the matching ones, up to 1000000. It's only for `search`. |

A run has to meet every kind of filter that's given: any one of the values for `host`, `app`, `sender` and `facility`, and all of those for `has` and `lacks`. Patterns and texts ignore ASCII case, and are compared with fields as they're printed, so you can paste from an answer. Put a value in double quotes to hold spaces, and there write `""` for a quote. A backslash is never special.

Both answers begin with the `unattributed` lines, and one `discarded` line for each severity, which sums those of the matching hosts. What was discarded has only a host, times and a severity, so no other filter narrows these, and `host` doesn't narrow `unattributed`. These lines follow:

    omitted RUNS MESSAGES
    run HOST FIRST LAST COUNT SEVERITY FACILITY SENDER APP PROCESS MESSAGE-ID STRUCTURED-DATA TEXT
    count VALUE RUNS MESSAGES DISCARDED

`omitted` is only there if `last` left any runs out. DISCARDED is a host's share of the `discarded` lines, and is `-` for an app or a sender. Counts are ordered by MESSAGES and DISCARDED together, and then by VALUE.

Each of these requests reads every stored run, taking turns with the senders and the other readers. With a full `1G` budget that takes up to half a second, but a request with hundreds of patterns can take over a minute. A reader that hangs up keeps its place among the connected readers until its answer begins.

## Limits
The server has these limits on connections:
- Only so many TCP devices can stay connected, such as 576 with 160 MiB of memory. A low limit on open files can make that fewer. Past that number, a quiet device is disconnected, and its next message is lost without being counted.
- A TCP message that stalls for a minute is truncated. Its connection is closed too, so the device's next message is lost.
- With `--listen HOST:0`, only TCP is on the port that the server announces. Datagrams that are sent there are lost.

It has these limits on where a TCP message ends:
- A message that doesn't begin with its length is a line, which ends at a line feed or a zero byte. So a zero byte within a text splits it in two, and messages with no length and no ending are joined into one.
- A line that begins like `404 <13>` is taken for a message that begins with its length.
- A message is truncated if it's over 64 KiB, or if it's cut off. A carriage return before the line feed counts toward the 64 KiB.

It has these limits on reading a message:
- A host's name that isn't ASCII, such as `drucker-büro`, isn't read, so the message is filed under its sender's address. In RFC 5424, that message's time isn't read either, and it gets its time of arrival.
- A device that sends no name can be filed under its text's first word. The word after an old-style timestamp is the host if it looks like a name, so `Jan  6 10:00:00 Paper jam` is filed under `paper`.
- A router's header is only read if it begins with its counter, or that counter's colon, and a timestamp follows it, as in `7: rtr1: Jan  6 09:00:00: ` or `: Jan  6 09:00:00: `. Any other stays in the message, along with its counters.
- A zone's name other than UTC or GMT doesn't change the time. Such names are ambiguous, so a router's `09:00:00 CET:` is still read in `--zone`.

## Running the tests
| Command | What it does |
|-|-|
| `stet test` | Runs the tests in src/. Those in src/scenes/ run the whole server on a simulated network, disk and clock. |
| `stet test --scripts` | Also runs the scripts in test/ on the built server. They need Python 3, and take about two minutes. |
| `stet prove` | Proves the claims that are written in the code. |

Before a change lands, `stet prove --thorough` and `stet test --thorough --scripts` have to pass. One more script, slow/large_budget.py, is too slow for that, so run it by hand as its first lines say.

## What's proved, and what's tested
A rule that's *proved* holds for every input. One that's *tested* held for the inputs that were tried.

### The three promises
1. **A folded run keeps its exact count and its first and last times.** It's proved that each repeat adds one to its run's count, and leaves the run with the earliest and the latest of its times. Reading the messages beforehand, and writing the run into an answer, are only tested.
2. **A December message received in January is dated to the year just ended.** This is proved, from the message's bytes to its time, for a message that begins in the usual way, as `<34>Dec 31 23:59:58 ` does. It's only tested for other layouts, such as a time behind a router's header. That the server passes on the right clock and `--zone` is only tested too.
3. **No error is discarded for space while a debug message remains stored.** This is proved for every batch of messages that's saved, and for every step of shrinking to a smaller budget. The server also checks it as it saves each change. The promise is about messages that reach the store, and "Bursts and floods" says how one can be lost before then.

Nothing proves that a message which was sent gets saved, or that the server stays within its memory. A message that's lost before it's saved is in no count.

The proofs take the libraries' word for the store's tables and for time zones. They're about calls that return, and about a folder that only this server has written.

### Folding
It's proved that a message folds exactly when it's identical to its host's previous message, it isn't truncated, and the previous message's run is still stored. Any other message begins a new run. Either way, no other run changes.

It's only tested that a router's counters are dropped first, so that its repeats are identical.

### Discarding
These are proved of each batch that's saved, and of each step of shrinking:
- Nothing stored is less severe than anything that was just discarded, even if both arrived in the same batch. Of equally severe runs, the one that began to arrive first goes first, whatever its times are.
- The runs fit their room, going by the sizes that the server computes, and the last run to go wouldn't have fitted. The room is never less than the runs' share of the budget.
- A discarded run's count and times join a *tally* for its own host, day and severity, which is what a `discarded` line shows.
- When the tallies fill their room, the ones that were added to longest ago join their severity's `unattributed` total. No more tallies do so than have to.

It's only tested that shrinking gets all the way down to the new budget. A run's computed size is proved to count all of its texts, but it's only tested that a row takes no more than that on disk (src/budget.tests).

### Keeping count
These are proved:
- After every change, the counts of the runs and of the discards add up to the number of messages saved. No count moves to another severity, or to another host's or day's tally.
- However often a save is tried, its messages are counted at most once.
- The server's own checks of each change, on the counts and on the order of discards, always pass.

It's only tested that a save goes through in the end.

### Dating
These are proved from a message's bytes to its time, with any valid priority or none:
- A message that begins as `<34>Dec 31 23:59:58 ` does, and that arrives in January in the zone, is dated to that day and time in the year just ended. It may have a `*` before the month. The time is in UTC if the next word is `UTC:` or `GMT:`, and otherwise in the zone.
- A message that begins as `<34>Jan  6 09:00:00 UTC: ` does, in any month and with `GMT:` too, is dated to exactly that day and time in UTC, whatever the zone is. The year is the inferred one, which has to have such a day.
- A message that begins as `<34>*Mar  1 00:00:41 ` does gets its time of arrival, unless it's a December message that arrives in January. That holds even with `UTC:` or `GMT:` next, so long as the inferred year has such a day. What follows its priority is otherwise read just as it would be without the `*`.

These are proved only from the point where an old-style timestamp has been read:
- The inferred year puts the message no later than next month, and no more than ten months back.
- A timestamp with no `*` stands for its own day and time, in the year that it gives or else the inferred one. That's for the years 1 to 9998.

If the zone's clocks skipped a time, as they do when summer time starts, the message is only proved to be dated within eight days of it.

For every other message, reading its timestamp and filing it under that time are only tested. That includes a plain `Jan  6 09:00:00`, any time behind a router's header, and all RFC 5424 times. The choice within an hour that the clocks repeat is only tested too.

### Waiting to be saved
These are proved, going by the sizes that the server computes:
- No more than 4 MiB of TCP's messages are ever waiting, and the waiting datagrams stay within their room.
- The datagrams' room, as it's worked out from any budget, is at least a quarter of the journal's limit.
- A datagram that has been read is let in exactly when it fits beside the other datagrams, whatever has come by TCP.
- A TCP message is let in whenever no other TCP message is waiting, however many datagrams are. That's for a size of up to 1 MiB, which is more than any message takes.
- Waiting messages are taken for saving once each. They keep their order, except that a TCP message may pass datagrams that have at least 4 MiB of other datagrams ahead of them.

It's only tested that the server gives datagrams the room that it worked out, and that this is enough to outlast a rewrite of the journal. So are the shares of the saving that TCP and UDP get, and how soon a message is read.

### Searching and counting
These are proved, for the filters as the server has read them:
- A run is found exactly when it meets the filters. For `since`, `until` and `severity`, it's only proved that no run or tally is passed over if it may hold a wanted message. It's only tested that those three leave out the rest.
- A search keeps only matching runs. Their messages and the omitted ones add up to the messages of all the matching runs, and no run is omitted unless `last` runs were kept.
- If a run that would have matched was discarded, then a tally that covers it matches too, with or without its host. The sums for the `discarded` lines add up to all of the matching tallies.
- A count's messages add up to the same total as a search's, and so do the hosts' shares of the discards.

Reading the filters, matching a pattern and writing the lines out are only tested. So are the order of the lines, which runs `last` keeps, the numbers of runs, and which severity's or value's line a message is counted in.

### Printing
It's proved that no field of a received message has a line ending, or any other character that could control a terminal. It's only tested that escaping loses nothing, and that the fields are joined into one line.

### What else is only tested
- The rest of parsing, and where a TCP message ends, are tested on examples and on generated input.
- The answers that readers get, including all of `history`, `discarded` and `hosts`, are compared with a plain model (src/model.tests) on generated messages and filters. Long answers are checked for their order, and for coming from one snapshot.
- Crashes, power failures, a full disk, shutdowns and senders that act at once are tested in simulation.

The scripts test these on the built server:

| Script | What it checks |
|-|-|
| test/folder_size.py | The folder's real size stays within the budget in a flood. |
| test/bursts.py | A crowd of TCP senders can't use up the memory, and its backlog costs no datagrams. |
| test/datagram_flood.py | A flood of datagrams can't use up the memory, or shut out TCP. |
| test/stalled_readers.py | Readers that stall can't use up the memory. |
| test/search.py | Heavy or stalled searches and counts leave time and memory for the senders and the other readers. |
| test/shutdowns.py | A clean shutdown saves what has arrived but hasn't been read. |
| test/routers.py | A router's long runs fold, and its largest messages are read whole. |
| test/addresses.py | Messages from different addresses don't fold. |
| test/startup.py | The server refuses to start with too little memory. |
| slow/large_budget.py | A rewrite of the journal at `4G` loses no datagram. |
