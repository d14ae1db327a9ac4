# Notes

## Rules that must always hold
1. No error is discarded for space while a debug message remains stored. More widely, nothing is discarded while something less severe is kept.
2. A folded run has its exact count and its first and last times, which are the earliest and the latest in whatever order they arrived. Only identical messages fold. They may differ in their times and a router's counters, but in nothing that's stored, not even the sender's address.
3. A December message with no year read from its timestamp, received in January, is dated to the year just ended, with or without a zone's name.
4. No message vanishes. Each one that was saved is either in a host's history or counted as discarded, exactly once. So a search never hides a gap: every saved message that meets its filters is in exactly one `run`, `omitted`, `discarded` or `unattributed` line, and `count` agrees with it.
5. The data folder's real size stays within the disk budget, and nothing is discarded while the runs fit their share of it.
6. What a reader has seen survives a crash or a power failure.
7. Nothing that a sender writes can forge a line of a reader's answer, or control their terminal.
8. A time marked UTC or GMT is stored with that day and time in UTC, whatever `--zone` is, unless a `*` dates it on arrival.
9. No request, however heavy its patterns or slow its reader, stops messages from being saved or starves other readers. An answer may be cut off when memory is short.
10. No number of senders, whatever they send, makes the server run out of memory.
11. A flood of datagrams never shuts TCP out, and a backlog by TCP costs no datagrams that would have been saved without it. The exception is that TCP keeps about a seventeenth of the saving in a flood, and half at a shutdown, even if that costs datagrams.
12. Raising the budget doesn't make the server lose what it would otherwise have saved.

## Other rules

### Reading a message
- A message with no readable timestamp gets its time of arrival, one with no host gets its sender's address, and one with no priority is user.notice. An empty line isn't a message.
- What wasn't understood stays in the text. A message whose timestamp can't be read is kept whole under its sender's address, so its repeats don't fold. Examples are an RFC 5424 time with no zone, an old-style leap second, and `Feb 29` or `*Feb 29` in an ordinary year.
- Host names ignore case.
- In a router's header, such as `123: core-1: 000456: `, the name is the host. Both counters are dropped, and the message id is `-`.
- The word straight after an old-style time that doesn't end in a colon is a zone's name in two cases. `UTC:` or `GMT:` is dropped. Behind a router's header, any other two to seven capital letters and a colon are kept as structured data, such as `[clock zone="CET"]`. The app and the text follow either, and no host is looked for.
- A sender's own "last message repeated" line is an ordinary message.
- Over TCP, a number is a message's length only if a space and a priority follow it, as in `9 <13>hello`. Anything else is a line.

### Dating
- A year is inferred from the month of arrival in `--zone`, even for a time in UTC.
- A local time that a change of the clocks makes ambiguous means the moment nearer to its arrival.
- An RFC 3339 timestamp is believed, however far off it is. So is a year from 1970 to 2099 that comes before an old-style time, as in `Dec 31 2026 23:59:58` or `2026 Dec 31 23:59:58`, unless the month has a `*`, as in `1993 *Mar  1`. A number after the time, as H3C switches send their year, is text.

### Saving and discarding
- If the disk is slow, or fills before the budget does, nothing is discarded to make room. TCP senders that are held back take turns, 2 KiB at a time.
- A clean shutdown reads datagrams until it has finished reading TCP. If a save fails after that, it exits with code 1.
- Errors never expire. Once they fill the budget, less severe messages are counted as discarded almost as soon as they arrive. One that fits in room that's left over is stored, even if an error was discarded earlier, and is then the first to go.
- A run is discarded whole, and is counted under the day, in UTC, of its last time.
- A smaller budget takes effect just after the next start. The folder is over it until the journal has been rewritten.

### Requests and answers
- Anyone who can reach the syslog port may send, under any host's name, so each run also records its sender's address.
- A request may be up to 4 KiB. At most 64 readers may be connected, and any more get no answer. A reader is disconnected after an unknown command, or ten idle minutes. Any other error leaves its connection open.
- An answer has the `unattributed` lines and then the host's `discarded` lines by day, each from the least severe to the most. Runs with the same last time are in the order that they began.
- A time filter includes both of its ends, and an age counts back from when the request is read. A run or a discard line that overlaps the range is shown with its whole count.
- If `since`, `until` or `severity` is given twice, the last one counts.
- Only `search` and `count` take quotes, and only if the value begins with one, so `has=user="Bob"` looks for those quotes too. A pattern or a text that isn't UTF-8 is refused, since no answer has such bytes.
- A pattern is compared with a missing app as `-`, so `app=*` finds those runs too. A `host` pattern that no host could match finds nothing, and isn't an error. Only one without `*` is read as an address.
- `sender=::ffff:10.0.0.1` is that IPv4 sender, as it would be for a host. With `/BITS` it's an IPv6 network.
- While over half of the memory is in use, an answer is cut off in two cases. One is a slow answer, once newer messages have been saved. The other is a search or a count that has gathered over 256 KiB (about 8,000 runs, or 2,400 short values), and there those that are being sent go before those that are still gathering.
