# Notes

## Open questions
- How much should TCP get when datagrams come as fast as they can be saved? The halves of rule 12 clash there, since any TCP message then takes a datagram's place. For now TCP keeps about a seventeenth of the saving, and half at a shutdown. So a backlog can cost datagrams that keep coming at over about 94% of the rate of saving.

## Rules that must always hold
1. No error is discarded for space while a debug message remains stored. More widely, nothing is discarded while something less severe is kept.
2. A folded run has its exact count and its first and last times, and only identical messages fold. Messages that differ only in their times and a router's counters are identical, and any other difference in what's stored keeps them apart.
3. A December message with no year read from its timestamp, received in January, is dated to the year just ended, with or without a zone's name.
4. No message vanishes. Each one that was saved is either in a host's history or counted as discarded, exactly once.
5. The data folder's real size stays within the disk budget, and nothing is discarded while the runs fit their share of it.
6. What a reader has seen survives a crash or a power failure.
7. Nothing that a sender writes can forge a line of a reader's answer, or control their terminal.
8. A time marked UTC or GMT is stored with that day and time in UTC, whatever `--zone` is, unless a `*` dates it on arrival.
9. A search never hides a gap. Every saved message that meets its filters is in exactly one `run`, `omitted`, `discarded` or `unattributed` line, and `count` agrees with it.
10. No request, however heavy its patterns or slow its reader, stops messages from being saved or starves other readers. An answer may be cut off when memory is short.
11. No number of senders, whatever they send, makes the server run out of memory.
12. A backlog by TCP costs no datagrams that would have been saved without it, and a flood of datagrams never shuts TCP out.
13. Raising the budget doesn't make the server lose what it would otherwise have saved.

## Other rules
- One `--zone` applies to every device's old-style timestamps, apart from those that say UTC or GMT.
- An old-style date falls in the twelve months that end with next month, so January, received in December, is in the year about to begin. The month of arrival is taken in `--zone`, even for a time in UTC.
- A local time that a change of the clocks makes ambiguous means the moment nearer to its arrival.
- An RFC 3339 timestamp is believed, however far off it is. So is a year from 1970 to 2099 that comes before an old-style time, as in `Dec 31 2026 23:59:58` or `2026 Dec 31 23:59:58`, unless a `*` dates the message on arrival.
- A number after an old-style time isn't taken for a year, since text may begin with a number. So `Dec 31 23:59:58 2025 sw1 …`, as H3C switches send it, gets an inferred year and its sender's address, and `2025 sw1` stays in the text.
- A `*` straight before an old-style month, as in `*Mar  1` or `1993 *Mar  1`, gives the message its time of arrival, unless rule 3 applies. It changes nothing else and isn't stored, so marked and unmarked repeats fold. A time with a `.` there is believed.
- A `*` doesn't make a timestamp readable, so `*Feb 29` in an ordinary year stays in the text.
- An old-style timestamp may follow a Cisco header, such as `123: core-1: 000456: `. Its name is the host, both of its counters are dropped, and the message id is `-`. With no readable timestamp after it, a leading number may be text, so it stays. A run that was stored with counters as its message id keeps them.
- The word straight after an old-style time that doesn't end in a colon is a zone's name in two cases. `UTC:` or `GMT:` puts the time in UTC, and is dropped. Behind a router's header, any other two to seven capital letters and a colon are kept as structured data, such as `[clock zone="CET"]`. The app and the text follow either, and no host is looked for.
- A message with no readable timestamp gets its time of arrival, one with no host gets its sender's address, and one with no priority is user.notice. What wasn't understood stays in the text, such as another vendor's header or February 29 in an ordinary year.
- A message whose timestamp can't be read, such as an RFC 5424 time with no zone or an old-style leap second, is kept whole under its sender's address. That timestamp is then part of its text, so its repeats don't fold.
- Host names ignore case. An empty line isn't a message.
- Messages are identical if all but their times match, including the sender's address. They fold if the host sent nothing else between them, however long the gap. A sender's own "last message repeated" line is an ordinary message.
- A run's first and last times are its earliest and latest, in whatever order they arrived.
- A debug message may be stored after an error was discarded, if it arrives later and fits in room that's left over. It's then the first to go.
- Errors never expire. Once they fill the budget, less severe messages are counted as discarded almost as soon as they arrive.
- Of equally severe runs, the one that arrived first is discarded first, and it goes whole.
- A discarded run is counted under the day, in UTC, of its last time. An answer has the `unattributed` lines and then the host's by day, each from the least severe to the most. Runs with the same last time are in the order that they began.
- A time filter includes both of its ends. A run or a discard line that overlaps it is shown with its whole count.
- An age may be any whole number, and counts back from when the request is read. If `since`, `until` or `severity` is given twice, the last one counts.
- A filter's value is only quoted if it begins with a quote, so `has=user="Bob"` looks for those quotes too. A pattern or a text that isn't UTF-8 is refused, since no answer has such bytes.
- A pattern is compared with a missing app as `-`, so `app=*` finds those runs too. A `host` pattern that no host could match finds nothing, and isn't an error. Only one without `*` is read as an address.
- `sender=::ffff:10.0.0.1` is that IPv4 sender, as it would be for a host. With `/BITS` it's an IPv6 network, which holds none.
- Over TCP, a number is a message's length only if a space and a priority follow it, as in `9 <13>hello`. Anything else is a line.
- A TCP message is truncated if it's over 64 KiB, stalls for a minute or is cut off. Truncated messages never fold.
- A clean shutdown takes up to 15 seconds to read what has arrived by TCP, reads datagrams until that's done, and saves all that it has read, however long that takes. If a save fails after that reading has ended, it exits with code 1. A crash loses what wasn't saved yet.
- If the disk is slow, or fills before the budget does, nothing is discarded to make room. Messages wait in memory, and TCP senders are held back once 4 MiB of theirs are waiting. They then take turns, 2 KiB at a time.
- Messages are saved in the order that they were read, except that one by TCP goes ahead of all but the first 4 MiB of waiting datagrams.
- A smaller budget takes effect just after the next start. The folder is over it until the journal has been rewritten.
- Any user of the server's machine may read. Anyone who can reach the syslog port may send, under any host's name, so each run also records its sender's address.
- A request may be up to 4 KiB. At most 64 readers may be connected, and any more get no answer. One that's idle for ten minutes is disconnected.
- While over half of the memory is in use, a slow answer is cut off, with no `end`, once newer messages have been saved.
- A search or a count that has gathered over 256 KiB (about 8,000 runs, or 2,400 short values) is cut off while over half of the memory is in use, even if nothing newer has been saved. Those that are being sent go before those that are still gathering.
