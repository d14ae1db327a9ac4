# Reviews

## 6 January 2027, at 6d24e1a
I found two bugs in the built server. Both show when many TCP senders send a backlog at once, as they might after an outage.

### Bugs
**1. A burst from many TCP senders kills the server, and nearly all of their errors are lost.**
- Input: start it with `--budget 32M` and `STET_MEMORY=160M`, which README.md allows. Then, in Python:

      devices = [socket.create_connection(("127.0.0.1", 5514)) for _ in range(500)]
      time.sleep(1)
      for device in devices:
          device.sendall(b"<11>paper jam\n" * 1200)

- Right answer: `status` gets to `received 600000`. It's only 8.4 MB, and NOTES.md says that TCP senders are held back when saving can't keep up. The same bytes on one connection are all saved.
- What it did: it exited with code 102 and `stopped: Memory: a method or an atomic block used more memory than the process's limit`, in four tries of four. After a restart, between 4,600 and 5,750 messages had been saved, and the rest were counted nowhere.
- Anyone who can reach the syslog port can do this. With 8,192 lines of `x` on each connection, 70 connections were enough. So were 600, at the default `1G` budget with its least memory (1152M). At 32M, it survived 570 senders of longer, 60-byte lines.

**2. A burst of debug messages by TCP makes the server lose error datagrams, and count them nowhere.**
- Input: the default `1G` budget, an empty folder and no `STET_MEMORY`. Open 2,000 TCP connections, and wait a second. Send `<11>1 - gate - - - - fire` by UDP, 2,000 a second for ten seconds. Half a second in, send 300 lines on each connection, as `<191>Jan  6 09:00:00 swI stp[4]: port J hello timer`, where I numbers the connection and J the line.
- Right answer: `count host host=gate` gives `count gate 1 20000 0`, as it does when the same 600,000 lines come on one connection. NOTES.md lets datagrams be dropped behind 32 MiB of waiting messages, but with the TCP senders held back. All of these datagrams together take under 5 MiB, and the disk was sound.
- What it did: `count gate 1 12930 0`, and 13,490 in a second try. So a third of the errors were gone, with no `discarded` line, and every debug message was saved. With 1,000 connections it lost 140 to 500 errors and logged nothing. With 500 it lost none.

### For the owner to decide
README.md or NOTES.md names each of these gaps. I tried them, and each could hurt a user.
- `<189>1: rtr1: *Mar  1 00:00:41.123 UTC: %SYS-5-RESTART: …` is filed under 1 March 2026, so `search since=15m` misses the very restart that the ticket is about. `*Dec 31` in January keeps its own time too. These are the open questions in NOTES.md, and I'd let the `*` win in both.
- A TCP message that stalls for a minute is truncated, as NOTES.md says, but its connection is closed too. A whole error that the sender wrote next was lost uncounted, though the write succeeded.
- A run is counted whole. After 1,000 repeats last June and one today, `count host since=15m` gives 1,001 messages.
- A time far ahead is believed. One message dated 2036 is the answer to `search last=1`, and is in every `since=15m`, for as long as it's stored.
- `<189>Dec 31 10:00:00: reload requested` is filed under the host `reload`, and `<13>Jan  6 10:00:00 UTC h a: x` under `utc`, an hour off in Berlin. The device's own history shows neither.
- Some vendors' December messages are dated on arrival in January, under the sender's address: `<189>nx1: 2026 Dec 31 10:00:00 UTC: …` and `<189>12: RP/0/RSP0/CPU0:Dec 31 10:00:00.123 UTC: …`.
- A router's counter becomes the app behind a relay's header (`<189>Jan  6 10:00:00 rtr1 55: Jan  6 10:00:00: …`), and so does the time in `<166>2027-01-06T10:00:00Z: %ASA-6-302013: …`. Such repeats can't fold, so they use up the budget.
- A stranger can wipe the history. At 32M, 100 emergencies of 60 KB each pushed out another host's errors, which were then counted as discarded.

### Tried, with nothing wrong
- About 50 odd messages: leap seconds, the years 0 and 9999, huge numbers, bad priorities, control characters and text that looks like a header. Also some 20 odd requests.
- TCP streams that mix both framings, go over 64 KiB, mention HTTP, are reset, stay idle or are cut off by a shutdown. (The library closes one that begins with a bare HTTP request line.)
- 500 drawn searches and 500 counts, with many tied times, against a model of my own.
- 25 kills during a flood. The counts added up each time, `received` never went back, and the folder peaked at 68% of its budget.
- A full `1G` budget at the least memory, with over a million hosts: every answer took about two seconds or less. Then a restart, and a cut to 32M.
- 10,000 datagrams a second beside 60 searches of 400 filters each. None was lost.
- A second server on one folder, a linked folder, and one that's moved away while in use and put back. A damaged or missing journal is refused. So is one that's cut short, except after a kill, when the server says so and keeps what's before the cut.

I didn't try a full disk or a power failure.

## 7 January 2027, at ba61eb9
I looked where the review above didn't, and found two more ways to lose errors uncounted, and two small bugs. The code hasn't changed since then, so I didn't try its two bugs again.

### Bugs
**1. With a larger budget, the server stops saving for seconds at a time, and loses datagrams on a sound disk.**
- Input: `--budget 4G`, an empty folder and no `STET_MEMORY`. On one TCP connection, send 3,000,000 lines of `<191>1 - swI - - - - J `, padded with `x` to 500 bytes, where J numbers the line and I is J mod 200. Until that's done (about 90 seconds), send `<11>1 - gate - - - - fire `, padded in the same way, by UDP at 10,000 a second.
- Right answer: `count host host=gate` has every datagram. NOTES.md only lets them be dropped if the disk is slow or full. This one was neither, and the server otherwise saved over three times that rate.
- What it did: 55 seconds in, `received` stood still for nearly 6 seconds. It lost 12,115 errors, and 11,384 in a second try. There was no `discarded` line for them, and every debug message was received.
- A larger budget makes it worse. The same input lost 111 at `1G`. At `16G`, with 11,000,000 lines, it stood still for 13 seconds and lost 96,459, though it lost none at 3,000 a second.
- It doesn't need TCP, and it comes back. A full `4G` store that got only datagrams, 10,000 different ones of 500 bytes a second, stopped twice in four minutes and lost 10,137. A full `1G` store lost none in 100 seconds.

**2. A flood of debug datagrams shuts out TCP for as long as it lasts, and a clean shutdown then loses TCP's errors.**
- Input: `--budget 32M`. Send `<191>Jan  6 09:00:00 uI stp[4]: port J ` by UDP, 100,000 a second for 55 seconds, with I and J as above. Five seconds in, send ten lines of `<11>1 - gate - - - - fire` by TCP, and close the connection. Thirty seconds later, send SIGTERM, and then restart.
- Right answer: `count host host=gate` gives `count gate 1 10 0`. Datagrams may be dropped in such a flood, and TCP senders held back. But NOTES.md says that messages wait in the order that they came, and that a clean shutdown reads what has arrived by TCP. These 260 bytes had arrived 30 seconds before the signal.
- What it did: it gave only `end`, both before the signal and after the restart, in two tries of two. The server exited with code 0, and logged that one session was still busy. With no shutdown, an error sent halfway through a 12-second flood was saved only once that had ended.
- Anyone who can reach the syslog port can do this. At 50,000 a second, a TCP error waited under 0.3 seconds.

**3. With port 0, datagrams sent to the port that it announces are lost.**
- Input: `--listen 127.0.0.1:0`. It prints, say, `receiving syslog on 127.0.0.1:45387`. Send one message there by UDP, and one by TCP.
- Right answer: `search` has both, since README.md says that `--listen` is for UDP and TCP. Refusing the option would do too.
- What it did: `search` had only the one from TCP.

**4. A whole message of exactly 64 KiB is called truncated if its line ends with CR LF.**
- Input: `<11>1 - big - - - - `, padded with `x` to 65,536 bytes, and then `\r\n`, twice by TCP.
- Right answer: one run of 2, as there is with `\n`. NOTES.md only truncates a message that's over 64 KiB.
- What it did: two runs of 1, each ending with `\...`.

### For the owner to decide
These look deliberate, but each could hurt a user. Neither README.md nor NOTES.md gives the first three.
- Only so many TCP devices can stay connected: 576 with `STET_MEMORY=160M`, and 640 with a hard limit of 1,024 files. With 700 quiet devices at 160M, 124 were disconnected to make room. Each one's next error was lost uncounted, though its write succeeded. The log does say that the slots are full.
- A zero byte ends a TCP line. So `<11>Dec 31 10:00:00 nul a: disk\0sda failed` is the error `disk`, and a notice `sda failed` under the sender's address.
- TCP messages with no length and no line ending are joined, even when they're written 0.3 seconds apart. An error that followed a debug message became part of its text, so `severity=error` misses it, and it would be among the first to be discarded.
- A host whose name isn't ASCII, such as `drucker-büro`, is filed under its sender's address. In RFC 5424, its valid December time is then replaced by its time of arrival in January.
- `<11>Dec 31 10:00:00 last message repeated 5 times` is filed under the host `last`, and `-- MARK --` in the same place under `--`.
- A router that stamps its uptime, as in `<189>1: r5: 1w2d: %SYS: x`, is filed under its sender's address, with its counter as the app. So its repeats can't fold.

### Tried, with nothing wrong
- Failed writes and syncs (`ENOSPC` and `EIO`, injected by strace) during a flood of 200,000 messages. Each was counted once, before and after a restart.
- A shutdown during a rewrite of the journal at `1G` and `4G`, and with up to 22 MB still unsent by 1 to 300 TCP senders. All of it was saved.
- Cutting a full `1G` folder to between `32M` and `512M`, with only the new budget's least memory, even where the old rows didn't fit in that.
- 576 senders that each hold 65,000 bytes of an unfinished message at 160M, 24,000 short connections, and an error by TCP beside 40 TCP floods.
- Texts and patterns of up to 4 KB that nearly match 64 KiB messages, which were answered at once. Forty readers that send requests without waiting cost no datagram, and held up no other reader.
- 27,000 drawn old-style times in nine zones, from 1990 to 2099, against Python's zoneinfo. (A tenth, Casablanca, differed from 20 September 2026 on, but the server's zone data is the newer.)
- IPv6 and dual-stack listening, a port that's in use, `logger` by UDP and in both TCP framings, microseconds, filters that aren't ASCII, and a reader that closes its sending side.

I didn't try a power failure, or a disk that's really full.
