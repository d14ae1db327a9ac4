# Reviews

## 6 January 2027, at 6d24e1a
I found two bugs in the built server. Both show when many TCP senders send a backlog at once, as they might after an outage.

### Bugs
**1. A burst from many TCP senders kills the server, and nearly all of their errors are lost.**
- Input: start it with `--budget 32M` and `STET_MEMORY=160M`, which README.md allows. Then, in Python:

      devices = [socket.create_connection(("127.0.0.1", 5514)) for _ in range(500)]
      time.sleep(1)
      for device in devices:
          device.sendall(b"<11>paper jam\n" * 1200)

- Right answer: `status` gets to `received 600000`. It's only 8.4 MB, and NOTES.md says that TCP senders are held back when saving can't keep up. The same bytes on one connection are all saved.
- What it did: it exited with code 102 and `stopped: Memory: a method or an atomic block used more memory than the process's limit`, in four tries of four. After a restart, between 4,600 and 5,750 messages had been saved, and the rest were counted nowhere.
- Anyone who can reach the syslog port can do this. With 8,192 lines of `x` on each connection, 70 connections were enough. So were 600, at the default `1G` budget with its least memory (1152M). At 32M, it survived 570 senders of longer, 60-byte lines.

**2. A burst of debug messages by TCP makes the server lose error datagrams, and count them nowhere.**
- Input: the default `1G` budget, an empty folder and no `STET_MEMORY`. Open 2,000 TCP connections, and wait a second. Send `<11>1 - gate - - - - fire` by UDP, 2,000 a second for ten seconds. Half a second in, send 300 lines on each connection, as `<191>Jan  6 09:00:00 swI stp[4]: port J hello timer`, where I numbers the connection and J the line.
- Right answer: `count host host=gate` gives `count gate 1 20000 0`, as it does when the same 600,000 lines come on one connection. NOTES.md lets datagrams be dropped behind 32 MiB of waiting messages, but with the TCP senders held back. All of these datagrams together take under 5 MiB, and the disk was sound.
- What it did: `count gate 1 12930 0`, and 13,490 in a second try. So a third of the errors were gone, with no `discarded` line, and every debug message was saved. With 1,000 connections it lost 140 to 500 errors and logged nothing. With 500 it lost none.

### For the owner to decide
README.md or NOTES.md names each of these gaps. I tried them, and each could hurt a user.
- `<189>1: rtr1: *Mar  1 00:00:41.123 UTC: %SYS-5-RESTART: …` is filed under 1 March 2026, so `search since=15m` misses the very restart that the ticket is about. `*Dec 31` in January keeps its own time too. These are the open questions in NOTES.md, and I'd let the `*` win in both.
- A TCP message that stalls for a minute is truncated, as NOTES.md says, but its connection is closed too. A whole error that the sender wrote next was lost uncounted, though the write succeeded.
- A run is counted whole. After 1,000 repeats last June and one today, `count host since=15m` gives 1,001 messages.
- A time far ahead is believed. One message dated 2036 is the answer to `search last=1`, and is in every `since=15m`, for as long as it's stored.
- `<189>Dec 31 10:00:00: reload requested` is filed under the host `reload`, and `<13>Jan  6 10:00:00 UTC h a: x` under `utc`, an hour off in Berlin. The device's own history shows neither.
- Some vendors' December messages are dated on arrival in January, under the sender's address: `<189>nx1: 2026 Dec 31 10:00:00 UTC: …` and `<189>12: RP/0/RSP0/CPU0:Dec 31 10:00:00.123 UTC: …`.
- A router's counter becomes the app behind a relay's header (`<189>Jan  6 10:00:00 rtr1 55: Jan  6 10:00:00: …`), and so does the time in `<166>2027-01-06T10:00:00Z: %ASA-6-302013: …`. Such repeats can't fold, so they use up the budget.
- A stranger can wipe the history. At 32M, 100 emergencies of 60 KB each pushed out another host's errors, which were then counted as discarded.

### Tried, with nothing wrong
- About 50 odd messages: leap seconds, the years 0 and 9999, huge numbers, bad priorities, control characters and text that looks like a header. Also some 20 odd requests.
- TCP streams that mix both framings, go over 64 KiB, mention HTTP, are reset, stay idle or are cut off by a shutdown. (The library closes one that begins with a bare HTTP request line.)
- 500 drawn searches and 500 counts, with many tied times, against a model of my own.
- 25 kills during a flood. The counts added up each time, `received` never went back, and the folder peaked at 68% of its budget.
- A full `1G` budget at the least memory, with over a million hosts: every answer took about two seconds or less. Then a restart, and a cut to 32M.
- 10,000 datagrams a second beside 60 searches of 400 filters each. None was lost.
- A second server on one folder, a linked folder, and one that's moved away while in use and put back. A damaged or missing journal is refused. So is one that's cut short, except after a kill, when the server says so and keeps what's before the cut.

I didn't try a full disk or a power failure.
