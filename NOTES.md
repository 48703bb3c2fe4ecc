# Notes

## Open questions
None.

## Rules that must always hold

### Sending
1. A transfer never exceeds its allowance, headers and acknowledgments included.
2. A transfer never repeats a byte that the peer has confirmed, or an acknowledgment that it lists.
   A summary never confirms a byte that the handset lacks.
3. Offsets always refer to the original report, however often it's divided.
4. A transfer has nothing of a report that has expired by the sender's clock or by the summary's
   time, and leaves out no other byte that it would send with those reports gone.

### Receiving
5. However a link ends, `receive` keeps every whole fragment and acknowledgment before the break. No
   fragment carries more bytes of its report than `--fragment-size`, if that's given, so a break
   then loses at most that many of the report bytes that had arrived.
6. Overlaps that conflict hold the report back until someone has reviewed it. An acknowledgment
   never lifts a hold.

### Stored bytes
7. Merging a fragment or an acknowledgment never loses or changes a byte that has arrived, and
   settling a conflict replaces none outside the piece that's kept. A change to one report never
   changes another.
8. Settling never throws away bytes that `review` says match the checksum, whether they're one whole
   copy or a divided one.
9. A crash, or two commands at once, never leaves a handset's store half changed.

### Acknowledging and delivering
10. An acknowledgment starts only at the addressee, and only once the report is complete there.
11. An acknowledged report is still offered to an addressee that lacks it.
12. A report that's output is whole, and is what the camp wrote.
13. `prune` never removes a complete report from its addressee before it's delivered.

## Other rules

### Reports and names
- Fragments are of one report only if addressee, origin, name, size, expiry and checksum all match.
  So adding a file again with another expiry or addressee makes a second report.
- An empty report is refused, and so is an expiry that has passed.
- A handset's or a report's name is 1 to 100 bytes, with no slash, backslash or control character,
  since it goes into a file's name.
- An addressee is matched by its exact name, and nothing checks that such a handset exists.

### Expiry
- Expiries are rounded down to a second, and a report has expired from that very second. Only `send`
  looks at a peer's clock too.
- An expired report that's complete can still be delivered.
- A summary's time is believed however far ahead it is. The reports that `send` counts as expired by
  the peer's clock include those that it wouldn't send anyway, such as those that are held, that the
  peer already has, or of which there's only an acknowledgment.

### Sending
- The allowance limits the transfer alone, and not the peer's summary.
- Only the peer's summary counts as confirmation. `send` changes nothing in the store, and doesn't
  skip a peer because it's on a fragment's route.
- Within each of `send`'s groups, reports with the same expiry go in the order that they or their
  acknowledgments first arrived, each from its lowest offset.
- The fragment that meets the end of the allowance is shortened to fit, and any room that's too
  small for that goes to a shorter header.
- A fragment size has to fit in a signed 64-bit number.
- The bytes that `send` says are left are only of reports that it may send to that peer. The bytes
  that it says it has used include acknowledgments.

### Receiving, and links that break
- `receive` prints one line for each report, where its first fragment or acknowledgment came.
- A byte that arrives twice keeps the route that it first came by.
- A transfer that's cut between two envelopes, or cut to nothing, passes for a shorter one, with no
  warning, if its input ends normally. The next summary asks for the rest.
- If reading a summary fails, `send` exits with 1, even if all of the summary had arrived.
- After a signal, `receive` reads for another tenth of a second, to collect what had already come.
  Once it has stopped reading, SIGINT, SIGTERM and SIGHUP wait until it has saved, even if the store
  is busy. One that it was started to ignore, as by `nohup`, doesn't stop its reading.
- A serial line's modes are read once, as the command starts, and are never changed. With
  `min 0 time 0`, its input ends after a tenth of a second of silence.

### Holds and settling
- One bad fragment stops a report on that handset until someone reviews it, even if it was already
  complete. That goes for rule 11 too.
- No part of a conflicting fragment is merged or confirmed, unless a reviewer keeps it, or settles
  another conflict so that it no longer disagrees.
- Conflicts are numbered in the order that they arrived, but those of one transfer go by offset,
  unless overlapping fragments link them.
- For each stored piece that a conflict disagrees with, `review` shows up to ten excerpts of 24
  bytes, and counts any other bytes that differ.
- `settle` refuses to replace bytes that already match the checksum, or to end the last conflict with
  a whole report that doesn't match it.
- If both sides of a conflict are whole and match the checksum, `review` says so only of the stored
  side, and only that side can be kept.

### Acknowledgments
- The addressee judges a report as `receive` ends, so a whole copy that comes in one transfer with a
  conflict isn't acknowledged until that's settled.
- A handset learns of an acknowledgment only from a transfer, and never from a peer's summary. An id
  that a summary lists as acknowledged twice counts once.
- Receiving an acknowledgment of a held report gives the usual warning and exit code 3.
- Adding an acknowledged report again leaves it acknowledged.
- A report with no addressee is never acknowledged, and is sent even to a peer that lists its id as
  acknowledged.

### Delivering
- Any handset may deliver a report that has no addressee.
- `deliver` doesn't warn of a held report that's addressed to another handset.
- `deliver` never replaces a file. It writes a report again if its file has been moved away, and a
  later conflict doesn't take back a file that was delivered.
- `deliver` changes the store only to record the first delivery of a report that's addressed to this
  handset. A later conflict, or the same report arriving again, doesn't undo that record.

### Removing and replacing
- Nothing is removed from a store unless someone runs `settle`, `discard` or `prune`.
- `prune`'s count of undelivered reports leaves out those that are held, which it keeps anyway.
- `-o` replaces the file that it names, unless that's an undamaged store, of any handset.
