# Notes

## Open questions
None.

## Rules that must always hold
1. A transfer never exceeds its allowance, headers and acknowledgments included.
2. A transfer never repeats a byte that the peer has confirmed, or an acknowledgment that it lists.
3. Offsets always refer to the original report, however often it's divided.
4. Merging never loses or changes a byte that has arrived.
5. Overlaps that conflict hold the report back until someone has reviewed it.
6. A report that's output is whole, and is what the camp wrote.
7. A crash, or two commands at once, never leaves a handset's store half changed.
8. A summary never confirms a byte that the handset lacks.
9. A change to one report never changes another, and settling a conflict replaces no byte outside
   the piece that's kept.
10. Settling never throws away bytes that `review` says match the checksum, whether they're one
    whole copy or a divided one.
11. A transfer has nothing of a report that has expired by the sender's clock or by the summary's
    time, and leaves out no other byte that it would send with those reports gone.
12. An acknowledgment starts only at the addressee, and only once the report is complete there.
13. An acknowledgment never removes or changes a byte, or lifts a hold.
14. An acknowledged report is still offered to an addressee that lacks it.
15. No fragment carries more bytes of its report than `--fragment-size`, if that's given.
16. Wherever such a transfer breaks off, the receiver loses at most that many of the report bytes
    that had arrived.
17. Without `--fragment-size`, a transfer is byte for byte what it was before there was that option.
18. However a link ends, `receive` keeps every whole fragment and acknowledgment before the break.
19. `prune` never removes a complete report from its addressee before it's delivered.

## Other rules
- A held report isn't passed on, so that doubtful bytes don't spread. One bad fragment stops it on
  that handset until someone reviews it, even if it was already complete. That goes for rule 14 too.
- The allowance limits the transfer alone, and not the peer's summary.
- An expired report stops traveling, but can still be delivered if it has arrived.
- Fragments are of one report only if addressee, origin, name, size, expiry and checksum all match.
  So adding a file again with another expiry or addressee makes a second report.
- An empty report is refused, and so is an expiry that has passed. Expiries are rounded down to a
  second, and a report has expired from that very second. Only `send` looks at a peer's clock too.
- A summary's time is believed however far ahead it is. The reports that `send` counts as expired by
  the peer's clock include those that it wouldn't send anyway, such as those that are held, that the
  peer already has, or of which there's only an acknowledgment.
- A handset's or a report's name is 1 to 100 bytes, with no slash, backslash or control character,
  since it goes into a file's name.
- Any handset may deliver a report that has no addressee. Such a report is never acknowledged, and
  is sent even to a peer that lists its id as acknowledged.
- An addressee is matched by its exact name, and nothing checks that such a handset exists.
- `deliver` doesn't warn of a held report that's addressed to another handset.
- The addressee judges a report as `receive` ends, so a whole copy that comes in one transfer with a
  conflict isn't acknowledged until that's settled.
- `receive` prints one line for each report, where its first fragment or acknowledgment came. An
  acknowledgment of a held report gets the usual warning and exit code 3.
- A handset learns of an acknowledgment only from a transfer, and never from a peer's summary. An id
  that a summary lists as acknowledged twice counts once.
- Adding an acknowledged report again leaves it acknowledged.
- Only the peer's summary counts as confirmation. `send` changes nothing in the store, and doesn't
  skip a peer because it's on a fragment's route.
- A transfer that's cut between two envelopes, or cut to nothing, passes for a shorter one, with no
  warning, if its input ends normally. The next summary asks for the rest.
- After a signal, `receive` reads for another tenth of a second, to collect what had already come.
  Once it has stopped reading, SIGINT, SIGTERM and SIGHUP wait until it has saved, even if the store
  is busy. One that it was started to ignore, as by `nohup`, doesn't stop its reading.
- A serial line's modes are read once, as the command starts, and are never changed. With
  `min 0 time 0`, its input ends after a tenth of a second of silence.
- If reading a summary fails, `send` exits with 1, even if all of the summary had arrived.
- The bytes that `send` says are left are only of reports that it may send to that peer. The bytes
  that it says it has used include acknowledgments.
- The extra headers of `--fragment-size` come out of the allowance (rule 1). The fragment that meets
  its end is shortened to fit, and any room that's too small for that goes to a shorter header.
- A fragment size has to fit in a signed 64-bit number.
- Within each of `send`'s groups, reports with the same expiry go in the order that they or their
  acknowledgments first arrived, each from its lowest offset.
- A byte that arrives twice keeps the route that it first came by.
- Conflicts are numbered in the order that they arrived, but those of one transfer go by offset,
  unless overlapping fragments link them.
- For each stored piece that a conflict disagrees with, `review` shows up to ten excerpts of 24
  bytes, and counts any other bytes that differ.
- No part of a conflicting fragment is merged or confirmed, unless a reviewer keeps it, or settles
  another conflict so that it no longer disagrees.
- `settle` refuses to replace bytes that already match the checksum, or to end the last conflict with
  a whole report that doesn't match it.
- If both sides of a conflict are whole and match the checksum, `review` says so only of the stored
  side, and only that side can be kept.
- `deliver` never replaces a file. It writes a report again if its file has been moved away, and a
  later conflict doesn't take back a file that was delivered.
- `deliver` changes the store only to record the first delivery of a report that's addressed to this
  handset. A later conflict, or the same report arriving again, doesn't undo that record.
- `prune`'s count of undelivered reports leaves out those that are held, which it keeps anyway.
- `-o` replaces the file that it names, unless that's an undamaged store, of any handset.
- Nothing is removed from a store unless someone runs `settle`, `discard` or `prune`.
