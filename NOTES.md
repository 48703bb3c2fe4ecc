# Notes

## Open questions
- Does "hold the report back" also stop a handset from passing the report on? Taken as yes, so that
  doubtful bytes don't spread. The cost is that one bad fragment stops a report on that handset until
  someone reviews it, even if the report was already complete.
- Does the allowance also have to cover the peer's receipt summary? Taken as no: it limits the
  transfer alone.
- What does expiry mean for a report that has already arrived? Taken as: it stops traveling, but can
  still be output.
- Can camps be trusted not to forge ids? Taken as yes. Two reports with one id take under a minute
  to make on purpose, and a handset that has one is then never sent the other. Matching someone
  else's report is far harder. A 128-bit id would stop it, for 8 more bytes a report in a summary.
- Will a report ever be in several hundred thousand pieces or conflicts? Taken as no. At 400,000,
  README.md's slow shapes take from 13 s to over 40 s. Mending that means replacing the stored lists.

## Rules that must always hold
1. A transfer never exceeds its allowance, headers included.
2. A transfer never repeats a byte that the peer has confirmed.
3. Offsets always refer to the original report, however often it's divided.
4. Merging never loses or changes a byte that has arrived.
5. Overlaps that conflict hold the report back until someone has reviewed it.
6. A report that's output is whole, and is what the camp wrote.
7. A crash, or two commands at once, never leaves a handset's store half changed.
8. A summary never confirms a byte that the handset lacks.
9. A change to one report never changes another, and settling a conflict replaces no byte outside
   the piece that's kept.
10. Settling never throws away a whole copy that matches the checksum in favor of bytes that don't.
11. A transfer has nothing of a report that has expired by the sender's clock or by the summary's
    time, and leaves out no other byte that it would send with those reports gone.

## Other rules
- Fragments are of one report only if origin, name, size, expiry and checksum all match. So adding a
  file again with another expiry makes a second report.
- An empty report is refused, and so is an expiry that has passed. Expiries are rounded down to a
  second, and a report has expired from that very second. Only `send` looks at a peer's clock too.
- A summary's time is believed however far ahead it is. The reports that `send` counts as expired by
  the peer's clock include those that are held, and those that the peer already has.
- A handset's or a report's name is 1 to 100 bytes, with no slash, backslash or control character,
  since it goes into a file's name.
- Reports have no addressee. Every handset passes on all that it has, and any may deliver.
- Only the peer's summary counts as confirmation. `send` changes nothing in the store, and doesn't
  skip a peer because it's on a fragment's route.
- A transfer that's cut between two fragments, or cut to nothing, passes for a shorter one, with no
  warning. The next summary asks for the rest.
- The bytes that `send` says are left don't include those of held or expired reports.
- Reports with the same expiry are sent in the order that they arrived, each from its lowest offset.
- A byte that arrives twice keeps the route that it first came by.
- Conflicts are numbered in the order that they arrived, but those of one transfer go by offset,
  unless overlapping fragments link them.
- For each stored piece that a conflict disagrees with, `review` shows up to ten excerpts of 24
  bytes, and counts any other bytes that differ.
- No part of a conflicting fragment is merged or confirmed, unless a reviewer keeps it, or settles
  another conflict so that it no longer disagrees.
- `settle` refuses to replace bytes that already match the checksum, or to end the last conflict with
  a whole report that doesn't match it.
- If both sides of a conflict are whole and match the checksum, `review` says so only of the stored
  side, and only that side can be kept.
- `deliver` never replaces a file. It writes a report again if its file has been moved away, and a
  later conflict doesn't take back a file that was delivered.
- `-o` replaces the file that it names, unless that's an undamaged store, of any handset.
- Nothing is removed from a store unless someone runs `settle`, `discard` or `prune`.
