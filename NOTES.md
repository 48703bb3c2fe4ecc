# Notes

## Open questions
- Does "hold the report back" also stop a handset from passing the report on? Taken as yes, so that
  doubtful bytes don't spread. The cost is that one bad fragment stops a report on that handset until
  someone reviews it, even if the report was already complete.
- Does the allowance also have to cover the peer's receipt summary? Taken as no: it limits the
  transfer alone.
- What does expiry mean for a report that has already arrived? Taken as: it stops traveling, but can
  still be output.

## Rules that must always hold
1. A transfer never exceeds its allowance, headers included.
2. A transfer never repeats a byte that the peer has confirmed.
3. Offsets always refer to the original report, however often it's divided.
4. Merging never loses or changes a byte that has arrived.
5. Overlaps that conflict hold the report back until someone has reviewed it.
6. A report that's output is whole, and is what the camp wrote.
7. A crash, or two commands at once, never leaves a handset's store half changed.
