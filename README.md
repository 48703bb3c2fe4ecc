# patrol

Carries field reports between camps on rangers' handsets, which meet only briefly. It divides
reports to fit each contact's byte allowance, and puts them back together however the carriers
have split them.

Build it with `stet build -o tmp/patrol`, and put that on your PATH.

## A report's journey

Each handset has one store file. In a contact, the receiver writes a `summary` of what it has, the
sender answers with `send`, and the receiver merges that with `receive`. Moving those files over
the radio is up to you.

```sh
for name in camp asha bala base; do patrol $name.store init $name; done
seq 1 100 > census.txt
id=$(patrol camp.store add census.txt)

# Asha passes the camp, with time for 200 bytes.
patrol asha.store summary -o asha.summary
patrol camp.store send asha.summary --allowance 200 -o transfer
patrol asha.store receive transfer

# With - for standard input and output, a contact is one pipeline.
meet() {
  patrol $2.store summary -o - | patrol $1.store send - -a $3 -o - | patrol $2.store receive -
}
meet camp bala 500
meet asha base 120
meet bala base 300

patrol base.store review $id
patrol base.store deliver inbox
cmp census.txt inbox/$id-camp-census.txt
```

`review` shows how each part came:

      bytes 0-75 by camp > asha > base
      bytes 76-291 by camp > bala > base

## Word of its arrival

A report can be addressed to one handset, which alone delivers it. Once the report is complete
there, that handset *acknowledges* it, and the acknowledgment travels back like any report.

```sh
echo "tiger at gate 4" > alert
id=$(patrol camp.store add alert --to base)

meet camp asha 900
meet asha base 900  # ID alert from camp to base: 16/16 bytes, acknowledged
meet base bala 900  # ID alert from camp to base: 0/16 bytes, acknowledged
meet bala camp 900  # ID alert from camp to base: 16/16 bytes, acknowledged
patrol camp.store status
```

Bala never had a byte of the alert, but brought the news. `send` fills the allowance in this order,
each group by earliest expiry:
1. Acknowledgments that the peer doesn't list, even of held reports, but none of a report that's
   addressed to the peer. One that doesn't fit whole is skipped.
2. Reports that are addressed to the peer, so an addressee that has discarded one gets it again.
3. Other reports, except those that either handset knows to be acknowledged.

Its counts of fragments and of bytes left cover groups 2 and 3.

- **Handsets need distinct names.** Any handset with the addressee's name acknowledges the report,
  and then it stops spreading.
- **Acknowledgments aren't signed.** Anyone who has seen a report's header could make one up.
- **They stop at the report's expiry,** by either clock. So a camp may never hear of a report that
  arrived late. Choose an expiry that leaves time for the way back.
- `acknowledged` means that the report has been complete in the addressee's store, and not that
  anyone has run `deliver` or read it. A later conflict doesn't undo it, and shows as
  `held (conflict), acknowledged`.
- **The addressee keeps a complete report until it's delivered,** even past its expiry, and `prune`
  adds a line such as `kept 1 undelivered report`. Once `deliver` has written its file, or found the
  right one there, it's pruned like any other, even if the file has been moved. A report in an older
  store, or one that's discarded and received again, starts as undelivered.
- Older handsets are sent only unaddressed reports, and can't read an updated handset's summary. An
  older store still opens, but once this version has changed it, an older version may refuse it.

## Contacts that break off

When a ranger walks out of range, the receiver loses the whole fragment that was on the air, and a
report usually goes as one. `send --fragment-size BYTES` divides each larger fragment into
consecutive ones that carry that many bytes of the report, so that at most that many are lost.

```sh
patrol gate.store init gate
patrol gate.store summary -o gate.summary
patrol camp.store send gate.summary -a 900 --fragment-size 100 -o transfer

# The contact breaks off after 350 bytes. Without the option, none of the census would be kept.
head -c 350 transfer | patrol gate.store receive -  # ID census.txt from camp: 200/292 bytes, partial
```

It's worth using when contacts often break off, and reports are much larger than a header. Each
fragment repeats the header and the envelope, which take about 40 bytes with short names and more
with a long route, and those come out of the allowance. So a size of 1,000 adds about 4%, and a size
of 100 about 40%. Choose one that's many times a header, and well below what a contact usually
carries. For a contact that will last, leave it out.

The size is for that contact alone. The fragments are ordinary ones, which older handsets are sent
too, and the receiver joins them again. But in a conflict, a right copy that's divided is
recognized only within the limit that's given below.

If reading fails, as when a serial line hangs up or a connection is reset, `receive` keeps each whole
fragment and acknowledgment before the break, prints its usual lines, warns, and exits with 3. If no
byte had arrived, it exits with 1.

If a link goes silent without closing, press Ctrl-C. At SIGINT, SIGTERM or SIGHUP, `receive` keeps
what had arrived, prints and warns in the same way, and then ends by that signal. **A forced kill can
still lose the transfer,** as `kill -9` or a flat battery does, since nothing is saved until the
reading ends. The store is then as it was, and the next summary asks for those bytes again.

## A serial line

Put the line in raw mode first, at both ends. Otherwise it changes bytes, and adds some beyond the
allowance. With `min 0 time 10`, its input ends after ten tenths of a second of silence.

**The receiver's `time` must be longer than the sender's.** The sender answers only after its own
silence has ended the summary. A receiver that has given up by then gets nothing, and exits with 0.

```sh
# At the camp
line=/dev/ttyUSB0
stty raw -echo min 0 time 10 < $line
patrol camp.store send $line -a 900 --fragment-size 100 -o $line
```

```sh
# On Asha's handset, within a second after the camp's send starts
line=/dev/ttyUSB0
stty raw -echo min 0 time 30 < $line
patrol asha.store summary -o $line
patrol asha.store receive $line  # or: receive - < $line
```

Silence before the first byte ends the input too, so raise both times if the peer needs longer to
begin. Each can be up to 255. With `min 1`, the input lasts until the line hangs up.

## Commands

Each begins with `patrol STORE`.

| Command | What it does |
|-|-|
| `init HANDSET` | Creates the store. |
| `add FILE [--name NAME] [--expires TIME] [--to HANDSET]` | Starts a report, and prints its id. It expires in 7 days, or at a time such as `2030-06-04T08:00:00Z`. `--to` addresses it to another handset. |
| `summary -o FILE` | Writes this handset's receipt summary. |
| `send SUMMARY -a BYTES [--fragment-size BYTES] -o FILE` | Writes a transfer of what the peer lacks, in the order above. It's empty if nothing is needed or nothing fits. `--fragment-size`, which is at least 1, is the most bytes of a report in one fragment, not counting its header or envelope. |
| `receive TRANSFER` | Merges a transfer. If it's damaged or cut short, or its link drops, what came before that is kept. Acknowledgments are silently ignored if they've expired, or their report is addressed to this handset. |
| `deliver FOLDER` | Writes each complete report to `FOLDER/ID-ORIGIN-NAME`, and prints the new names. It skips those that are addressed to other handsets, and records in the store that those to this one are delivered. |
| `status` | Lists the reports. |
| `review ID` | Shows a report's pieces and routes, and both sides of each conflict. |
| `settle ID N --keep stored\|incoming` | Decides conflict N, and lists those that are left, numbered afresh. |
| `discard ID` | Forgets a report and its acknowledgment, so that peers send it again. |
| `prune` | Forgets expired reports that aren't held, and their acknowledgments. It keeps a complete one that's addressed to this handset until it's delivered. Run `deliver` first if you want those with no addressee. |

A report is *held* if two of its fragments disagree where they overlap, or if all its bytes have
arrived and fail its checksum. It's then neither delivered nor passed on. Settle its conflicts, or
discard it. If `settle` refuses the side that you know is right, the report has wrong bytes
elsewhere too, so settle its other conflicts first, or discard it.

If a conflict's incoming side is the whole report and matches the checksum, and the stored bytes
don't, `review` says so, and `settle` refuses to keep the stored side. The report is still held
until someone settles it.

The same goes for each conflict of a right copy that came divided. That's when the incoming sides all
agree with each other, and laying them all over the stored bytes gives the whole report, matching its
checksum, while the stored bytes alone don't. **No other combination is tried.** So while a byte is
missing, or if any incoming side is wrong, `review` gives no hint about a divided copy, and
`settle --keep stored` can drop its right bytes, whether the stored side is partial or whole.

Handsets' clocks needn't agree. A summary carries its writer's time, and `send` leaves out any report
that has expired by that time or by its own clock. It says on standard error how many have expired
only "by the peer's clock", and still exits with 0. The peer's time is never stored.

The exit code is 0 for success, 1 for a failure and 2 for a wrong command line. It's 3 if `add`,
`receive` or `deliver` did what it could, but met a held report, a damaged transfer, a link that
dropped, a file that it couldn't write or a delivery that it couldn't record.

The checksums catch accidents. Nothing is encrypted or signed, and camps are trusted not to forge
ids. Two reports with one id take under a minute to make on purpose, and a handset that has one is
then never sent the other. Matching someone else's report is far harder.

## What's proved and what's tested

Here a report is *live* if it hasn't expired, and its *merged* bytes are those that a handset has
stored, apart from the incoming sides of conflicts.

Proved, of sending, with any fragment size or none:
- What `send` writes is never larger than the allowance, headers and acknowledgments included.
- Read as `receive` reads it, it has no byte that the peer's summary confirms, no byte of a
  report that's held, and nothing of one that has expired by the sender's clock or the summary's
  time. Each of its fragments is a part of a stored one, with the same bytes at the same offsets,
  and the same route.
- None of its fragments carries more bytes of its report than `--fragment-size`. Wherever the
  transfer is cut, each whole fragment before the cut can still be read, so the cut spoils at most
  that many of the report bytes that had arrived. That `receive` keeps the others isn't proved (see
  "Where the proofs stop").
- It has nothing of an addressed report if the peer is an older handset. It has no byte of one that
  either handset knows to be acknowledged, unless the peer is its addressee.
- Any other byte that the sender has merged is left out only if it and a header wouldn't fit in what
  remains of the allowance. So an acknowledged report that's live and isn't held is still offered
  to an addressee that lacks it.
- Each acknowledgment in it is one that the sender has, that the peer doesn't list, and whose report
  isn't addressed to the peer. Such an acknowledgment is left out only if it has expired, it
  wouldn't fit in what remains, or the peer is an older handset.
- A summary confirms just the merged bytes of each live report, and never a byte that the handset
  lacks. It has the handset's name, and just the acknowledgments that the handset has of live
  reports.
- A summary has its writer's time, so the answer to it has no report that had expired by then.
- Transfers and summaries that arrive undamaged read back as they were written.

Of receiving and delivering:
- Each live fragment of a transfer goes to its own report. It's merged in full if it agrees with the
  stored bytes, and otherwise kept as a conflict, which no later fragment can remove.
- Receiving never loses, moves or changes a stored byte. It merges only bytes from the transfer,
  each of them once, and leaves the other reports as they were.
- A report is held just when it has a conflict, or is whole and fails its checksum. It's delivered
  only if it's whole, isn't held, and isn't addressed to another handset.

Of acknowledging:
- A report becomes acknowledged at its addressee just when a transfer with a live fragment of it, or
  a settling of it, ends with it whole, matching its checksum and not held.
- At any other handset, it becomes acknowledged just when a live acknowledgment of it is received.
  Adding, receiving and settling never undo an acknowledgment.
- Storing an acknowledgment leaves the report's bytes, routes and conflicts as they were, so it
  lifts no hold.

Of removing:
- Settling keeps every stored byte, except that keeping the incoming side puts that piece's bytes in
  their place. Each other conflict stays if it still disagrees, and is merged if it doesn't.
- If a handset has a whole copy that matches the checksum, as its stored bytes or as one conflict's
  incoming side, it still has one after any settling.
- If it has a divided right copy, as described above, keeping the stored side of any conflict is
  refused, keeping the incoming side succeeds, and all of that copy is still there afterward.
- Settling advises the other side only if that side is whole and matches the checksum, or is part of
  such a divided copy. If it advises the incoming side, keeping that side succeeds.
- Settling and discarding leave the other reports as they were.
- Pruning removes just the reports that have expired and aren't held, except for complete ones that
  are addressed to this handset and aren't recorded as delivered. It leaves the rest as they were.
- `deliver` records a delivery only after it has written the report's bytes to a file, or found them
  there.

Where the proofs stop:
- A summary names a report by its 64-bit id. If two reports share an id, which can be arranged on
  purpose, the bytes or the acknowledgment of one are listed for both. Likewise, only a 64-bit
  checksum says that a delivered report is what the camp wrote.
- That `receive` merges and saves the good part of a cut or damaged transfer is only tested. So is
  what it keeps when its link drops or a signal stops it.
- They're about one handset or one contact. An acknowledgment that arrives is taken on trust.
- They begin with what was read, and end with what's handed over to be written or saved. They assume
  the claims of Stet's libraries, and don't rule out a panic or running out of memory.

Checked at run time: each envelope's CRC, that no fragment or stored piece runs past its report's
end, and that an acknowledgment's report has an addressee.

Only tested:
- The commands' own work: reading the command line, finding a report by its id, passing the right
  store and time to the proved code, files and pipes, and all that's printed, including `review`.
- A store reads back as it was written, and one from an older version still opens. Damage to a
  store, a transfer or a summary is noticed, unless a transfer is cut exactly between envelopes.
- `-o` never replaces a store. It's proved to check first, but recognizing one is only tested.
- Merging and settling keep each byte's route, and where a transfer's fragments overlap, the first
  one counts.
- A transfer goes by its three groups and by earliest expiry, and has no byte or acknowledgment
  twice. A report that's relayed at random does arrive and is delivered.
- Just where `--fragment-size` divides a fragment, and that without it a transfer is what it was.
- Among handsets that meet at random, none hears of an arrival that didn't happen.
- The order of a summary's ids, and that it has no receipt for a report with no byte.
- A transfer, and the count of bytes left, are just what they'd be with the expired reports gone.
- `settle` refuses a choice only if it would lose a copy that matches the checksum, or leave a whole
  report that doesn't.
- No other command makes a report count as delivered, and a delivered one is then pruned.
- A serial line answers alike by its path and as `-`. A pseudo-terminal plays the line.
- The store survives a kill, a power loss, a failing disk and two commands at once.
- A 50 MB report, 1,000 reports, 100,000 acknowledgments, a report in 50,000 shuffled fragments that
  overlap, and one in 100,000 that don't, or 20,000 that do, in ascending, descending and shuffled
  order. A 50 MB report that `--fragment-size` divides into 100,000, and one whose right copy is in
  10,000 conflicts.

Each command holds the whole store in memory. With 100,000 fragments, `receive` usually takes about
0.1 s. Three shapes take time that grows with the square of their number, which is 1 to 4 s at that
size: fragments that fill gaps between stored ones, a descending chain of overlaps that came by
different routes, and conflicts. So several hundred thousand pieces may be slow: at 400,000, those
shapes take from 13 s to over 40 s. `send` and `receive` also take about 250 bytes of memory for each
fragment of a transfer, so 50 MB with `--fragment-size 16` takes under 1 GB, and about 2 s.

## Formats

A *number* is an unsigned LEB128 varint of up to 64 bits, and a *name* is its size as a number and
then its UTF-8. An *envelope* is a tag byte, the body's size as a number, the body, and the body's
CRC-32 in four big-endian bytes.

A **transfer** is any number of envelopes with the tags `F` and `R`. An `F` holds one fragment:

| Field | Form |
|-|-|
| The addressee, only if there is one | a zero byte and a name |
| The handset that the report started from, and the report's name | two names |
| The report's size, and its expiry in seconds since 1970 | two numbers |
| The report's checksum | the first 8 bytes of the SHA-256 of its contents |
| The offset in the original report | a number |
| The route so far: each handset after the origin, up to the sender | a number, and that many names |
| The report's bytes from that offset | the rest, at least one byte |

The rows through the checksum are the report's *header*, and its **id** is the first 8 bytes of
their SHA-256. An `R` is an **acknowledgment**, and holds just the header of an addressed report.

A **summary** is three envelopes, in this order:
- `T` holds one number: the writer's time in whole seconds since 1970, or 0 if its clock is earlier.
- `K` holds the writer's name, and then the id of each live report that it knows to be acknowledged,
  in `status`'s order.
- `S` has, for each live report of which it has a byte, the id, the number of ranges, and each range
  in ascending order, as two numbers: its first offset, and the one after its last.

Older handsets write `T` and `S`, or `S` alone, and both forms are still read. Any other arrangement
is damage.
