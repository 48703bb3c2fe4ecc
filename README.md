# patrol

`patrol` carries field reports between the camps of a tiger reserve, on rangers' handsets that meet
only briefly by radio. It divides reports into fragments that fit each contact's *allowance* of
bytes, and puts them back together however the carriers have split them.

Build it with `stet build -o tmp/patrol`, and put it on your PATH with `PATH=$PWD/tmp:$PATH`. Then
try the first three examples in order, in one shell and an empty folder.

- To get started, read [A report's journey](#a-reports-journey) and
  [Word of its arrival](#word-of-its-arrival).
- For the radio, read [Contacts that break off](#contacts-that-break-off) and
  [A serial line](#a-serial-line).
- If a report is stuck, read [Held reports](#held-reports),
  [Settling a conflict](#settling-a-conflict) and [Expiry and clocks](#expiry-and-clocks).
- For reference, there are [Commands](#commands), [Exit codes](#exit-codes), [Limits](#limits),
  [What's proved](#whats-proved), [What's only tested](#whats-only-tested) and [Formats](#formats).

## A report's journey

Each handset has one store file. In a contact, the receiver writes a `summary` of what it has, the
sender answers with `send`, and the receiver merges that with `receive`. Moving those files over
the radio is up to you.

```sh
for name in camp asha bala base; do patrol $name.store init $name; done
seq 1 100 > census.txt
id=$(patrol camp.store add census.txt)

# Asha passes the camp, with time for 200 bytes.
patrol asha.store summary -o asha.summary
patrol camp.store send asha.summary --allowance 200 -o transfer
patrol asha.store receive transfer

# With - for standard input and output, a contact is one pipeline.
meet() {
  patrol $2.store summary -o - | patrol $1.store send - -a $3 -o - | patrol $2.store receive -
}
meet camp bala 500
meet asha base 120
meet bala base 300

patrol base.store review $id
patrol base.store deliver inbox
cmp census.txt inbox/$id-camp-census.txt
```

`review` shows how each part came:

      bytes 0-75 by camp > asha > base
      bytes 76-291 by camp > bala > base

## Word of its arrival

A report can be addressed to one handset, which alone delivers it. Once the report is complete
there, that handset *acknowledges* it, and the acknowledgment travels back like any report.

```sh
echo "tiger at gate 4" > alert
id=$(patrol camp.store add alert --to base)

meet camp asha 900
meet asha base 900  # ID alert from camp to base: 16/16 bytes, acknowledged
meet base bala 900  # ID alert from camp to base: 0/16 bytes, acknowledged
meet bala camp 900  # ID alert from camp to base: 16/16 bytes, acknowledged
patrol camp.store status
```

Bala never had a byte of the alert, but brought the news. `acknowledged` means that the report has
been complete in the addressee's store, and not that anyone has run `deliver` or read it. A later
conflict doesn't undo it, and shows as `held (conflict), acknowledged`.

`send` fills the allowance in this order, and each group goes by earliest expiry:
1. Acknowledgments that the peer doesn't list go first, even of held reports, but none of a report
   that's addressed to the peer. One that doesn't fit whole is skipped.
2. Reports that are addressed to the peer go next, so an addressee that discards one gets it again.
3. Other reports go last, except those that either handset knows to be acknowledged.

Its counts of fragments and of bytes left cover groups 2 and 3.

## Contacts that break off

When a ranger walks out of range, the receiver loses the whole fragment that was on the air, and a
report usually goes as one. `send --fragment-size BYTES` divides each larger fragment into
consecutive ones that carry that many bytes of the report, so that at most that many are lost.

```sh
patrol gate.store init gate
patrol gate.store summary -o gate.summary
patrol camp.store send gate.summary -a 900 --fragment-size 100 -o transfer

# The contact breaks off after 350 bytes. Without the option, none of the census would be kept.
head -c 350 transfer | patrol gate.store receive -  # ID census.txt from camp: 200/292 bytes, partial
```

It's worth using when contacts often break off, and reports are much larger than a header. Each
fragment has its own header, offset, route and envelope, which take about 40 bytes with short names
and more with a long route, and those come out of the allowance. So a size of 1,000 adds about 4%,
and a size of 100 about 40%. Choose one that's many times a header, and well below what a contact
usually carries. For a contact that will last, leave it out.

The size is for that contact alone. The fragments are ordinary ones, which older handsets are sent
too, and the receiver joins them again. But in a conflict, a right copy that's divided is
recognized only within the limit that's given under [Settling a conflict](#settling-a-conflict).

If reading fails, as when a serial line hangs up or a connection is reset, `receive` keeps each whole
fragment and acknowledgment before the break, prints its usual lines, warns, and exits with 3. If no
byte had arrived, it exits with 1.

If a link goes silent without closing, press Ctrl-C. At SIGINT, SIGTERM or SIGHUP, `receive` keeps
what had arrived, prints and warns in the same way, and then ends by that signal. **A forced kill can
still lose the transfer,** as `kill -9` or a flat battery does, since nothing is saved until the
reading ends. The store is then as it was, and the next summary asks for those bytes again.

## A serial line

Put the line in raw mode first, at both ends. Otherwise it changes bytes, and adds some beyond the
allowance. With `min 0 time 10`, its input ends after ten tenths of a second of silence.

**The receiver's `time` must be longer than the sender's.** The sender answers only after its own
silence has ended the summary. A receiver that has given up by then gets nothing, and exits with 0.

```sh
# At the camp
line=/dev/ttyUSB0
stty raw -echo min 0 time 10 < $line
patrol camp.store send $line -a 900 --fragment-size 100 -o $line
```

```sh
# On Asha's handset, within a second after the camp's send starts
line=/dev/ttyUSB0
stty raw -echo min 0 time 30 < $line
patrol asha.store summary -o $line
patrol asha.store receive $line  # or: receive - < $line
```

Silence before the first byte ends the input too, so raise both times if the peer needs longer to
begin. Each can be up to 255. With `min 1`, the input lasts until the line hangs up.

## Held reports

A report is *held* if two of its fragments disagree where they overlap, which is a *conflict*, or if
all its bytes have arrived and fail its checksum. It's then neither delivered nor passed on. Settle
its conflicts, or `discard` it so that peers send it again.

## Settling a conflict

`review ID` shows the *stored* and the *incoming* side of each conflict. Choose one with
`settle ID N --keep stored` or `--keep incoming`.

A *right copy* has all of the report and matches its checksum. `review` points one out, and `settle`
refuses the other side, though the report stays held until someone settles it. They look for one in
these places, and the first that has it counts:
1. The stored bytes may be a right copy.
2. That conflict's incoming side may be a whole one.
3. It may have come divided. That's when the incoming sides all agree with each other, and make a
   right copy when they're all laid over the stored bytes.

**No other combination is tried.** So while a byte is missing, or if any incoming side is wrong,
`review` gives no hint about a divided copy, and `settle --keep stored` can drop its right bytes,
whether the stored side is partial or whole.

If `settle` refuses the side that you know is right, the report has wrong bytes elsewhere too. Settle
its other conflicts first, or discard it.

## Expiry and clocks

Handsets' clocks needn't agree. A summary carries its writer's time, and `send` leaves out any report
that has expired by that time or by its own clock. It says on standard error how many have expired
only "by the peer's clock", and still exits with 0. The peer's time is never stored.

**Acknowledgments stop at the report's expiry too,** so a camp may never hear of a report that
arrived late. Choose an expiry that leaves time for the way back.

**The addressee keeps a complete report until it's delivered,** even past its expiry, and `prune`
adds a line such as `kept 1 undelivered report`. Once `deliver` has written its file, or found the
right one there, it's pruned like any other, even if the file has been moved. A report in an older
store, or one that's discarded and received again, starts as undelivered.

## Commands

Each begins with `patrol STORE`.

| Command | What it does |
|-|-|
| `init HANDSET` | Creates the store. |
| `add FILE [--name NAME] [--expires TIME] [--to HANDSET]` | Starts a report, and prints its id. It expires in 7 days, or at a time such as `2030-06-04T08:00:00Z`. `--to` addresses it to another handset. |
| `summary -o FILE` | Writes this handset's receipt summary. |
| `send SUMMARY -a BYTES [--fragment-size BYTES] -o FILE` | Writes a transfer of what the peer lacks, in the order above. It's empty if nothing is needed or nothing fits. `--fragment-size`, which is at least 1, is the most bytes of a report in one fragment, not counting its header or envelope. |
| `receive TRANSFER` | Merges a transfer. If it's damaged or cut short, or its link drops, what came before that is kept. Acknowledgments are silently ignored if they've expired, or their report is addressed to this handset. |
| `deliver FOLDER` | Writes each complete report to `FOLDER/ID-ORIGIN-NAME`, and prints the new names. It skips those that are addressed to other handsets, and records in the store that those to this one are delivered. |
| `status` | Lists the reports. |
| `review ID` | Shows a report's pieces and routes, and both sides of each conflict. |
| `settle ID N --keep stored\|incoming` | Decides conflict N, and lists those that are left, numbered afresh. |
| `discard ID` | Forgets a report and its acknowledgment, so that peers send it again. |
| `prune` | Forgets expired reports that aren't held, and their acknowledgments. It keeps a complete one that's addressed to this handset until it's delivered. Run `deliver` first if you want those with no addressee. |

## Exit codes

| Code | What it means |
|-|-|
| 0 | The command succeeded. |
| 1 | The command failed. |
| 2 | The command line is wrong. |
| 3 | `add`, `receive` or `deliver` did what it could, but met a held report, a damaged transfer, a link that dropped, a file that it couldn't write or a delivery that it couldn't record. |

## Limits

- **Handsets need distinct names.** Any handset with the addressee's name acknowledges the report,
  and then it stops spreading.
- **Nothing is encrypted or signed.** The checksums only catch accidents, and anyone who has seen a
  report's header could make up an acknowledgment of it.
- **Camps are trusted not to forge ids,** which have 64 bits. Two reports with one id take under a
  minute to make on purpose. A summary then lists the bytes or the acknowledgment of one for both,
  so a handset that has one is never sent the other. Matching someone else's report is far harder.
- **Older handsets** are sent only unaddressed reports, and can't read an updated handset's summary.
  An older store still opens, but once this version has changed it, an older version may refuse it.
- **Each command holds the whole store in memory.** `send` and `receive` also take about 250 bytes
  for each fragment of a transfer, so 50 MB with `--fragment-size 16` takes under 1 GB, and about 2 s.
- **Several hundred thousand pieces may be slow.** `receive` usually takes about 0.1 s for 100,000
  fragments. But the time grows with the square of their number for fragments that fill gaps between
  stored ones, for a descending chain of overlaps that came by different routes, and for conflicts.
  Those take 1 to 4 s at that size, and from 13 s to over 40 s at 400,000.

## What's proved

`stet prove` proves these rules for every input.

- **A transfer fits, and repeats nothing.** It never exceeds its allowance, headers included, and has
  no byte or acknowledgment that the peer's summary confirms. A summary never confirms a byte that
  its handset lacks. Both read back as they were written, if they arrive undamaged.
- **It has just what may be sent.** Its fragments are parts of stored ones, with their original
  offsets and routes. It has no byte of a held report, nothing that has expired by either clock, and
  nothing that the three groups or an older handset rule out. Anything else that the peer lacks is
  left out only if it wouldn't fit.
- **Each whole fragment before a cut can still be read.** None carries more of its report than
  `--fragment-size`, so a cut spoils at most that many of the report bytes that had arrived.
- **Receiving never loses or changes a stored byte, or lifts a conflict.** Each fragment that hasn't
  expired is merged in full, or else kept as a conflict. An acknowledgment changes no byte or hold.
- **A report is held** just when it has a conflict, or is whole and fails its checksum.
- **Settling replaces no byte outside the side that's kept,** and each other conflict stays unless it
  no longer disagrees. It never costs a handset its last right copy, in the three places above. It
  advises the other side only if that's a right copy or part of one. If it advises the incoming side,
  keeping that side succeeds.
- **An acknowledgment starts only at the addressee,** just when a settling, or a transfer with an
  unexpired fragment of the report, leaves it complete there. Other handsets only learn of it by
  receiving it. Adding, receiving and settling never undo one.
- **A report is delivered only if** it's whole, isn't held, and isn't addressed to another handset.
  A delivery is recorded only after the report's bytes have been written to a file, or found there.
- **Pruning removes just the expired reports** that aren't held or awaiting delivery here. Receiving,
  settling, discarding and pruning leave the other reports as they were.

The proofs cover one handset or one contact, from what was read to what's handed over to be written
or saved. They take an arriving acknowledgment on trust, and rely on 64-bit hashes to tell reports
apart in a summary and to show that a report is what the camp wrote. They assume the claims of Stet's
libraries, and don't rule out a panic or running out of memory.

As it runs, the program checks each envelope's CRC, that no fragment or stored piece runs past its
report's end, and that an acknowledgment's report has an addressee.

## What's only tested

`stet test --scripts` runs each module's tests, the commands' tests in src/end_to_end/, and the
scripts in test/, which try the built program.

- The commands' own work is only tested. That's the command line, finding a report by its id, passing
  the right store and time to the proved code, files and pipes, and all that's printed, even by
  `review`.
- A store reads back as it was written, and an older one still opens. It survives a kill, a power
  loss, a failing disk and two commands at once, and `-o` recognizes it and doesn't replace it.
- Damage to a store, a transfer or a summary is noticed, unless a transfer is cut exactly between
  envelopes. `receive` saves what came before damage, a dropped link or a signal.
- A serial line answers alike by its path and as `-`. Pseudo-terminals stand in for real hardware.
- A transfer goes in the order above, has nothing twice, is divided in the right places, and counts
  the bytes left. Expired reports make no difference to it. A summary's ids are in order, and it has
  no empty receipt.
- Merging and settling keep each byte's route, and where fragments overlap, the first one counts.
- `settle` refuses a choice only if it would lose a right copy, or leave a whole report that fails
  its checksum. Only `deliver` makes a report count as delivered, and it's then pruned.
- Among handsets that meet at random, a report does arrive, and none hears of a false arrival.
- The largest inputs are a 50 MB report, 1,000 reports, 100,000 acknowledgments, 10,000 conflicts,
  and a report in 100,000 fragments, or 50,000 that overlap.

## Formats

A *number* is an unsigned LEB128 varint of up to 64 bits, and a *name* is its size as a number and
then its UTF-8. An *envelope* is a tag byte, the body's size as a number, the body, and the body's
CRC-32 in four big-endian bytes.

A **transfer** is any number of envelopes with the tags `F` and `R`. An `F` holds one fragment:

| Field | Form |
|-|-|
| The addressee, only if there is one | a zero byte and a name |
| The handset that the report started from, and the report's name | two names |
| The report's size, and its expiry in seconds since 1970 | two numbers |
| The report's checksum | the first 8 bytes of the SHA-256 of its contents |
| The offset in the original report | a number |
| The route so far: each handset after the origin, up to the sender | a number, and that many names |
| The report's bytes from that offset | the rest, at least one byte |

The rows through the checksum are the report's *header*, and its **id** is the first 8 bytes of
their SHA-256. An `R` is an **acknowledgment**, and holds just the header of an addressed report.

A **summary** is three envelopes, in this order:
- `T` holds one number: the writer's time in whole seconds since 1970, or 0 if its clock is earlier.
- `K` holds the writer's name, and then the id of each live report that it knows to be acknowledged,
  in `status`'s order.
- `S` has, for each live report of which it has a byte, the id, the number of ranges, and each range
  in ascending order, as two numbers: its first offset, and the one after its last.

Older handsets write `T` and `S`, or `S` alone, and both forms are still read. Any other arrangement
is damage.
