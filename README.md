# patrol

Carries field reports between camps on rangers' handsets, which meet only briefly. It divides
reports to fit each contact's byte allowance, and puts them back together however the carriers
have split them.

Build it with `stet build -o tmp/patrol`, and put that on your PATH.

## A report's journey

Each handset has one store file. In a contact, the receiver writes a `summary` of what it has, the
sender answers with `send`, and the receiver merges that with `receive`. Moving those files over
the radio is up to you.

```sh
for name in camp asha bala base; do patrol $name.store init $name; done
seq 1 100 > census.txt
id=$(patrol camp.store add census.txt)

# Asha passes the camp, with time for 200 bytes.
patrol asha.store summary -o asha.summary
patrol camp.store send asha.summary --allowance 200 -o transfer
patrol asha.store receive transfer

# With - for standard input and output, a contact is one pipeline.
meet() {
  patrol $2.store summary -o - | patrol $1.store send - -a $3 -o - | patrol $2.store receive -
}
meet camp bala 500
meet asha base 120
meet bala base 300

patrol base.store review $id
patrol base.store deliver inbox
cmp census.txt inbox/$id-camp-census.txt
```

`review` shows how each part came:

      bytes 0-75 by camp > asha > base
      bytes 76-291 by camp > bala > base

## Commands

Each begins with `patrol STORE`.

| Command | What it does |
|-|-|
| `init HANDSET` | Creates the store. |
| `add FILE [--name NAME] [--expires TIME]` | Starts a report, and prints its id. It expires in 7 days, or at a time such as `2030-06-04T08:00:00Z`. |
| `summary -o FILE` | Writes this handset's receipt summary. |
| `send SUMMARY -a BYTES -o FILE` | Writes a transfer of what the peer lacks, earliest expiry first. It's empty if nothing is needed or nothing fits. |
| `receive TRANSFER` | Merges a transfer. If it's damaged or cut short, the fragments before the damage are kept. |
| `deliver FOLDER` | Writes each complete report to `FOLDER/ID-ORIGIN-NAME`, and prints the new names. |
| `status` | Lists the reports. |
| `review ID` | Shows a report's pieces and routes, and both sides of each conflict. |
| `settle ID N --keep stored\|incoming` | Decides conflict N, and lists those that are left, numbered afresh. |
| `discard ID` | Forgets a report, so that peers send it again. |
| `prune` | Forgets expired reports that aren't held. Run `deliver` first if you want them. |

A report is *held* if two of its fragments disagree where they overlap, or if all its bytes have
arrived and fail its checksum. It's then neither delivered nor passed on. Settle its conflicts, or
discard it. If `settle` refuses the side that you know is right, the report has wrong bytes
elsewhere too, so settle its other conflicts first, or discard it.

If a conflict's incoming side is the whole report and matches the checksum, and the stored bytes
don't, `review` says so, and `settle` refuses to keep the stored side. The report is still held
until someone settles it.

Handsets' clocks needn't agree. A summary carries its writer's time, and `send` leaves out any report
that has expired by that time or by its own clock. It says on standard error how many have expired
only "by the peer's clock", and still exits with 0. The peer's time is never stored.

The exit code is 0 for success, 1 for a failure and 2 for a wrong command line. It's 3 if `add`,
`receive` or `deliver` did what it could, but met a held report, a damaged transfer or a file that
it couldn't write.

The checksums catch accidents. Nothing is encrypted or signed, and camps are trusted not to forge
ids. Two reports with one id take under a minute to make on purpose, and a handset that has one is
then never sent the other. Matching someone else's report is far harder.

## What's proved and what's tested

Proved, of sending:
- What `send` writes is never larger than the allowance, headers included.
- Read as `receive` reads it, it has no byte that the peer's summary confirms, and nothing of a
  report that's held, or has expired by the sender's clock or the summary's time. Each of its
  fragments is a part of a stored one, with the same bytes at the same offsets, and the same route.
- Any other byte that the sender has merged is left out only if it and a header wouldn't fit in what
  remains of the allowance.
- A summary confirms just the merged bytes of each live report, and never a byte that the handset
  lacks.
- `summary` writes the handset's time, so the answer to it has no report that had expired by that
  handset's clock at that moment.
- Transfers and summaries that arrive undamaged read back as they were written.

Of receiving and delivering:
- Each live fragment of a transfer goes to its own report. It's merged in full if it agrees with the
  stored bytes, and otherwise kept as a conflict, which no later fragment can remove.
- Receiving never loses, moves, changes or invents a byte, stores each byte once, and leaves the
  other reports as they were.
- A report is held just when it has a conflict, or is whole and fails its checksum. It's delivered
  only if it's whole and isn't held.

Of removing:
- Settling keeps every stored byte, except that keeping the incoming side puts that piece's bytes in
  their place. Each other conflict stays if it still disagrees, and is merged if it doesn't.
- If a handset has a whole copy that matches the checksum, as its stored bytes or as one conflict's
  incoming side, it still has one after any settling.
- Settling advises the other side only if that side is whole and matches the checksum. If it advises
  the incoming side, keeping that side succeeds.
- Settling and discarding leave the other reports as they were.
- Pruning removes just the reports that have expired and aren't held, and leaves the rest as they
  were.

Where the proofs stop:
- A summary names a report by its 64-bit id. If two reports share an id, which can be arranged on
  purpose, the bytes of one are confirmed for both. Likewise, only a 64-bit checksum says that a
  delivered report is what the camp wrote.
- They begin with what was read, and end with what's handed over to be written or saved. They assume
  the claims of Stet's libraries, and don't rule out a panic or running out of memory.

Checked at run time: each envelope's CRC, and that no fragment or stored piece runs past its
report's end.

Only tested:
- The commands' own work: reading the command line, finding a report by its id, passing the right
  store and time to the proved code, files and pipes, and all that's printed, including `review`.
- A store reads back as it was written, and damage to a store, a transfer or a summary is noticed,
  unless a transfer is cut exactly between fragments.
- `-o` never replaces a store. It's proved to check first, but recognizing one is only tested.
- Merging and settling keep each byte's route, and where a transfer's fragments overlap, the first
  one counts.
- A transfer goes by earliest expiry and has no byte twice, and a report that's relayed at random
  does arrive and is delivered.
- A transfer, and the count of bytes left, are just what they'd be with the expired reports gone.
- `settle` refuses a choice only if it would lose a copy that matches the checksum, or leave a whole
  report that doesn't.
- The store survives a kill, a power loss, a failing disk and two commands at once.
- A 50 MB report, 1,000 reports, a report in 50,000 shuffled fragments that overlap, and one in
  100,000 that don't, or 20,000 that do, in ascending, descending and shuffled order.

Each command holds the whole store in memory. With 100,000 fragments, `receive` usually takes about
0.1 s. Three shapes take time that grows with the square of their number, which is 1 to 4 s at that
size: fragments that fill gaps between stored ones, a descending chain of overlaps that came by
different routes, and conflicts. So several hundred thousand pieces may be slow: at 400,000, those
shapes take from 13 s to over 40 s.

## Formats

A *number* is an unsigned LEB128 varint of up to 64 bits, and a *name* is its size as a number and
then its UTF-8. An *envelope* is a tag byte, the body's size as a number, the body, and the body's
CRC-32 in four big-endian bytes.

A **transfer** is any number of envelopes with the tag `F`, each holding one fragment:

| Field | Form |
|-|-|
| The handset that the report started from, and the report's name | two names |
| The report's size, and its expiry in seconds since 1970 | two numbers |
| The report's checksum | the first 8 bytes of the SHA-256 of its contents |
| The offset in the original report | a number |
| The route so far: each handset after the origin, up to the sender | a number, and that many names |
| The report's bytes from that offset | the rest, at least one byte |

A report's **id** is the first 8 bytes of the SHA-256 of the first three rows.

A **summary** is two envelopes, in this order:
- `T` holds one number: the writer's time in whole seconds since 1970, or 0 if its clock is earlier.
  A summary without it, as older handsets write, is still read. They refuse one that has it.
- `S` has, for each report, the id, the number of ranges, and each range in ascending order, as two
  numbers: its first offset, and the one after its last.
