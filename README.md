# patrol

Carries field reports between camps on rangers' handsets, which meet only briefly. It divides
reports to fit each contact's byte allowance, and puts them back together however the carriers
have split them.

Build it with `stet build -o tmp/patrol`, and put that on your PATH.

## A report's journey

Each handset has one store file. In a contact, the receiver writes a `summary` of what it has, the
sender answers with `send`, and the receiver merges that with `receive`. Moving those files over
the radio is up to you.

```sh
for name in camp asha bala base; do patrol $name.store init $name; done
seq 1 100 > census.txt
id=$(patrol camp.store add census.txt)

# Asha passes the camp, with time for 200 bytes.
patrol asha.store summary -o asha.summary
patrol camp.store send asha.summary --allowance 200 -o transfer
patrol asha.store receive transfer

# With - for standard input and output, a contact is one pipeline.
meet() {
  patrol $2.store summary -o - | patrol $1.store send - -a $3 -o - | patrol $2.store receive -
}
meet camp bala 500
meet asha base 120
meet bala base 300

patrol base.store review $id
patrol base.store deliver inbox
cmp census.txt inbox/$id-camp-census.txt
```

`review` shows how each part came:

      bytes 0-75 by camp > asha > base
      bytes 76-291 by camp > bala > base

## Commands

Each begins with `patrol STORE`.

| Command | What it does |
|-|-|
| `init HANDSET` | Creates the store. |
| `add FILE [--name NAME] [--expires TIME]` | Starts a report, and prints its id. It expires in 7 days, or at a time such as `2030-06-04T08:00:00Z`. |
| `summary -o FILE` | Writes this handset's receipt summary. |
| `send SUMMARY -a BYTES -o FILE` | Writes a transfer of what the peer lacks, earliest expiry first. It's empty if nothing is needed or nothing fits. |
| `receive TRANSFER` | Merges a transfer. If it's damaged or cut short, the fragments before the damage are kept. |
| `deliver FOLDER` | Writes each complete report to `FOLDER/ID-ORIGIN-NAME`, and prints the new names. |
| `status` | Lists the reports. |
| `review ID` | Shows a report's pieces and routes, and both sides of each conflict. |
| `settle ID N --keep stored\|incoming` | Decides conflict N, and lists those that are left, numbered afresh. |
| `discard ID` | Forgets a report, so that peers send it again. |
| `prune` | Forgets expired reports that aren't held. Run `deliver` first if you want them. |

A report is *held* if two of its fragments disagree where they overlap, or if all its bytes have
arrived and fail its checksum. It's then neither delivered nor passed on. Settle its conflicts, or
discard it.

The exit code is 0 for success, 1 for a failure and 2 for a wrong command line. It's 3 if `receive`
or `deliver` did what it could, but met a held report, a damaged transfer or a file that it
couldn't write.

The checksums catch accidents. Nothing is encrypted or signed.

## What's proved and what's tested

Proved:
- What `send` writes is never larger than the allowance, headers included.
- No fragment that's chosen for a transfer has a byte that the peer's summary confirms, or belongs
  to a report that has expired or has a conflict.
- Each chosen fragment is a part of a stored one, with the same bytes at the same offsets, and the
  same route.
- Merging a fragment into its report never loses, moves or changes a stored byte, and stores each
  byte once. A fragment that agrees with the stored bytes is merged in full. Any other is kept as a
  conflict, which no later fragment can remove.
- A report is delivered only if it has no conflict, is of its full size, and matches its checksum.
- Pruning keeps every report that hasn't expired, or that has a conflict.

Only tested:
- Transfers, summaries and stores read back as they were written, and damage to them is noticed.
- A summary confirms just what the handset has, and a received fragment goes to its own report,
  with the right route.
- A transfer uses its allowance, and a report that's relayed at random does arrive and is delivered.
- A report that fails its checksum isn't passed on or pruned.
- Reviewing, settling and discarding.
- The store survives a kill, a power loss, a failing disk and two commands at once.
- A 50 MB report, a report in 50,000 shuffled fragments, and 1,000 reports. Each command holds the
  whole store in memory.

## Formats

A *number* is an unsigned LEB128 varint, and a *name* is its size as a number and then its UTF-8.
An *envelope* is a tag byte, the body's size as a number, the body, and the body's CRC-32 in four
big-endian bytes.

A **transfer** is any number of envelopes with the tag `F`, each holding one fragment:

| Field | Form |
|-|-|
| The handset that the report started from, and the report's name | two names |
| The report's size, and its expiry in seconds since 1970 | two numbers |
| The report's checksum | the first 8 bytes of the SHA-256 of its contents |
| The offset in the original report | a number |
| The route so far: each handset after the origin, up to the sender | a number, and that many names |
| The report's bytes from that offset | the rest, at least one byte |

A report's **id** is the first 8 bytes of the SHA-256 of the first three rows.

A **summary** is one envelope with the tag `S`. For each report it has the id, the number of ranges,
and each range in ascending order, as two numbers: its first offset, and the one after its last.
