# Reviews

## 2027-01-08, of d478551

Tried on the built program:
- 9,000 random contacts among four handsets, against a separate model, with addressees, fragment
  sizes, breaks, repeats and discards, and with reports that hold a transfer or a store.
- Odd sizes, allowances, expiries and names. Linked, missing and damaged stores, the wrong kind of
  file for each input, and a handset piped into itself.
- 20 runs of `receive` at once, four of `deliver`, and kills during `receive`.
- A contact that ends by a closed pipe, a hang-up, a reset or a signal.
- 50 MB in fragments down to size 16, README.md's examples, and the gaps that are listed below.

### Bug: if the link drops with a read error, `receive` loses the whole transfer

Input: a transfer that `receive` reads from a serial line, which then hangs up.

```sh
patrol camp.store init camp; patrol gate.store init gate
seq 1 100 > census.txt; patrol camp.store add census.txt
patrol gate.store summary -o - | patrol camp.store send - -a 900 --fragment-size 100 -o transfer
python3 - <<'END'
import os, pty, subprocess, time, tty
radio, port = pty.openpty(); tty.setraw(port)
run = subprocess.Popen(["patrol", "gate.store", "receive", "-"], stdin=port)
os.write(radio, open("transfer", "rb").read()[:350])
time.sleep(1); os.close(radio); print(run.wait())
END
patrol gate.store status
```

Right answer: `200/292 bytes, partial`, a warning and exit code 3, as when the same 350 bytes come
through a pipe. Two whole fragments had arrived. The ticket and rule 16 of NOTES.md say that
wherever a transfer breaks off, at most the fragment size is lost, and README.md says that what came
before a cut is kept.

What it did: printed `"standard input": the system reported an error`, exited with 1, and left
`gate has 0 reports`. Nothing is kept even if all 412 bytes came before the hang-up. It's the same
with the device's path in place of `-`, and with a TCP connection that's reset. The sender still has
the report, but over a link whose contacts always end this way, it never gets through.

### For the owner to decide

Each was seen, and none is counted as a bug. All but the last two are in README.md or NOTES.md.

1. **`--fragment-size` takes away the protection of a right copy.** Asha has `tiger at gate 9`, the
   wrong start of `tiger at gate 4, ref 250742`. If the right copy comes undivided,
   `settle --keep stored` is refused. At size 16, there's no hint and it succeeds. She then passes
   the wrong bytes to the addressee, where the report ends as `held (checksum)`.
2. **`prune` removes a report that was acknowledged but never delivered.** It says only
   `removed 1 expired report`, while the camp may have been told that it arrived.
3. **One wrong byte stops `deliver` of a complete report** that matches its checksum, until someone
   settles it. It stays acknowledged, so the camp has no reason to send it another way.
4. **Anyone can stop an addressed report from spreading,** with an `R` made from its header. The camp
   then shows `acknowledged`, and gives the report to no other carrier.
5. **Two reports with one id took 35 s to make.** Add a file of just `tiger` at `camp`, with
   `--expires 9999-12-31T23:59:59Z`, as `flgfmnhcmjifjjel` and as `gkaghmacgoebebll`. A peer that has
   the first is never sent the second, and `send` says that 0 bytes are left.
6. **A peer whose clock is far ahead is sent nothing.** `send` does say so, but exits with 0.
7. **One flipped bit in the first fragment loses all the good ones after it,** at any fragment size.
8. **One flipped bit in a store puts all its reports out of reach,** and `-o` will then replace it.
9. **Small fragments make the slow shapes easier to reach.** `receive` took 31 s for 40 MB at size 16
   in front of 10,000 stored pieces, and 5 s at size 100. With 5 MB of wrong bytes stored, a copy at
   size 16 took 33 s, and settling one of its conflicts took 32 s.
10. **Stopping `receive -` keeps nothing.** If a link goes silent without closing, `receive` waits,
    and Ctrl-C, SIGTERM or SIGHUP loses every fragment that had arrived. Should rule 16 cover that?
11. **Runs of `deliver` at once give false warnings.** Each says `couldn't deliver …: it already
    exists` of files that another has just written, and exits with 3. All the files were right.

## 2027-01-08, of 47f3f7f

The code is the same as above, and that review's bug is still there. Tried on the built program:
- 4,000 random contacts among builds of this version and five earlier ones, with stores upgraded
  along the way. Without `--fragment-size`, all 729 transfers matched the last version's exactly.
- 10,000 random arrivals and settlings, against a separate model of refusals, routes and
  acknowledgments.
- 4,500 stores, transfers and summaries with random changes under good CRCs, and numbers up to 2^64.
  None caused a panic or a hang.
- Sending to a serial line, and reading from one that times out, each played by a pseudo-terminal.
  Named and non-blocking pipes, closed and full standard streams, and a limit on a file's size.
- Names in Indian scripts, paths that aren't UTF-8, and expiries with an offset or a leap second.
- 100 runs of `add` and `prune` at once, half of them through a link to the store.
- A 2.2 GB report from `add` to `deliver`, which took under 15 s a command, and delivering 40,000
  reports, which took 6 s.

I didn't try a change of a handset's own clock.

### Bug: given a serial line by its path, `receive` misses the end of its input and keeps nothing

Input: a whole, undamaged transfer on a serial line that's set to end its input after a second of
silence. Unlike in the bug above, the line doesn't hang up, and there's no error.

```sh
patrol camp.store init camp; patrol gate.store init gate
seq 1 100 > census.txt; patrol camp.store add census.txt
patrol gate.store summary -o - | patrol camp.store send - -a 900 --fragment-size 100 -o transfer
python3 - <<'END'
import os, pty, subprocess, time
radio, port = pty.openpty()
subprocess.run("stty raw -echo min 0 time 10".split(), stdin=port)
run = subprocess.Popen(["timeout", "20", "patrol", "gate.store", "receive", os.ttyname(port)])
time.sleep(0.3); os.write(radio, open("transfer", "rb").read()); print(run.wait())
END
patrol gate.store status
```

Right answer: `292/292 bytes, complete` and exit code 0 after about a second, since README.md says
that `receive` merges a transfer. That's what both `receive - < DEVICE` and
`cat DEVICE | patrol gate.store receive -` do with the same line and bytes. So it isn't question 10
above, where the input never ends.

What it did: printed nothing, waited until `timeout` stopped it (two minutes, in my longest try),
and left `gate has 0 reports`. Every byte that had arrived was lost, against rule 16 of NOTES.md,
though the sender still has the report. `send DEVICE` waits in the same way on a summary that
`send - < DEVICE` answers.

### For the owner to decide

Each was seen, and none is counted as a bug. All but the last two follow from README.md or NOTES.md.

12. **An older handset can't pass anything to an updated one.** Its `send` exits with 1, and calls
    the summary damaged. If the base is updated first, it gets no reports until a carrier is too.
    Going back may not be possible: after a `prune` that removed nothing, the older version refused
    its store.
13. **A mistyped addressee goes unnoticed.** With `--to Base`, the handset `base` shows the alert as
    `complete`, and `deliver` writes nothing, says nothing and exits with 0.
14. **Repeating a `settle` decides another conflict.** Conflicts are numbered afresh, so a second
    `settle ID 1 --keep stored` dropped what had been conflict 2, the right `gate 4`, and lifted the
    hold on the wrong `gate 9`.
15. **An alert waits behind an earlier, larger report.** With default expiries, each 900-byte contact
    with a carrier went wholly on a 1 MB file, and none of it on a 16-byte alert to the base. At that
    rate the alert waits over 1,000 contacts, unless it's made to expire first.
16. **A camp isn't told that its report is held at the addressee.** With `held (checksum)` there, the
    camp's `send` to it says `0 left to send`, and doesn't offer its right copy.
17. **A second handset with the addressee's name stops the report.** The camp shows `acknowledged`,
    and gives the next carrier only the acknowledgment.
18. **Repeats make duplicates.** The same `add` a second later starts a second report, and `deliver`
    writes a report again once its file has been moved out of the inbox.
19. **A divided right copy can be dropped when the stored side is whole, too.** README.md warns only
    of a partial one. Store `tiger at gate 9, ref 250749`, and receive the right
    `tiger at gate 4, ref 250742` at size 16. `review` doesn't say that the stored bytes fail the
    checksum, and `settle ID 1 --keep stored` succeeds. Both sides of the last conflict are then
    refused.
20. **A serial line has to be in raw mode, and nothing says so.** Otherwise the line adds a carriage
    return to each line feed. An allowance of 200,000 put 200,766 bytes on it, and `send` exited
    with 0.
