# Reviews

## 2027-01-08, of d478551

Tried on the built program:
- 9,000 random contacts among four handsets, against a separate model, with addressees, fragment
  sizes, breaks, repeats and discards, and with reports that hold a transfer or a store.
- Odd sizes, allowances, expiries and names. Linked, missing and damaged stores, the wrong kind of
  file for each input, and a handset piped into itself.
- 20 runs of `receive` at once, four of `deliver`, and kills during `receive`.
- A contact that ends by a closed pipe, a hang-up, a reset or a signal.
- 50 MB in fragments down to size 16, README.md's examples, and the gaps that are listed below.

### Bug: if the link drops with a read error, `receive` loses the whole transfer

Input: a transfer that `receive` reads from a serial line, which then hangs up.

```sh
patrol camp.store init camp; patrol gate.store init gate
seq 1 100 > census.txt; patrol camp.store add census.txt
patrol gate.store summary -o - | patrol camp.store send - -a 900 --fragment-size 100 -o transfer
python3 - <<'END'
import os, pty, subprocess, time, tty
radio, port = pty.openpty(); tty.setraw(port)
run = subprocess.Popen(["patrol", "gate.store", "receive", "-"], stdin=port)
os.write(radio, open("transfer", "rb").read()[:350])
time.sleep(1); os.close(radio); print(run.wait())
END
patrol gate.store status
```

Right answer: `200/292 bytes, partial`, a warning and exit code 3, as when the same 350 bytes come
through a pipe. Two whole fragments had arrived. The ticket and rule 16 of NOTES.md say that
wherever a transfer breaks off, at most the fragment size is lost, and README.md says that what came
before a cut is kept.

What it did: printed `"standard input": the system reported an error`, exited with 1, and left
`gate has 0 reports`. Nothing is kept even if all 412 bytes came before the hang-up. It's the same
with the device's path in place of `-`, and with a TCP connection that's reset. The sender still has
the report, but over a link whose contacts always end this way, it never gets through.

### For the owner to decide

Each was seen, and none is counted as a bug. All but the last two are in README.md or NOTES.md.

1. **`--fragment-size` takes away the protection of a right copy.** Asha has `tiger at gate 9`, the
   wrong start of `tiger at gate 4, ref 250742`. If the right copy comes undivided,
   `settle --keep stored` is refused. At size 16, there's no hint and it succeeds. She then passes
   the wrong bytes to the addressee, where the report ends as `held (checksum)`.
2. **`prune` removes a report that was acknowledged but never delivered.** It says only
   `removed 1 expired report`, while the camp may have been told that it arrived.
3. **One wrong byte stops `deliver` of a complete report** that matches its checksum, until someone
   settles it. It stays acknowledged, so the camp has no reason to send it another way.
4. **Anyone can stop an addressed report from spreading,** with an `R` made from its header. The camp
   then shows `acknowledged`, and gives the report to no other carrier.
5. **Two reports with one id took 35 s to make.** Add a file of just `tiger` at `camp`, with
   `--expires 9999-12-31T23:59:59Z`, as `flgfmnhcmjifjjel` and as `gkaghmacgoebebll`. A peer that has
   the first is never sent the second, and `send` says that 0 bytes are left.
6. **A peer whose clock is far ahead is sent nothing.** `send` does say so, but exits with 0.
7. **One flipped bit in the first fragment loses all the good ones after it,** at any fragment size.
8. **One flipped bit in a store puts all its reports out of reach,** and `-o` will then replace it.
9. **Small fragments make the slow shapes easier to reach.** `receive` took 31 s for 40 MB at size 16
   in front of 10,000 stored pieces, and 5 s at size 100. With 5 MB of wrong bytes stored, a copy at
   size 16 took 33 s, and settling one of its conflicts took 32 s.
10. **Stopping `receive -` keeps nothing.** If a link goes silent without closing, `receive` waits,
    and Ctrl-C, SIGTERM or SIGHUP loses every fragment that had arrived. Should rule 16 cover that?
11. **Runs of `deliver` at once give false warnings.** Each says `couldn't deliver …: it already
    exists` of files that another has just written, and exits with 3. All the files were right.
