#!/usr/bin/env python3
"""Runs the built program on large inputs, which are written here from README.md's formats."""
import hashlib
import os
import random
import subprocess
import time
import zlib
from pathlib import Path

EXPIRY = 253_402_300_799
rng = random.Random(17)


def patrol(*arguments, given=b"", exit_code=0):
    start = time.monotonic()
    run = subprocess.run([os.environ["PROGRAM"], *arguments], input=given, stdout=subprocess.PIPE)
    assert run.returncode == exit_code, (arguments, run.returncode)
    print(f"{time.monotonic() - start:.2f} s:", *arguments)
    return run.stdout


def varint(number):
    return bytes([number]) if number < 128 else bytes([128 + number % 128]) + varint(number // 128)


def sized(data):
    return varint(len(data)) + data


def report_header(name, contents, to=None):
    address = b"\0" + sized(to) if to else b""
    checksum = hashlib.sha256(contents).digest()[:8]
    return address + sized(b"camp") + sized(name) + varint(len(contents)) + varint(EXPIRY) + checksum


def id_of(header):
    return hashlib.sha256(header).digest()[:8]


def envelope(tag, body):
    return tag + sized(body) + zlib.crc32(body).to_bytes(4, "big")


def fragment(header, offset, carrier, data):
    return envelope(b"F", header + varint(offset) + varint(1) + sized(carrier) + data)


def relay(sender, allowance):
    """Passes everything on to a new handset, and returns the reports that it delivers."""
    receiver = f"{sender}-peer"
    patrol(receiver, "init", "peer")
    for _ in range(10):
        summary = patrol(receiver, "summary", "-o", "-")
        transfer = patrol(sender, "send", "-", "-a", str(allowance), "-o", "-", given=summary)
        assert len(transfer) <= allowance
        if not transfer:
            patrol(receiver, "deliver", f"{sender}-inbox")
            return sorted(path.read_bytes() for path in Path(f"{sender}-inbox").iterdir())
        patrol(receiver, "receive", "-", given=transfer)
    raise AssertionError("the sender never ran out of things to send")


def one_large_report_with_the_longest_names():
    contents = rng.randbytes(50_000_000)
    Path("video").write_bytes(contents)
    patrol("large", "init", "c" * 100)
    patrol("large", "add", "video", "--name", "v" * 100)
    assert relay("large", 20_000_000) == [contents]


def many_overlapping_fragments_in_any_order():
    contents = rng.randbytes(1_000_000)
    header = report_header(b"photo", contents)
    fragments = [
        fragment(header, at, b"r%d" % rng.randrange(50), contents[at : at + rng.randint(20, 60)])
        for at in range(0, len(contents), 20)
    ]
    rng.shuffle(fragments)
    patrol("shuffled", "init", "asha")
    patrol("shuffled", "receive", "-", given=b"".join(fragments))
    assert relay("shuffled", 1_000_000) == [contents]


def processor_seconds():
    times = os.times()
    return times.children_user + times.children_system


def fragments_in_each_order(count, step, overlap, routes):
    """With two routes no neighbors join, and with one they all do."""
    contents = rng.randbytes(count * step)
    header = report_header(b"photo", contents)
    ascending = [
        fragment(header, at, b"r%d" % (at // step % routes), contents[at : at + step + overlap])
        for at in range(0, len(contents), step)
    ]
    orders = {
        "ascending": ascending,
        "descending": ascending[::-1],
        "shuffled": rng.sample(ascending, len(ascending)),
    }
    seconds = {}
    for order, fragments in orders.items():
        store = f"{order}-{step}-{overlap}-{routes}"
        patrol(store, "init", "asha")
        start = processor_seconds()
        patrol(store, "receive", "-", given=b"".join(fragments))
        seconds[order] = processor_seconds() - start
        assert relay(store, len(contents)) == [contents]
        subprocess.run(["rm", "-r", store, f"{store}-peer", f"{store}-inbox"], check=True)

    # Merged in the order that they come, descending fragments take over 30 times as long.
    assert max(seconds.values()) < 8 * seconds["ascending"] + 0.3, seconds


def large_overlapping_fragments_in_descending_order():
    contents = rng.randbytes(50_000_000)
    header = report_header(b"video", contents)
    transfer = b"".join(
        fragment(header, at, b"r", contents[at : at + 1001])
        for at in reversed(range(0, len(contents), 1000))
    )
    patrol("chain", "init", "asha")
    start = processor_seconds()
    patrol("chain", "receive", "-", given=transfer)
    assert processor_seconds() - start < 20

    review = patrol("chain", "review", id_of(header).hex())
    assert review.splitlines()[1:] == [
        b"  bytes 0-49999999 by camp > r > asha",
        b"the stored bytes match the report's checksum",
    ]


def a_whole_right_copy_among_many_wrong_conflicts():
    contents = b"a" * 50_000_000
    header = report_header(b"video", contents)
    report_id = id_of(header).hex()
    fragments = [fragment(header, 0, b"r", b"b" + contents[2:]), fragment(header, 0, b"r", contents)]
    fragments += [fragment(header, at, b"r", b"c") for at in range(10_000)]
    patrol("disputed", "init", "asha")
    patrol("disputed", "receive", "-", given=b"".join(fragments), exit_code=3)
    assert patrol("disputed", "review", report_id).count(b"the incoming bytes match") == 1
    patrol("disputed", "settle", report_id, "1", "--keep", "stored", exit_code=1)
    settled = patrol("disputed", "settle", report_id, "1", "--keep", "incoming")
    assert settled.endswith(b"the stored bytes match the report's checksum\n")


def a_right_copy_divided_into_many_conflicts():
    contents = b"a" * 50_000_000
    header = report_header(b"video", contents)
    report_id = id_of(header).hex()
    fragments = [fragment(header, 0, b"r", (b"b" + contents[:4999]) * 10_000)]
    offsets = reversed(range(0, len(contents), 5000))
    fragments += [fragment(header, at, b"s", contents[at : at + 5000]) for at in offsets]
    patrol("mended", "init", "asha")
    patrol("mended", "receive", "-", given=b"".join(fragments), exit_code=3)

    # Checking the whole report again for each conflict would take minutes.
    start = processor_seconds()
    assert patrol("mended", "review", report_id).count(b"the incoming bytes match") == 10_000
    patrol("mended", "settle", report_id, "1", "--keep", "stored", exit_code=1)
    settled = patrol("mended", "settle", report_id, "1", "--keep", "incoming")
    assert settled.count(b"the incoming bytes match") == 9_999
    assert processor_seconds() - start < 30


def many_reports():
    reports = [b"sighting %d" % number for number in range(1000)]
    transfer = b"".join(fragment(report_header(b"log", text), 0, b"r", text) for text in reports)
    patrol("many", "init", "asha")
    patrol("many", "receive", "-", given=transfer)
    assert relay("many", 30_000) == sorted(reports)

    at_expiry = envelope(b"T", varint(EXPIRY)) + envelope(b"S", b"")
    assert patrol("many", "send", "-", "-a", "30000", "-o", "-", given=at_expiry) == b""


def a_large_addressed_report():
    contents = rng.randbytes(50_000_000)
    Path("film").write_bytes(contents)
    patrol("addressed", "init", "camp")
    patrol("addressed", "add", "film", "--to", "peer")
    assert relay("addressed", 20_000_000) == [contents]

    summary = patrol("addressed", "summary", "-o", "-")
    word = patrol("addressed-peer", "send", "-", "-a", "100", "-o", "-", given=summary)
    assert patrol("addressed", "receive", "-", given=word).endswith(b"bytes, acknowledged\n")


def many_acknowledgments():
    headers = [report_header(b"log", b"%d" % number, b"b" * 100) for number in range(100_000)]
    words = [envelope(b"R", header) for header in headers]
    ids = [id_of(header) for header in headers]
    patrol("told", "init", "asha")
    start = processor_seconds()
    assert patrol("told", "receive", "-", given=b"".join(words)).count(b"\n") == len(words)
    assert patrol("told", "status").count(b"acknowledged") == len(words)
    assert patrol("told", "summary", "-o", "-").endswith(
        envelope(b"K", sized(b"asha") + b"".join(ids)) + envelope(b"S", b"")
    )

    listing_half = envelope(b"K", sized(b"bala") + b"".join(ids[::2]))
    summary = envelope(b"T", varint(0)) + listing_half + envelope(b"S", b"")
    transfer = patrol("told", "send", "-", "-a", "50000000", "-o", "-", given=summary)
    assert transfer == b"".join(words[1::2])
    assert processor_seconds() - start < 20


def a_large_report_in_small_fragments():
    contents = rng.randbytes(50_000_000)
    header = report_header(b"video", contents)
    patrol("divided", "init", "asha")
    patrol("divided", "receive", "-", given=envelope(b"F", header + varint(0) + varint(0) + contents))
    patrol("divided-peer", "init", "peer")
    summary = patrol("divided-peer", "summary", "-o", "-")

    def send(size, allowance):
        options = ["-a", str(allowance), "--fragment-size", str(size), "-o", "-"]
        return patrol("divided", "send", "-", *options, given=summary)

    def parts(size, end):
        offsets = range(0, end, size)
        return b"".join(fragment(header, at, b"asha", contents[at : at + size]) for at in offsets)

    # Dividing the whole report, and not just what fits, would make 50 million fragments.
    start = processor_seconds()
    brief = parts(1, 1000)
    assert send(1, len(brief)) == brief
    assert processor_seconds() - start < 5

    transfer = send(500, 2 * len(contents))
    assert transfer == parts(500, len(contents))
    broken_off = patrol("divided-peer", "receive", "-", given=transfer[:-1], exit_code=3)
    assert broken_off.endswith(b" 49999500/50000000 bytes, partial\n")
    assert processor_seconds() - start < 20


one_large_report_with_the_longest_names()
many_overlapping_fragments_in_any_order()
for routes in (2, 1):
    fragments_in_each_order(count=100_000, step=20, overlap=0, routes=routes)
    for overlap in (0, 1, 1500):
        fragments_in_each_order(count=20_000, step=1000, overlap=overlap, routes=routes)
large_overlapping_fragments_in_descending_order()
a_whole_right_copy_among_many_wrong_conflicts()
a_right_copy_divided_into_many_conflicts()
many_reports()
a_large_addressed_report()
many_acknowledgments()
a_large_report_in_small_fragments()
