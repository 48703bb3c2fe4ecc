// Whole contacts, compared with bytes that don't come from the program's encoder.
import server/scenarios { CommandResult, main_host, read_file, run_command, write_file }
import ../main { with_machine }
import ./by_hand { Header, acknowledgment, fragment, no_receipts, receipt, time, writer }
import ./helpers { patrol, refusal }

// No handset here has a byte of this report, but they pass on its acknowledgment.
const photo: Header = Header {
  to: "sarhi",
  origin: "mukki",
  name: "photo",
  size: 120,
  expiry: 4_042_294_344,
  checksum: 0x3b7e130c2bdfad5c,
}

const photo_id: u64 = 0x5d0555060b6f0750
const photo_acknowledgment: List<u8> = acknowledgment(photo, crc: 0x22730f7d)

const summary_time: List<u8> = time(1_700_003_925, crc: 0x5a6c7569)

const base_summary: List<u8> =
  summary_time + writer("base-camp", acknowledged: [], crc: 0x2d73687d) + no_receipts

test "acknowledgments and addressed reports, byte for byte" with scenarios {
  alert = Header {
    to: "base-camp",
    origin: "camp",
    name: "alert",
    size: 26,
    expiry: 4_040_197_192,
    checksum: 0x025e0b756d0a1b44,
  }

  log = Header {
    origin: "mukki",
    name: "log",
    size: 40,
    expiry: 4_038_100_040,
    checksum: 0x614a227a57415739,
  }

  from_mukki = photo_acknowledgment
    + fragment(log, 0, [], "patrol 308069: all quiet along the river", crc: 0x1f711412)

  // The base's own alert goes before the log, of which half fits.
  from_camp = photo_acknowledgment
    + fragment(alert, 0, [], "tiger at gate 4, ref 13874", crc: 0x5a27305c)
    + fragment(log, 0, ["camp"], "patrol 308069: all q", crc: 0xcdbb567e)

  // Farid has heard of the photo's arrival, and is sent word of the alert in place of its bytes.
  farid_summary =
    summary_time + writer("farid", acknowledged: [photo_id], crc: 0x3d724f15) + no_receipts
  to_farid = acknowledgment(alert, crc: 0xc5b13f56)
    + fragment(log, 0, ["camp", "base-camp"], "patrol 308069: all q", crc: 0x7226ca90)

  with_machine([("alert", "tiger at gate 4, ref 13874")], () => {
    expect patrol("camp init camp") == "" and patrol("base init base-camp") == ""
    expect patrol("camp add alert --to base-camp --expires 2098-01-10T12:59:52Z")
      == "2f9e0d7b56224429\n"
    write_file("from-mukki", from_mukki)
    expect patrol("camp receive from-mukki").lines() == [
      "5d0555060b6f0750 photo from mukki to sarhi: 0/120 bytes, acknowledged",
      "d58a6be88ad331ac log from mukki: 40/40 bytes, complete",
    ]

    write_file("receipts", base_summary)
    expect patrol("camp send receipts -a 166 -o -").bytes == from_camp
    write_file("from-camp", from_camp)
    expect patrol("base receive from-camp").lines() == [
      "5d0555060b6f0750 photo from mukki to sarhi: 0/120 bytes, acknowledged",
      "2f9e0d7b56224429 alert from camp to base-camp: 26/26 bytes, acknowledged",
      "d58a6be88ad331ac log from mukki: 20/40 bytes, partial",
    ]

    write_file("receipts", farid_summary)
    expect patrol("base send receipts -a 500 -o -").bytes == to_farid
    expect patrol("base status").lines() == [
      "base-camp has 3 reports",
      "ID                FROM   TO         NAME   BYTES  EXPIRES               STATE",
      "5d0555060b6f0750  mukki  sarhi      photo  0/120  2098-02-03T19:32:24Z  acknowledged",
      "2f9e0d7b56224429  camp   base-camp  alert  26/26  2098-01-10T12:59:52Z  acknowledged",
      "d58a6be88ad331ac  mukki  -          log    20/40  2097-12-17T06:27:20Z  partial",
    ]
  })
}

test "fragments of a given size, byte for byte" with scenarios {
  alert = Header {
    to: "base-camp",
    origin: "camp",
    name: "alert",
    size: 28,
    expiry: 4_040_197_192,
    checksum: 0x56112335145ac798,
  }

  log = Header {
    origin: "mukki",
    name: "log",
    size: 100,
    expiry: 4_038_100_040,
    checksum: 0x3130303033303938,
  }

  // Asha gets half of the log, in two pieces that came by different routes.
  to_asha = photo_acknowledgment
    + fragment(log, 0, [], "patrol 1002830, pugmarks 100211 km 20127", crc: 0x024b7f59)
    + fragment(log, 40, ["bala"], " ref 10129", crc: 0x47534f40)
    + fragment(alert, 0, [], "tiger at gate 4, ref 1050870", crc: 0x3a153f72)

  // This piece is within each size, so every peer is sent it as it is.
  by_bala = fragment(log, 40, ["bala", "asha"], " ref 10129", crc: 0xe4949a5e)

  to_base = photo_acknowledgment
    + fragment(alert, 0, ["asha"], "tiger at gate 4,", crc: 0x75692809)
    + fragment(alert, 16, ["asha"], " ref 1050870", crc: 0x52717e7c)
    + fragment(log, 0, ["asha"], "patrol 1002830, ", crc: 0x063d4c6f)
    + fragment(log, 16, ["asha"], "pugmarks 100211 ", crc: 0x221c0049)
    + fragment(log, 32, ["asha"], "km 20127", crc: 0x50093e71)
    + by_bala

  // The other two peers are older handsets, which are sent only the log.
  log_id: u64 = 0x496ec38a08c89e2f
  has_20 = receipt(log_id, 0, 20, crc: 0x09364e37)
  after_20 = fragment(log, 20, ["asha"], "arks 100211 km 2", crc: 0x317c4b51)
    + fragment(log, 36, ["asha"], "0127", crc: 0xd9b22547)
    + by_bala

  undivided = fragment(
    log,
    0,
    ["asha"],
    "patrol 1002830, pugmarks 100211 km 20127",
    crc: 0xe4bebc40,
  ) + by_bala

  with_machine([("transfer", to_asha)], () => {
    expect patrol("asha init asha") == "" and patrol("base init base-camp") == ""
    expect patrol("asha receive transfer").lines() == [
      "5d0555060b6f0750 photo from mukki to sarhi: 0/120 bytes, acknowledged",
      "496ec38a08c89e2f log from mukki: 50/100 bytes, partial",
      "6c46b061e1984826 alert from camp to base-camp: 28/28 bytes, complete",
    ]

    send_by_size = "asha send - -a 2000 -o - --fragment-size"
    expect run_command("{send_by_size} 16", input: base_summary) == CommandResult {
      stdout: to_base.utf8_lossy(),
      stderr: "6 fragments in 368 of 2000 bytes, with 0 left to send\n",
    }

    expect run_command("{send_by_size} 16", input: has_20) == CommandResult {
      stdout: after_20.utf8_lossy(),
      stderr: "3 fragments in 146 of 2000 bytes, with 0 left to send\n",
    }

    expect run_command("{send_by_size} 40", input: no_receipts) == CommandResult {
      stdout: undivided.utf8_lossy(),
      stderr: "2 fragments in 129 of 2000 bytes, with 0 left to send\n",
    }

    broken_off = run_command("base receive -", input: to_base[..301])
    expect broken_off.exit_code == 3 and broken_off.stderr.contains("cut short")
    expect broken_off.stdout.lines() == [
      "5d0555060b6f0750 photo from mukki to sarhi: 0/120 bytes, acknowledged",
      "6c46b061e1984826 alert from camp to base-camp: 28/28 bytes, acknowledged",
      "496ec38a08c89e2f log from mukki: 32/100 bytes, partial",
    ]
  })
}

test "of a mixed transfer, the base delivers what's complete and is its own or anyone's"
    with scenarios {
  expiry = 4_040_197_192
  alert = Header {
    to: "base-camp",
    origin: "camp",
    name: "alert",
    size: 25,
    expiry,
    checksum: 0x1517306f3a0c3832,
  }

  to_sarhi = Header { ..photo, size: 30, expiry, checksum: 0x6746e1a5821a3213 }
  count = Header { origin: "camp", name: "count", size: 28, expiry, checksum: 0x671a3bd88d6f1f23 }
  log = Header { origin: "mukki", name: "log", size: 27, expiry, checksum: 0x685e4d0034762860 }
  stale = Header { ..count, name: "stale", expiry: 60, checksum: 0x5f5e1011760c3430 }

  // Each report comes whole, but the count's bytes fail its checksum.
  transfer = fragment(alert, 0, [], "tiger at gate 4, ref 1891", crc: 0x0565261f)
    + fragment(to_sarhi, 0, [], "pugmarks at the ford, ref 2918", crc: 0x5f612e0b)
    + fragment(count, 0, [], "8 cubs at the ford, ref 1115", crc: 0xda981803)
    + fragment(log, 0, [], "all quiet at km 7, ref 1740", crc: 0x02664879)
    + fragment(stale, 0, [], "smoke on the ridge, ref 4710", crc: 0x5d703323)

  with_machine([("transfer", transfer)], () => {
    expect patrol("base init base-camp") == ""
    receiving = run_command("base receive transfer")
    expect receiving.exit_code == 3 and receiving.stderr.contains("held")
    expect receiving.stdout.lines() == [
      "8848f3cbcacd665c alert from camp to base-camp: 25/25 bytes, acknowledged",
      "efab707129f76beb photo from mukki to sarhi: 30/30 bytes, complete",
      "021690818e708816 count from camp: 28/28 bytes, held (checksum)",
      "5d6c72f16c65a3bb log from mukki: 27/27 bytes, complete",
      "ignored 1 expired fragment",
    ]

    (alert_file, log_file) = ("8848f3cbcacd665c-camp-alert", "5d6c72f16c65a3bb-mukki-log")
    delivering = run_command("base deliver inbox")
    expect delivering.exit_code == 3 and delivering.stderr.contains("held")
    expect delivering.stdout == "{alert_file}\n{log_file}\n"
    main_host().edit_disk(disk => {
      expect disk.files.count((path, _) => path.contains("inbox/")) == 2
    })

    expect read_file("inbox/{alert_file}") == "tiger at gate 4, ref 1891"
    expect read_file("inbox/{log_file}") == "all quiet at km 7, ref 1740"

    expect patrol("base discard 021690818e708816") == ""
    expect patrol("base deliver inbox") == ""
    expect patrol("base prune") == "removed 0 expired reports\n"
    expect run_command("base summary -o base") == refusal("the output would overwrite the store")
    expect patrol("base status").lines() == [
      "base-camp has 3 reports",
      "ID                FROM   TO         NAME   BYTES  EXPIRES               STATE",
      "8848f3cbcacd665c  camp   base-camp  alert  25/25  2098-01-10T12:59:52Z  acknowledged",
      "efab707129f76beb  mukki  sarhi      photo  30/30  2098-01-10T12:59:52Z  complete",
      "5d6c72f16c65a3bb  mukki  -          log    27/27  2098-01-10T12:59:52Z  complete",
    ]
  })
}
