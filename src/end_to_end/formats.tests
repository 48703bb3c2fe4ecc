// Whole contacts, compared with bytes that don't come from the program's encoder.
import server/scenarios { CommandResult, run_command, write_file }
import ../main { with_machine }
import ./by_hand { Header, acknowledgment, fragment, no_receipts, receipt, time, writer }
import ./helpers { patrol }

// No handset here has a byte of this report, but they pass on its acknowledgment.
const photo: Header = Header {
  to: "sarhi",
  origin: "mukki",
  name: "photo",
  size: 120,
  expiry: 4_042_294_344,
  checksum: 0x3b7e130c2bdfad5c,
}

const photo_id: u64 = 0x5d0555060b6f0750
const photo_acknowledgment: List<u8> = acknowledgment(photo, crc: 0x22730f7d)

const summary_time: List<u8> = time(1_700_003_925, crc: 0x5a6c7569)

const base_summary: List<u8> =
  summary_time + writer("base-camp", acknowledged: [], crc: 0x2d73687d) + no_receipts

test "acknowledgments and addressed reports, byte for byte" with scenarios {
  alert = Header {
    to: "base-camp",
    origin: "camp",
    name: "alert",
    size: 26,
    expiry: 4_040_197_192,
    checksum: 0x025e0b756d0a1b44,
  }

  log = Header {
    origin: "mukki",
    name: "log",
    size: 40,
    expiry: 4_038_100_040,
    checksum: 0x614a227a57415739,
  }

  from_mukki = photo_acknowledgment
    + fragment(log, 0, [], "patrol 308069: all quiet along the river", crc: 0x1f711412)

  // The base's own alert goes before the log, of which half fits.
  from_camp = photo_acknowledgment
    + fragment(alert, 0, [], "tiger at gate 4, ref 13874", crc: 0x5a27305c)
    + fragment(log, 0, ["camp"], "patrol 308069: all q", crc: 0xcdbb567e)

  // Farid has heard of the photo's arrival, and is sent word of the alert in place of its bytes.
  farid_summary =
    summary_time + writer("farid", acknowledged: [photo_id], crc: 0x3d724f15) + no_receipts
  to_farid = acknowledgment(alert, crc: 0xc5b13f56)
    + fragment(log, 0, ["camp", "base-camp"], "patrol 308069: all q", crc: 0x7226ca90)

  with_machine([("alert", "tiger at gate 4, ref 13874")], () => {
    expect patrol("camp init camp") == "" and patrol("base init base-camp") == ""
    expect patrol("camp add alert --to base-camp --expires 2098-01-10T12:59:52Z")
      == "2f9e0d7b56224429\n"
    write_file("from-mukki", from_mukki)
    expect patrol("camp receive from-mukki").lines() == [
      "5d0555060b6f0750 photo from mukki to sarhi: 0/120 bytes, acknowledged",
      "d58a6be88ad331ac log from mukki: 40/40 bytes, complete",
    ]

    write_file("receipts", base_summary)
    expect patrol("camp send receipts -a 166 -o -").bytes == from_camp
    write_file("from-camp", from_camp)
    expect patrol("base receive from-camp").lines() == [
      "5d0555060b6f0750 photo from mukki to sarhi: 0/120 bytes, acknowledged",
      "2f9e0d7b56224429 alert from camp to base-camp: 26/26 bytes, acknowledged",
      "d58a6be88ad331ac log from mukki: 20/40 bytes, partial",
    ]

    write_file("receipts", farid_summary)
    expect patrol("base send receipts -a 500 -o -").bytes == to_farid
    expect patrol("base status").lines() == [
      "base-camp has 3 reports",
      "ID                FROM   TO         NAME   BYTES  EXPIRES               STATE",
      "5d0555060b6f0750  mukki  sarhi      photo  0/120  2098-02-03T19:32:24Z  acknowledged",
      "2f9e0d7b56224429  camp   base-camp  alert  26/26  2098-01-10T12:59:52Z  acknowledged",
      "d58a6be88ad331ac  mukki  -          log    20/40  2097-12-17T06:27:20Z  partial",
    ]
  })
}

test "fragments of a given size, byte for byte" with scenarios {
  alert = Header {
    to: "base-camp",
    origin: "camp",
    name: "alert",
    size: 28,
    expiry: 4_040_197_192,
    checksum: 0x56112335145ac798,
  }

  log = Header {
    origin: "mukki",
    name: "log",
    size: 100,
    expiry: 4_038_100_040,
    checksum: 0x3130303033303938,
  }

  // Asha gets half of the log, in two pieces that came by different routes.
  to_asha = photo_acknowledgment
    + fragment(log, 0, [], "patrol 1002830, pugmarks 100211 km 20127", crc: 0x024b7f59)
    + fragment(log, 40, ["bala"], " ref 10129", crc: 0x47534f40)
    + fragment(alert, 0, [], "tiger at gate 4, ref 1050870", crc: 0x3a153f72)

  // This piece is within each size, so every peer is sent it as it is.
  by_bala = fragment(log, 40, ["bala", "asha"], " ref 10129", crc: 0xe4949a5e)

  to_base = photo_acknowledgment
    + fragment(alert, 0, ["asha"], "tiger at gate 4,", crc: 0x75692809)
    + fragment(alert, 16, ["asha"], " ref 1050870", crc: 0x52717e7c)
    + fragment(log, 0, ["asha"], "patrol 1002830, ", crc: 0x063d4c6f)
    + fragment(log, 16, ["asha"], "pugmarks 100211 ", crc: 0x221c0049)
    + fragment(log, 32, ["asha"], "km 20127", crc: 0x50093e71)
    + by_bala

  // The other two peers are older handsets, which are sent only the log.
  log_id: u64 = 0x496ec38a08c89e2f
  has_20 = receipt(log_id, 0, 20, crc: 0x09364e37)
  after_20 = fragment(log, 20, ["asha"], "arks 100211 km 2", crc: 0x317c4b51)
    + fragment(log, 36, ["asha"], "0127", crc: 0xd9b22547)
    + by_bala

  undivided = fragment(
    log,
    0,
    ["asha"],
    "patrol 1002830, pugmarks 100211 km 20127",
    crc: 0xe4bebc40,
  ) + by_bala

  with_machine([("transfer", to_asha)], () => {
    expect patrol("asha init asha") == "" and patrol("base init base-camp") == ""
    expect patrol("asha receive transfer").lines() == [
      "5d0555060b6f0750 photo from mukki to sarhi: 0/120 bytes, acknowledged",
      "496ec38a08c89e2f log from mukki: 50/100 bytes, partial",
      "6c46b061e1984826 alert from camp to base-camp: 28/28 bytes, complete",
    ]

    send_by_size = "asha send - -a 2000 -o - --fragment-size"
    expect run_command("{send_by_size} 16", input: base_summary) == CommandResult {
      stdout: to_base.utf8_lossy(),
      stderr: "6 fragments in 368 of 2000 bytes, with 0 left to send\n",
    }

    expect run_command("{send_by_size} 16", input: has_20) == CommandResult {
      stdout: after_20.utf8_lossy(),
      stderr: "3 fragments in 146 of 2000 bytes, with 0 left to send\n",
    }

    expect run_command("{send_by_size} 40", input: no_receipts) == CommandResult {
      stdout: undivided.utf8_lossy(),
      stderr: "2 fragments in 129 of 2000 bytes, with 0 left to send\n",
    }

    broken_off = run_command("base receive -", input: to_base[..301])
    expect broken_off.exit_code == 3 and broken_off.stderr.contains("cut short")
    expect broken_off.stdout.lines() == [
      "5d0555060b6f0750 photo from mukki to sarhi: 0/120 bytes, acknowledged",
      "6c46b061e1984826 alert from camp to base-camp: 28/28 bytes, acknowledged",
      "496ec38a08c89e2f log from mukki: 32/100 bytes, partial",
    ]
  })
}
