// `with_files` has the program's own encoder write the files. That can't show that they're read as
// README.md says to write them, with these names, with escapes, and with fields left out.
import json
import server/scenarios { write_file }
import /topup { Claim, Records, Rejection }
import ../samples { day, declaration, entry, gift, ruling }
import ./setup { gift_aid, printed, saved_claims, with_files }

const written_records: [u8] = embed "handwritten/records.json"
const written_claims: [u8] = embed "handwritten/claims.json"

test "files that were written by hand are read as the same records and claims" with scenarios {
  records = Records {
    scheme: gift_aid(),
    gifts: [
      gift("G1", "2026-05-01", 25.5, "Sia\u{302}n\u{200b}\tRees"),
      gift("G2", "2026-05-02", 100, "Siân Rees"),
      gift("G3", "2026-06-01", 40, "Siân Rees"),
    ],
    declarations: [
      declaration("Siân Rees", signed: "2026-04-06", from: "2026-04-06", to: "2026-05-31"),
    ],
    disallowed: [ruling("G2")],
  }

  past = [
    Claim {
      number: 1,
      date: day("2026-07-01"),
      additions: [entry("G1", 6), entry("G2", 25)],
      rejected: [Rejection { gift: "G1", on: day("2026-08-01") }],
    },
    Claim {
      number: 2,
      date: day("2026-09-01"),
      repayments: [entry("G2", 25)],
      withdrawn: day("2026-09-02"),
    },
  ]

  with_files(records, past, () => {
    expected = printed("--json")
    write_file("records", written_records)
    write_file("claims", written_claims)
    expect printed("--json --record") == expected
    expect saved_claims()[..2] == past
  })
}

test "the records need no list but the gifts" with scenarios {
  with_files(Records { scheme: gift_aid(), gifts: [] }, [], () => {
    write_file("records", "\{ \"scheme\": {json.encode(gift_aid())}, \"gifts\": [] }")
    expect printed() == "Nothing to claim or repay on 2027-01-09.\n"
  })
}
