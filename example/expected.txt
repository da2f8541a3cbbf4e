Claim 2, dated 2027-01-09

Additions
Gift  Donor  Given       Amount  Top-up  Note
G1    Ann    2022-08-14   80.00   20.00  first claim
G6    Ann    2026-11-30   25.50    6.37  first claim

Repayments
Gift  Donor  Given       Amount  Top-up  Note
G3    Cora   2025-06-01  100.00   25.00  benefits over the limit for the gift
G4    Dev    2025-09-10   60.00   15.00  declaration canceled
G5    Cora   2026-02-01  400.00   25.00  partly refunded

Added 26.37, repaid 65.00: 38.63 to pay.

About to become too old
Gift  Donor  Given       Amount  At stake  Note
G1    Ann    2022-08-14   80.00     20.00  send this claim by 2027-04-05
G2    Bryn   2022-12-24  200.00     50.00  needs a declaration and a claim by 2027-04-05
