#!/usr/bin/env python3
"""Runs the built program, $PROGRAM, through several claims on far more gifts than a station has."""
import json
import os
import subprocess
from decimal import Decimal

DONORS = 20_000
GIFTS = 200_000


def record(date):
    command = [os.environ["PROGRAM"], "records", "claims", "--on", date, "--record", "--json"]
    done = subprocess.run(command, stdout=subprocess.PIPE, check=True)
    review = json.loads(done.stdout, parse_float=Decimal)
    return review["added"], review["repaid"], len(review["expiring"]), len(review["at_risk"])


def held_after(*options):
    command = [os.environ["PROGRAM"], "records", "claims", "--on", "2026-12-02", *options]
    done = subprocess.run(command, stdout=subprocess.PIPE, check=True, text=True)
    return Decimal(done.stdout.splitlines()[-1].removeprefix("Held ").removesuffix("."))


def save(name, value):
    with open(name, "w") as file:
        json.dump(value, file)


def name_on(gift):
    """Each donor's gifts have their name in three ways, none of which is the declaration's."""
    spellings = ["SIÂN REES {}", " sia\u0302n  rees {}", "Siân\u00a0Re\u00ades\t{} "]
    return spellings[gift % 3].format(gift % DONORS)


def declaration(donor):
    return {"donor": f"Siân Rees {donor}", "signed": "2024-01-01", "covers_from": "2022-01-01"}


# Each gift of 40 earns 10, and at first only the even donors have declared.
records = {
    "scheme": {
        "year_ends": {"month": 12, "day": 31},
        "years_to_claim": 4,
        "periods": [
            {"from": "2020-01-01", "tax_percent": 20, "benefit_bands": [{"above": 0, "percent": 25}]}
        ],
    },
    "gifts": [
        {"id": f"G{n}", "donor": name_on(n), "date": f"2022-{n % 12 + 1:02}-15", "amount": 40}
        for n in range(GIFTS)
    ],
    "declarations": [declaration(donor) for donor in range(0, DONORS, 2)],
    "benefits": [{"gift": f"G{n}", "amount": 10} for n in range(GIFTS)],
}
half = GIFTS // 2
save("records", records)
save("claims", [])
assert record("2025-01-01") == (half * 10, 0, 0, 0)

# The odd donors backdate declarations. Refunds put the even donors' benefits over the limit.
records["declarations"] += [declaration(donor) for donor in range(1, DONORS, 2)]
records["refunds"] = [{"gift": f"G{n}", "amount": 1} for n in range(0, GIFTS, 2)]
save("records", records)
assert record("2026-12-01") == (half * 10, half * 10, half, 0)
assert record("2026-12-02") == (0, 0, 0, 0)

with open("claims") as file:
    assert [claim["number"] for claim in json.load(file)] == [1, 2]

# Each donor now has five declared gifts that fill the yearly limit, and five earlier ones.
records["scheme"]["periods"][0]["yearly_benefit_limit"] = 50
records["refunds"] = []
for n, gift in enumerate(records["gifts"]):
    gift["date"] = "2022-02-15" if n < half else "2022-08-15"
records["declarations"] = [
    {**declaration(donor), "covers_from": "2022-07-01"} for donor in range(DONORS)
]
save("records", records)
save("claims", [])
assert record("2026-12-01") == (half * 10, 0, GIFTS, half)

# The tax office turns down one gift of each donor, and rules half of those out for good. The others
# are claimed again, in a claim that's never sent.
assert held_after("--history") == half * 10
turned_down = [f"G{n}" for n in range(half, half + DONORS)]
gift_options = [f"--gift={gift}" for gift in turned_down]
assert held_after("--reject", "1", *gift_options, "--record") == (half - DONORS) * 10
records["disallowed"] = [{"gift": gift} for gift in turned_down[::2]]
save("records", records)
again = DONORS // 2
assert record("2026-12-02") == (again * 10, 0, half + again, half - again)
assert held_after("--withdraw", "2", "--record") == (half - DONORS) * 10
assert held_after("--withdraw", "1", "--record") == 0
assert record("2025-01-01") == ((half - again) * 10, 0, 0, 0)
