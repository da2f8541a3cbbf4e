#!/bin/sh
# Adds the library to a new project, as its users would, and prepares a claim there.
set -eu
project=$(cd "$(dirname "$0")/.." && pwd)

stet new caller tool empty
cd caller
stet add "$project" station/topup
cat > src/main.stet <<'END'
import json
import time { Date }
import station/topup { Records, prepare }

const text = `{"scheme": {"year_ends": {"month": 4, "day": 5}, "years_to_claim": 4, "periods": []}, "gifts": []}`

fn main() {
  today = Date.parse("2027-01-09") else panic("the date is valid")
  review = prepare(json.decode<Records>(text), [], today)
  Console.print("add {review.added}, repay {review.repaid}")
}
END
stet run src/main.stet > printed
echo "add 0.00, repay 0.00" | diff - printed
