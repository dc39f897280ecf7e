#!/bin/sh
# Adds the library to another program, as README.md says, and calls it from there. It runs in an
# empty folder.
set -eu

project=$(cd "$(dirname "$0")/.." && pwd)
stet new payroll tool empty
cd payroll
stet add "$project" vessel/days_owed

cp "$project/examples/vessel.json" src/
cat > src/main.stet <<'END'
import vessel/days_owed

const file: [u8] = embed "vessel.json"

fn main() {
  crew = days_owed.read_crew(file)
  account = days_owed.draw_up(crew.agreement, crew.period, crew.posts[0], :first).account
  Console.print("{account.owed()}")
}
END

owed=$(stet run src/main.stet)
[ "$owed" = 15.50 ] || { echo "expected 15.50 days to be owed, but got: $owed"; exit 1; }
