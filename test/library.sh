#!/bin/sh
# Adds the library to another program, and runs README.md's sample there. It runs in an empty folder.
set -eu

project=$(cd "$(dirname "$0")/.." && pwd)
stet new payroll tool empty
cd payroll
stet add "$project" vessel/days_owed

sed -n '/^```stet$/,/^```$/p' "$project/README.md" | grep -v '^```' > src/main.stet
stet run src/main.stet < "$project/examples/vessel.json" > printed
diff - printed <<'END'
Ana is owed 15.50 days
João boards on 2027-01-10
Ana boards on 2027-01-25
END

stet run src/main.stet < "$project/examples/reliefs.json" > printed
diff - printed <<'END'
Rui is owed 0.00 days
Ana is owed 0.00 days
Ana boards on 2027-02-01
Rui boards on 2027-02-09
João boards on 2027-02-15
END

# A caller who could enter a date out of order could take back leave that's already payable.
cat > src/main.stet <<'END'
import vessel/days_owed

fn take_back(edit account: days_owed.Account) { _ = account.take_day(0) }

fn main() {}
END

if stet check > refusal 2>&1; then echo "a caller could change an account"; exit 1; fi
grep 'take_day.*internal' refusal || { cat refusal; exit 1; }
