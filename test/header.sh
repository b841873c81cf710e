#!/bin/sh
# Checks that a release's header agrees with README.md about what's proved.
set -eu

stet release spacing.stet --lib c -o dist/release
header=dist/release/spacing.h

if grep -A 5 'Claims.*not proved' "$header"; then
  echo "The header lists claims that aren't proved."
  exit 1
fi

# One call that didn't claim keeps_records could undo what's proved of all the others.
awk '
  /^\/\/ - `.*keeps_(records|records_except|all_but_headway)\(old self, self/ { is_claimed = 1 }
  /^static inline .*\(spacing_Keeper \*self/ {
    calls++
    if (!is_claimed) { print "This does not claim keeps_records: " $0; missing++ }
  }
  /^static inline/ { is_claimed = 0 }
  END { exit (missing > 0 || calls == 0) }
' "$header"
