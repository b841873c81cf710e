#!/bin/sh
# Checks that a release's header agrees with README.md about what's proved.
set -eu

stet release spacing.stet --lib c -o dist/release
header=dist/release/spacing.h

if grep -A 5 'Claims.*not proved' "$header"; then
  echo "The header lists claims that aren't proved."
  exit 1
fi

# One call that didn't claim keeps_records could undo what's proved of all the others, and one that
# didn't claim is_sound_order could give an order that they may not.
awk '
  /^\/\/ - `.*keeps_(records|records_except|all_but_headway)\(old self, self/ { keeps_records = 1 }
  /^\/\/ - `.*is_sound_order\(old self, self, result/ { is_sound = 1 }
  /^static inline .*\(spacing_Keeper \*self/ {
    calls++
    if (!keeps_records) { print "This does not claim keeps_records: " $0; missing++ }
  }
  /^static inline spacing_Instruction/ {
    orders++
    if (!is_sound) { print "This does not claim is_sound_order: " $0; missing++ }
  }
  /^static inline/ { keeps_records = 0; is_sound = 0 }
  END { exit (missing > 0 || calls == 0 || orders == 0) }
' "$header"
