#!/bin/sh
# Builds the library for C, and runs the C programs against it. It runs in the package's folder.
set -eu

stet build --lib c spacing.stet -o dist/c

compile() {
  cc -O2 -Wall -Wextra -Werror -iquote dist/c "hosts/c/$1.c" dist/c/spacing_rt.c dist/c/libspacing.a \
    -pthread -lm -o "dist/$1"
}

compile api_test
dist/api_test

# Prints what README.md has in its block of this language.
shown() { sed -n "/^\`\`\`$1\$/,/^\`\`\`\$/p" README.md | sed '1d;$d'; }

compile first_hold
shown c | diff - hosts/c/first_hold.c
test "$(dist/first_hold)" = "$(shown text)"

compile example
test "$(dist/example)" = "Bus 2 at stop 1: hold for 60 s. This saves 119 rider-minutes, and costs 12 on board."

compile simulation
dist/simulation
