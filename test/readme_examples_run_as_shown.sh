#!/bin/sh
# Each program in README.md prints what's shown below it, and is released under `must not panic`.
. test/support/program.sh

checked=0
check_example() {
  readme_block stet "$1" > example.txt
  readme_block text "$1" > shown.txt
  cp example.txt src/main.stet
  stet run > printed.txt
  diff shown.txt printed.txt

  { echo 'must not panic'; grep -vx 'must not panic' example.txt; } > src/main.stet
  stet release
  out/main > printed.txt
  diff shown.txt printed.txt
  checked=$((checked + 1))
}

check_example "Getting started"
check_example "Pushing at the front"
check_example "Recognizing versions in a search"
check_example "Putting back an item that can't be copied"
check_example "Releasing your program"

# A new example has to be added above.
test "$(grep -c '^fn main' "$package/README.md")" = "$checked"
