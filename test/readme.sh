#!/bin/sh
# Checks that README.md shows its first office, and the report of it, as they really are.
set -eu

top="$(dirname "$0")/.."

# The file has to be in README.md as one indented block.
expect_shown() {
  block=$(sed 's/^./    &/' "$1")
  case "$(cat "$top/README.md")" in
    *"$block"*) ;;
    *) echo "README.md doesn't show:"; cat "$1"; exit 1 ;;
  esac
}

"$PROGRAM" "$top/examples/two_desks.txt" > report
expect_shown "$top/examples/two_desks.txt"
expect_shown report
