#!/bin/sh
# Code can compile in this folder and not for those who import the package. So this runs programs in
# a project of their own.

package=$PWD
project=$(mktemp -d) || exit 1
trap 'rm -rf "$project"' EXIT
cd "$project" || exit 1
stet new . tool empty > /dev/null && stet add "$package" lab/blocks > /dev/null || exit 1
status=0

# Runs the program in $2, and expects what it prints to match the pattern in $3. $1 names it.
expect_output() {
  printf '%s\n' "$2" > src/main.stet
  if ! printed=$(stet run src/main.stet); then
    printf '%s did not run.\n\n' "$1"
    status=1
    return
  fi

  case "$printed" in
    $3) ;;
    *) printf '%s should print:\n%s\nBut it printed:\n%s\n\n' "$1" "$3" "$printed"; status=1 ;;
  esac
}

expect_output 'A program that prints each kind of change' '
import lab/blocks { Change }

fn main() {
  changes: List<Change> = [
    :add_category("Hull"),
    :close_category("York"),
    :set_block_sizes([6, 9, 12]),
    :reopen_category("York"),
    :rename_category("Leeds", "Leeds General"),
  ]

  for change in changes { Console.print("{change}") }
}' 'add category "Hull"
close category "York"
set block sizes to 6, 9, 12
reopen category "York"
rename category "Leeds" to "Leeds General"'

exit $status
