#!/bin/sh
# Code can compile in this folder and not for those who import the package. So this runs programs in
# a project of their own.

package=$PWD
project=$(mktemp -d) || exit 1
trap 'rm -rf "$project"' EXIT
cd "$project" || exit 1
stet new . tool empty > /dev/null && stet add "$package" lab/blocks > /dev/null || exit 1
status=0

# Runs the program in $2, and expects what it prints to match the pattern in $3. $1 names it.
expect_output() {
  printf '%s\n' "$2" > src/main.stet
  if ! printed=$(stet run src/main.stet); then
    printf '%s did not run.\n\n' "$1"
    status=1
    return
  fi

  case "$printed" in
    $3) ;;
    *) printf '%s should print:\n%s\nBut it printed:\n%s\n\n' "$1" "$3" "$printed"; status=1 ;;
  esac
}

expect_output 'A program that prints each kind of change' '
import lab/blocks { Change }

fn main() {
  changes: List<Change> = [
    :add_category("Hull"),
    :close_category("York"),
    :set_block_sizes([6, 9, 12]),
    :reopen_category("York"),
    :rename_category("Leeds", "Leeds General"),
  ]

  for change in changes { Console.print("{change}") }
}' 'add category "Hull"
close category "York"
set block sizes to 6, 9, 12
reopen category "York"
rename category "Leeds" to "Leeds General"'

# README.md's first $1 examples, or all of them, with the later ones at the end of the first's main.
examples() {
  awk -v limit="$1" '
    /^```stet/ { count += 1; is_wanted = limit == "" || count <= limit; next }
    /^```/ { is_wanted = 0 }
    is_wanted && count == 1 && $0 != "}" { print }
    is_wanted && count > 1 { print ($0 == "" ? "" : "  " $0) }
    END { print "}" }
  ' "$package/README.md"
}

first="P01 gets the *
The imbalance is *, and can't pass 3
The imbalance of those who remain is 0"

expect_output "README.md's first example" "$(examples 1)" "$first"
expect_output "README.md's examples" "$(examples)" "$first"'
P01 is already in Leeds, so York needs another id
1. add category "Hull", after 1 subjects: Hull has ethics approval
2. close category "York", after 1 subjects: York is suspended for an audit
3. set block sizes to 6, 9, 12, after 1 subjects: Blocks of 3 proved guessable
4. reopen category "York", after 1 subjects: York passed its audit
5. rename category "Leeds" to "Leeds General", after 1 subjects: The hospital changed its name'

expect_output 'The demo' "$(sed 's|^import blocks|import lab/blocks|' "$package/demo/main.stet")" '*
Amendment 1, after 20 patients: set block sizes to 6, 9
Amendment 2, after 20 patients: add category "Hull"
*'

exit $status
