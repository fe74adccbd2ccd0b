#!/bin/sh
# A caller who assigns on an unnoticed copy of a trial loses the assignment, and deals its place
# again. So each way of doing that has to be refused when the caller's program is checked.

mkdir -p tmp
program=tmp/misuse_$$.stet
trap 'rm -f "$program"' EXIT
status=0

# Checks a program with this `enroll`, and expects the verdict to contain the first argument.
expect_verdict() {
  cat > "$program" <<EOF
import blocks { Assignment, Group, Plan, Trial }

type Clinic { trial: Trial, by_study: Map<Text, Trial> = Map() }

$2

fn main() {
  groups: List<Group> = [Group { name: "A" }, Group { name: "B" }]
  plan = Plan { groups, block_sizes: [2], categories: ["all"] }
  var clinic = Clinic { trial: Trial.new(plan, Random.bytes(32)) }
  for subject in ["ann", "bob"] { Console.print(enroll(edit clinic, subject).group) }
}
EOF
  verdict=$(stet check "$program" 2>&1 | tail -n 1)
  case "$verdict" in
    *"$1"*) ;;
    *) printf 'Expected "%s", but got "%s" for:\n%s\n\n' "$1" "$verdict" "$2"; status=1 ;;
  esac
}

# Editing the trial where it's kept is the right way.
expect_verdict 'check: passed' '
fn enroll(edit clinic: Clinic, subject: Str) -> Assignment {
  edit trial = clinic.by_study.get("first") else return clinic.trial.assign(subject, "all")
  trial.assign(subject, "all")
}'

# A getter returns a copy.
expect_verdict '(take-needed): 1 error' '
fn Clinic.current(self) -> Trial { @trial }

fn enroll(edit clinic: Clinic, subject: Str) -> Assignment {
  clinic.current().assign(subject, "all")
}'

# A `var` that starts from a lookup is a copy.
expect_verdict '(take-needed): 1 error' '
fn assign_in(trials: Map<Text, Trial>, subject: Str) -> Assignment {
  var trial = trials.get("first") else panic("the study has started")
  trial.assign(subject, "all")
}

fn enroll(edit clinic: Clinic, subject: Str) -> Assignment { assign_in(clinic.by_study, subject) }'

# A `take` parameter gets a copy if the caller still has the value.
expect_verdict '(take-needed): 1 error' '
fn assign_in(take trial: Trial, subject: Str) -> Assignment { trial.assign(subject, "all") }

fn enroll(edit clinic: Clinic, subject: Str) -> Assignment { assign_in(clinic.trial, subject) }'

exit $status
