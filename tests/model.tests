// Runs a trial beside a plain list of what it has answered, and checks its reports against that.

import ../blocks { Assignment, Balance, Group, Plan, Trial }

type Subject = Int where 0 <= it < 24
type Site = north | south
type Step = arrive(Subject, Site) | withdraw(Subject)

const groups: List<Group> = [
  Group { name: "high", weight: 3 },
  Group { name: "low", weight: 2 },
  Group { name: "none" },
]

// Returns the imbalance in sixths, which makes it whole for the weights 3, 2 and 1.
fn sixths(assignments: [Assignment]) -> Int {
  scaled =
    groups.map(group => assignments.count(each => each.group == group.name) * 6 / group.weight)
  scaled.sorted()[2] - scaled.sorted()[0]
}

fn check_balance(balance: Balance, assigned: [Assignment], gone: Set<Text>, bound: Int) {
  remaining = assigned.filter(each => not gone.has(each.subject))
  for at, group in groups {
    tally = balance.tallies[at]
    expect tally.group == group.name
    expect tally.assigned == assigned.count(each => each.group == group.name)
    expect tally.remaining == remaining.count(each => each.group == group.name)
  }

  expect balance.imbalance.numerator * 6 == sixths(assigned) * balance.imbalance.denominator
  expect balance.remaining_imbalance.numerator * 6
    == sixths(remaining) * balance.remaining_imbalance.denominator
  expect balance.worst_possible == bound and sixths(assigned) <= 6 * bound
}

test "a trial agrees with a plain list" (secret: [u8; 16], steps: List<Step>) {
  var trial =
    Trial.new(Plan { groups, block_sizes: [6, 12], categories: ["north", "south"] }, secret)
  var answers = List<Assignment>(), gone = Set<Text>()
  for step in steps {
    match step {
      :arrive(subject, site) => {
        answer = trial.assign("{subject}", site.name)
        if answers.first_where(each => each.subject == "{subject}") is some(original) {
          expect answer == original
        } else {
          expect answer.subject == "{subject}" and answer.category == site.name
          expect answer.number == answers.size + 1
          answers.push(answer)
        }
      }
      :withdraw(subject) => if answers.any(each => each.subject == "{subject}") {
        trial.withdraw("{subject}")
        gone.add("{subject}")
      } else {
        expect trial.withdraw("{subject}") fails :unknown_subject(_)
      }
    }

    expect trial.assignments() == answers
    check_balance(trial.overall_balance(), answers, gone, 4)
    for site in Site.all {
      check_balance(
        trial.balance(site.name),
        answers.filter(each => each.category == site.name),
        gone,
        2,
      )
    }
  }
}
