// A trial can't be copied, so tasks that enroll subjects share the one trial through a port.

import tasks
import ../blocks { Amendment, Assignment, Trial }
import ../helpers { numbered_secret, plan_of }

type Desk { trial: Trial }

fn Desk.enroll(edit self, subject: Str) -> Assignment? {
  some(@trial.assign(subject, "all")) catch _ { none }
}

fn Desk.close(edit self) -> Amendment? {
  some(@trial.amend(:close_category("all"), "full")) catch _ { none }
}

fn Desk.rename(edit self, to: Str) -> Amendment? {
  some(@trial.amend(:rename_category("all", to), "mistyped")) catch _ { none }
}

fn Desk.recorded(self) -> List<Assignment> { @trial.assignments() }

shared port Enrollment = Desk { enroll, close, rename, recorded }

test "tasks that ask about the same subjects at once are all told what's on record" {
  with Enrollment = Desk { trial: Trial.new(plan_of([1, 1], [2]), numbered_secret()) } {
    told = tasks.map_index(24, task => {
      _ = tasks.sleep(Duration.from_ms(task % 5))
      Enrollment.enroll("P{task % 8}")
    })

    recorded = Enrollment.recorded()
    expect recorded.size == 8 and recorded.count(each => each.group == "A") == 4
    for task, answer in told {
      expect answer is some(given) and given.subject == "P{task % 8}" and recorded.has(given)
    }
  }
}

test "of tasks that spell one id in different ways at once, just one gets a place" {
  spellings = ["P01", "p01", " P01", "P01 "]
  with Enrollment = Desk { trial: Trial.new(plan_of([1, 1], [2]), numbered_secret()) } {
    told = tasks.map_index(4, task => Enrollment.enroll(spellings[task]))
    recorded = Enrollment.recorded()
    expect recorded.size == 1 and told.filter_map(answer => answer) == recorded
  }
}

test "of tasks that enroll while others close the category, just those before the closing get in" {
  with Enrollment = Desk { trial: Trial.new(plan_of([1, 1], [2]), numbered_secret()) } {
    told = tasks.map_index(24, task => {
      _ = tasks.sleep(Duration.from_ms(task % 5))
      (Enrollment.enroll("P{task}"), if task % 5 == 2 { Enrollment.close() } else { none })
    })

    closings = told.filter_map(each => each.1)
    enrolled = told.filter_map(each => each.0).sorted_by(each => each.number)
    expect closings.size == 1 and closings[0].after_subjects == enrolled.size
    expect enrolled == Enrollment.recorded() and 11 <= enrolled.size <= 15
  }
}

test "of tasks that rename a category at once, just one does, and its old name then takes nobody" {
  with Enrollment = Desk { trial: Trial.new(plan_of([1, 1], [2]), numbered_secret()) } {
    told = tasks.map_index(24, task => {
      _ = tasks.sleep(Duration.from_ms(task % 5))
      (
        Enrollment.enroll("P{task}"),
        if task % 5 == 2 { Enrollment.rename("site {task}") } else { none },
      )
    })

    renames = told.filter_map(each => each.1)
    enrolled = told.filter_map(each => each.0).sorted_by(each => each.number)
    expect renames.size == 1 and renames[0].after_subjects == enrolled.size
    expect enrolled == Enrollment.recorded() and 11 <= enrolled.size <= 15
  }
}
