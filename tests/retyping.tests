// An id that's typed again with other capitals, or pasted with a space, mustn't get a second group.

import ../blocks { Refusal, Trial }
import ../helpers { usual_secret, usual_trial, with_ids }

// Assigns a subject in Leeds, and returns its group and its number, as in "B1".
fn Trial.tell(edit self, subject: Str) -> Text {
  told = @assign(subject, "Leeds")
  "{told.group}{told.number}"
}

test "a retyped id is refused, and uses no place" {
  var trial = usual_trial()
  expect trial.tell("P01") == "B1"
  saved = trial.save()
  for retyped in ["P01 ", "p01"] { expect trial.tell(retyped) fails :alike_subject("P01") }
  expect trial.save() == saved
  expect trial.tell("P02") == "A2" and trial.tell("P01") == "B1"
}

test "an id is recorded as given, and only that finds it" {
  var trial = usual_trial()
  expect trial.tell(" p01") == "B1" and trial.assignments()[0].subject == " p01"
  expect trial.tell("P01") fails :alike_subject(" p01")
  expect trial.find("P01") is none and trial.trace_of("P01") is none
  expect trial.withdraw("P01") fails :unknown_subject("P01")
}

test "a retyped id is refused in any category, after a withdrawal and a restore" {
  var trial = usual_trial()
  expect trial.tell("P01") == "B1"
  trial.withdraw("P01")
  trial = Trial.restore(trial.save(), usual_secret)
  expect trial.assign("p01", each("York", "Hull")) fails :alike_subject("P01")
  expect trial.tell("\u{a0}P01\u{200b}") fails :alike_subject("P01")
}

test "an id that was refused isn't on record" {
  var trial = usual_trial()
  expect trial.assign("P01", "Hull") fails :unknown_category("Hull")
  expect trial.tell("p01") == "B1"
}

test "any other misspelling is a new subject" {
  var trial = usual_trial()
  told = ["P01", "P 01", "P1", "É1", "é1"].map(subject => trial.tell(subject))
  expect told == ["B1", "A2", "B3", "A4", "A5"]
}

test "the refusal's message gives the id on record, and no group" {
  expect "{Refusal.alike_subject("P01")}" == `the id is too like "P01", which is already on record`
}

// Saved by a version that accepted alike ids. Every later version has to restore it.
const with_alike_ids = `{"plan":{"groups":[{"name":"A","weight":1},{"name":"B","weight":1}],`
  + `"block_sizes":[4],"categories":["Leeds","York"]},"traces":[`
  + `{"number":1,"subject":"P01","category":"Leeds","group":"B",`
  + `"block":1,"block_size":4,"position":1,"has_withdrawn":false},`
  + `{"number":2,"subject":"P01 ","category":"Leeds","group":"A",`
  + `"block":1,"block_size":4,"position":2,"has_withdrawn":false},`
  + `{"number":3,"subject":"p01","category":"Leeds","group":"B",`
  + `"block":1,"block_size":4,"position":3,"has_withdrawn":false}],`
  + `"seal":"25d74beaab80370273f069d08e37484936c829cbb4756e614dc587ce01310a62"}`

test "a running trial with alike ids and a long secret goes on" {
  long_secret = usual_secret.repeat(4) + "0"
  var trial = Trial.restore(with_alike_ids, long_secret)
  expect trial.save() == with_alike_ids
  expect ["P01", "P01 ", "p01"].map(subject => trial.tell(subject)) == ["B1", "A2", "B3"]
  expect trial.tell(" P01") fails :alike_subject("P01")
  expect trial.tell("P02") == "A4"
  expect Trial.restore(trial.save(), long_secret).traces() == trial.traces()
}

test "a trial that was saved before there were amendments can be amended" {
  long_secret = usual_secret.repeat(4) + "0"
  restarts = each(false, true)
  var trial = Trial.restore(with_alike_ids, long_secret)
  _ = trial.amend(:add_category("Hull"), "protocol 2")
  if restarts { trial = Trial.restore(trial.save(), long_secret) }
  expect trial.assign(" P01", "Hull") fails :alike_subject("P01")
  told = trial.assign("P02", "Hull")
  expect told.group == "B" and told.number == 4
  if restarts { trial = Trial.restore(trial.save(), long_secret) }
  expect trial.tell("P03") == "A5"
}

// One of four people's ids, as somebody might type it.
type Typed { person: Person, is_capital: Bool, before: Space, after: Space }
type Person = Int where 0 <= it < 4

table Space | text: Str {
  nothing   | ""
  plain     | " "
  mixed     | "\u{a0}\t\u{200b}"
}

fn Typed.id(self) -> Text {
  "{@before.text}{if @is_capital { "P" } else { "p" }}{@person}{@after.text}"
}

// No draw depends on an id, so a trial with plain numbers for ids shows which places are right.
test "a record with any alike ids goes on, and only new people get places" (
  on_record: List<Typed>,
  arrivals: List<Typed>,
) {
  var numbered = usual_trial(), placed = List<Typed>()
  for typed in on_record {
    placed.push_unique(typed)
    _ = numbered.tell("{placed.size}")
  }

  var trial = with_ids(numbered, placed.map(each => each.id()))
  for typed in on_record + arrivals {
    if placed.find(typed) is some(at) {
      expect trial.tell(typed.id()) == numbered.tell("{at + 1}")
    } else if placed.first_where(each => each.person == typed.person) is some(first) {
      expect trial.tell(typed.id()) fails :alike_subject(named) and named == first.id()
    } else {
      placed.push(typed)
      expect trial.tell(typed.id()) == numbered.tell("{placed.size}")
    }

    trial = Trial.restore(trial.save(), usual_secret)
    expect trial.assignments().map(each => each.subject) == placed.map(each => each.id())
  }
}
