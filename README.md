# blocks
A Stet package that assigns subjects to groups as they arrive (stratified permuted block randomization). You declare the groups, their ratio, the block sizes and the categories to balance separately. It deals each category from shuffled blocks that each hold the exact ratio, and records every assignment. It uses no files, clock or network.

Add it to a project with `stet add PATH/TO/THIS/FOLDER lab/blocks`, and then:

```stet
import lab/blocks { Group, Plan, Trial }

fn main() {
  plan = Plan {
    groups: [Group { name: "drug", weight: 2 }, Group { name: "placebo", weight: 1 }],
    block_sizes: [3, 6, 9],
    categories: ["Leeds", "York"],
  }

  secret = Random.bytes(32)  // Store this once, away from the people who enroll subjects.
  var trial = Trial.new(plan, secret)
  assignment = trial.assign("P01", "Leeds")
  saved = trial.save()  // Store this after each change, before you tell anyone the result.
  Console.print("P01 gets the {assignment.group}")

  trial = Trial.restore(saved, secret)
  balance = trial.balance("Leeds")
  Console.print("The imbalance is {balance.imbalance}, and can't pass {balance.worst_possible}")
}
```

demo/main.stet is a longer example, with a withdrawal and all the reports.

| Call | What it does |
|-|-|
| `Trial.new(plan, secret)` | Starts a trial. Each block size has to hold the exact ratio. The secret needs 16 to 64 bytes, or it fails with `ShortSeed` or `LongSeed`. It should be random, and must be used for one trial only. |
| `assign(subject, category)` | Returns the subject's assignment, which is the original one if it has been asked about before. Refuses a retyped id (see below). |
| `find(subject)`, `assignments()` | Look up one assignment, or list them in order of arrival. |
| `withdraw(subject)`, `has_withdrawn(subject)` | Record that a subject has left, and ask. Its assignment stands, and its place stays used. |
| `balance(category)`, `overall_balance()` | Report each group's count, the imbalance now, and the worst that's possible. |
| `guessability(category)`, `overall_guessability()` | Report how many assignments a watcher could have guessed, and how many for certain. |
| `trace_of(subject)`, `traces()` | Give an assignment's block, that block's size and the position in it. |
| `save()`, `Trial.restore(saved, secret)` | Write the record as JSON, and read it back. Restoring deals every assignment again, and refuses a wrong secret or an altered record. |

For a trial without categories, declare just one. To balance on several factors, declare each combination, such as "Leeds, over 65".

**Keep the secret, the traces and the saved record from anyone who enrolls subjects.** The secret gives away every future group, and the others show where blocks end. An `Assignment` shows neither.

**If a running trial's secret is over 64 bytes, never publish its SHA-256,** even to show that the secret was fixed in advance. That hash works just as the secret does. A new trial refuses such a secret, but a saved one still restores with it.

**Keep one live trial, and restore only its latest record.** A `Trial` can't be copied, so edit it where it's kept, and let tasks share it through a port (tests/sharing.tests). Where state has to be copyable, as in `shared_state` or a web page, keep the saved text instead, and restore, assign and save in one change. Nothing stops you from restoring an older record, or the same one twice, and that would deal the same places to other subjects.

## Retyped ids
Two ids are *alike* if they're equal once white space is dropped from both ends of each, and A to Z are taken as a to z. White space is whatever makes a subject blank: Unicode's spaces, tabs and line breaks, and the zero-width U+200B to U+200D, U+2060 and U+FEFF.

An id that's on record, byte for byte, gives its original assignment. `assign` refuses any other id that's alike to one on record, whatever category is passed, and even if that subject has withdrawn. It fails with `:alike_subject(id)`, which gives the id on record but not its group, and nothing changes. Ids are never merged. They're recorded as given, and looking up, tracing and withdrawing need the exact id.

**Any other misspelling is a new subject, and gets a new draw.** "P01", "P 01" and "P1" are three subjects. "É1" and "é1" are two, as are two encodings of "é".

A saved record that already has alike ids still restores, and each of them keeps its own assignment. A refusal then gives the earliest.

## The reports
**Imbalance** divides each group's count by its weight (in lowest terms), and takes the largest of these minus the smallest, as an exact fraction. For 1:1 it's the difference in head count. For 2:1, counts of 8 and 4 give 0, while 9 and 4 give 1/2. A category's worst possible is the largest block size divided by the sum of those weights, so blocks of up to 9 at 2:1 give 3. The whole trial's is that times the number of categories. Those who withdrew still count. `remaining_imbalance` leaves them out, and has no bound.

**The watcher** knows the plan and sees each earlier assignment, but not the secret or where blocks end, and always guesses the likeliest group. A tie among n groups that includes the right one counts as 1/n of a guess. Compare `rate()` with `blind_rate`, which is what always guessing the heaviest group gets on average.

## Checking an assignment without this package
Let `draw(kind, n, limit)` be the HMAC-SHA-256 of the text `kind:n:category` under the secret, read as a big-endian number, modulo `limit`. Count blocks and places from 1 in each category, and indexes from 0.
- Block n has the size at index `draw("size", n, number of sizes)` in the plan's list.
- For place n, line up what's left of its block, group by group in the plan's order, and take the one at index `draw("place", n, number left)`.

## What's proved
These hold for every plan, secret and order of calls, however long the trial.
- **Blocks.** In `traces()`, every finished block has the plan's exact ratio. A block has one of the plan's sizes, and is finished before its category starts another, with no position skipped or repeated (audit.stet).
- **The record.** `assignments()` and `traces()` list every subject once, in order of arrival. They, `find` and `trace_of` all give the group that the subject was told, and a trace gives the place that it was dealt and whether it has withdrawn.
- **The draws.** Every block's size and every place's group is the one that the recipe above gives, with the whole secret as the key. A secret under 16 bytes is refused, and a new trial refuses one of over 64.
- **Balance.** No category's imbalance ever passes the bound that `balance` states, nor the whole trial's that of `overall_balance`. In both reports, the assigned and remaining counts are those of the subjects, and both imbalances are those of the counts, with the ratio in lowest terms. The fractions are in lowest terms too, so `==` compares their values.
- **Asking again** about a subject returns the original assignment and changes nothing. Assigning one subject changes no other's assignment. A new subject is refused only if it's blank, its id is alike to one on record or its category is unknown, and a refusal changes nothing.
- **Retyped ids.** No call on a trial, new or restored, gives a place to a new id that's alike to one on record. `assign` refuses it as `:alike_subject` in any category, and gives the earliest such id. Which ids count as alike is only tested.
- **A withdrawal** changes no assignment and reopens no place, and later arrivals get the groups that they would have had anyway (proved.stet).
- **Saving.** A saved record has the plan, every trace and a valid seal. A record is only restored if its seal is right for the secret, and the trial then has just that plan and those traces. Any change to the plan or to a trace changes the text that's sealed.
- **Guessability.** Each report counts all the assignments of its category, or of the trial, and `blind_rate` is the heaviest group's share.

## Where the proofs stop
- That draws can't be predicted, that another secret gives other draws, and that a seal can't be forged all rest on HMAC-SHA-256, and on your keeping the secret. NOTES.md says which secrets HMAC treats as the same. Stet's docs call its implementation experimental and unreviewed.
- The proofs are about calls that return. They don't rule out a panic, such as from running out of memory. Indexes and arithmetic that aren't proved safe are checked at run time.
- What's proved of a restore holds because it checks the seal and every assignment on each call. Nothing can tell it that a record isn't the latest.

## What's only tested
- That a sound plan is accepted, which error an unsound one gets, and that the bounds can really be reached.
- That sizes and orders are equally likely, that changing any one byte of the secret changes the draws, and that draws and seals match Python's.
- The watcher's `guessed`, `certain` and `rate()`, including ties. Short histories are checked against a version that tries every way of cutting them into blocks, and trials of 2,400 subjects in 40 categories against a plain watcher. That no other watcher does better follows from Bayes' rule if the draws are random, and isn't proved.
- Which ids are alike (ids.stet). Every Unicode character is tried at both ends of an id, and inside it.
- That `restore` accepts every record that `save` writes, including those with alike ids or a long secret, and which error it gives for a damaged one.
- That the compiler refuses a program that copies a trial (test/misuse.sh).

test/large.stet assigns 500,000 subjects in 1,000 categories, which takes under a second, as does restoring them. It then retypes every id, and each is refused.
