# blocks
This Stet package assigns the subjects of a trial to groups as they arrive, when you don't know how many will come. You declare the groups, their ratio, the block sizes and the categories to balance separately, such as sites. It deals each category from shuffled blocks that each hold the exact ratio (stratified permuted block randomization). It records every assignment, and reports how balanced and how guessable they are. It uses no files, clock or network.

## Running a trial
Add the package to your project with `stet add PATH/TO/THIS/FOLDER lab/blocks`. Then put this program in src/main.stet, and run it with `stet run src/main.stet`.

```stet
import lab/blocks { Group, Plan, Trial }

fn main() {
  plan = Plan {
    groups: [Group { name: "drug", weight: 2 }, Group { name: "placebo", weight: 1 }],
    block_sizes: [3, 6, 9],
    categories: ["Leeds", "York"],
  }

  secret = Random.bytes(32)  // Store this once, away from the people who enroll subjects.
  var trial = Trial.new(plan, secret)
  assignment = trial.assign("P01", "Leeds")
  var saved = trial.save()  // Store this after each change, before you tell anyone the result.
  Console.print("P01 gets the {assignment.group}")

  trial = Trial.restore(saved, secret)
  trial.withdraw("P01")
  saved = trial.save()

  balance = trial.balance("Leeds")
  Console.print("The imbalance is {balance.imbalance}, and can't pass {balance.worst_possible}")
  Console.print("The imbalance of those who remain is {balance.remaining_imbalance}")
}
```

It prints this, or else that P01 gets the placebo and the imbalance is 1.

```
P01 gets the drug
The imbalance is 1/2, and can't pass 3
The imbalance of those who remain is 0
```

The *imbalance* says how far the groups are from the ratio, and it counts those who withdrew. Read the imbalance of those who remain beside it, since **withdrawals can empty a group while the imbalance is 0.** "The reports" defines both. Before you enroll real subjects, also read "Subjects", "The secret" and "Keeping a trial".

Each block size has to hold the exact ratio. For a trial without categories, declare just one. To balance on several factors, declare each combination, such as "Leeds, over 65".

This page's later examples go at the end of that `main`. demo/main.stet is a longer one with all the reports, which runs in your project once you change its `import blocks` to `import lab/blocks`.

## What's proved
These rules hold for every plan, secret and order of calls, however long the trial, if you keep it as "Keeping a trial" says.
- **Blocks.** In `traces()`, every finished block has the exact ratio. A block has one of the sizes in force when it began, keeps that size, and is finished before its category starts another, with no position skipped or repeated.
- **Balance.** The imbalance of all who were assigned, in a category or in the whole trial, never passes the bound that's stated, and that bound never falls. The counts, the bounds and both imbalances are just as "The reports" defines them.
- **A new subject** changes nobody else's assignment. It's refused just if its id is blank or alike to one on record, or its category is unknown or closed, and a refusal changes nothing. No call gives a place to a new id that's alike to one on record.
- **Asking again** about an id returns the original assignment and changes nothing.
- **A withdrawal** changes no assignment and reopens no place, and later arrivals get the groups that they would have had anyway.
- **The record.** `assignments()` and `traces()` list every subject once, in order of arrival. They, `find` and `trace_of` give the group that the subject was told, and the name that its category had then. A trace gives the place that was dealt. `category_of`, `has_withdrawn` and the refusals of unknown and alike ids are right after any amendments and restores.
- **The draws** are those of "Checking an assignment without this package", from the whole secret, and no two categories draw from the same text. A new trial refuses just the secrets that "The secret" says, and a restore refuses one of under 16 bytes.
- **An amendment** changes no assignment, trace or block that has begun. It's refused for just the reasons in "Amending a trial", a blank reason first, and a refusal changes nothing. Otherwise it goes last on record. No call alters an earlier amendment or the starting plan, and the plan in force and `is_open` always follow from them. Every subject's category was open when the subject arrived.
- **A rename** changes no figure in any report. The category keeps its position in the plan, and deals the same groups in the same blocks as it would have without the rename. That comparison leaves out later amendments that only one of the two trials would accept, such as reusing the old name.
- **Saving.** A record has the starting plan, every trace, every amendment and a valid seal, and any change to them changes the text that's sealed. It's only restored if its seal is right for the secret, and the trial then has just what it records. That holds because every restore checks the seal and replays the record.
- **Guessability, in part.** A report has the right number of `assignments`, and the right `blind_rate`.

The proofs stop in two places.
- That draws can't be predicted, that another secret gives other draws, and that a seal can't be forged all rest on HMAC-SHA-256, whose implementation Stet's docs call experimental and unreviewed. NOTES.md says which secrets HMAC treats as the same.
- They're about calls that return, so they don't rule out a panic, such as from running out of memory. Indexes and arithmetic that aren't proved safe are checked at run time.

## What's only tested
- A sound plan is accepted. An unsound plan, a damaged record and a refused amendment get the right error.
- The bounds can really be reached in a trial that's never amended.
- Sizes and orders are equally likely, every byte of the secret changes the draws, and draws and seals match Python's. The secrets that are refused for their zeros are those that HMAC treats like one of under 12 bytes.
- The watcher's `guessed`, `certain` and `rate()` agree with slower, plainer watchers, and an amendment leaves them as they were. That no other watcher does better follows from Bayes' rule if the draws are random, and isn't proved.
- No answer to an amendment shows where a block ends.
- Ids are alike just as "Subjects" says, for every Unicode character.
- `restore` accepts every record that `save` writes, and those that earlier versions wrote. The same calls save the same text as they did in those versions.
- The compiler refuses a program that copies a trial. A change prints in words, and this page's examples and the demo run in a project that imports the package.
- The calls work in three trials of 500,000 subjects, one of which has 400,000 amendments and another 300,000 renames (test/large.stet).

AGENTS.md says where the tests are.

## The calls
| Call | What it does |
|-|-|
| `Trial.new(plan, secret)` | It starts a trial. |
| `assign(subject, category)` | It returns the subject's assignment, and makes one if the subject is new. |
| `find(subject)`, `assignments()` | They look up one assignment, or list them all. |
| `category_of(subject)` | It gives the present name of the subject's category, even if that's closed or the subject has withdrawn. |
| `withdraw(subject)`, `has_withdrawn(subject)` | They record that a subject has left, and ask. |
| `amend(change, reason)` | It changes a category or the block sizes. |
| `starting_plan`, `plan`, `amendments` | These fields give the first plan, the plan in force, and the amendments in order. |
| `is_open(category)` | It says whether a category takes new subjects, and refuses an unknown one. |
| `balance(category)`, `overall_balance()` | They report each group's counts, both imbalances, and the worst that's possible. |
| `guessability(category)`, `overall_guessability()` | They report how many assignments a watcher could have guessed, and how many for certain. |
| `trace_of(subject)`, `traces()` | They give an assignment's block, that block's size and the position in it. |
| `save()`, `Trial.restore(saved, secret)` | They write the record as JSON, and read it back. A wrong secret or an altered record is refused. |

## The reports
**Imbalance** divides each group's count by its weight (in lowest terms), and takes the largest of these minus the smallest. It's an exact fraction in lowest terms, so `==` compares values. For 1:1 it's the difference in head count. For 2:1, counts of 8 and 4 give 0, while 9 and 4 give 1/2. `remaining_imbalance` is the same without those who withdrew, and nothing bounds it.

**The worst possible** for a category is the largest block size that the trial has ever allowed, divided by the sum of those weights, so blocks of up to 9 at 2:1 give 3. The whole trial's is that times the number of categories, closed ones included. After an amendment, it may be higher than anything that can still happen.

**The watcher** knows the plan, learns of each amendment as it's made, and sees each earlier assignment with its category, but not the secret or where blocks end. The watcher always guesses the likeliest group, and a tie among n groups that includes the right one counts as 1/n of a guess. Compare `rate()` with `blind_rate`, which is what always guessing the heaviest group gets on average.

## Subjects
**Ids have to be unique across the whole trial,** and not just within a category. If two sites use the same id, `assign` gives the second the first's assignment, and draws and records nothing. So check an id before you enroll it.

```stet
(id, site) = ("P01", "York")
if trial.category_of(id) is some(its_site) and its_site != site {
  Console.print("{id} is already in {its_site}, so {site} needs another id")
} else {
  enrolled = trial.assign(id, site)
  saved = trial.save()
  Console.print("{id} gets the {enrolled.group}")
}
```

Don't use an assignment's `category` for this, since another category may have that name after a rename. No check can tell two people apart if one site gives them the same id.

**A retyped id is refused.** Two ids are *alike* if they're equal once white space is dropped from both ends, and A to Z are taken as a to z. White space is whatever makes an id blank: Unicode's spaces, tabs and line breaks, and the zero-width U+200B to U+200D, U+2060 and U+FEFF. `assign` refuses a new id that's alike to one on record, in any category, and even if that subject has withdrawn. It fails with `:alike_subject(id)`, which gives the earliest such id but not its group. A saved record that already has alike ids still restores, and each keeps its own assignment.

**Any other misspelling is a new subject, and gets a new draw.** "P01", "P 01" and "P1" are three subjects. "É1" and "é1" are two, as are two encodings of "é".

Ids are recorded as given and never merged, so the other calls need the exact id. For any other id, `find`, `category_of` and `trace_of` give none, while `withdraw` and `has_withdrawn` fail with `:unknown_subject(id)`.

**A withdrawal has no time or reason on record, and can't be taken back.**

## The secret
**Take the secret from `Random.bytes(32)`, and use it for one trial only.** Nothing can tell whether it's random, so "0123456789abcdef" is accepted, though it's easy to guess.

**Keep the secret, the traces and the saved record from anyone who enrolls subjects.** The secret gives away every future group, and the others show where blocks end. An `Assignment`, an `Amendment` and a refusal show neither.

A new trial's secret needs 16 to 64 bytes, and at least 12 once the zero bytes at its end are dropped, since those add nothing to it. Otherwise it fails with `ShortSeed` or `LongSeed`. So it refuses a buffer that was never filled, or "1234" padded with zeros.

A saved trial's secret only needs 16 bytes of any kind, since an earlier version may have started it. If its secret is a padded one, anyone who guesses that knows its groups. **If its secret is over 64 bytes, never publish the secret's SHA-256,** even to show that it was fixed in advance, because that hash works just as the secret does.

## Keeping a trial
**Keep one live trial, and restore only its latest record.** Nothing stops you from restoring an older record, or the same one twice. That would deal the same places to other subjects, and the subjects that it lacks may get other groups.

A `Trial` can't be copied, so edit it where it's kept, and let tasks share it through a port (tests/sharing.tests). Where state has to be copyable, as in `shared_state` or a web page, keep the saved text instead, and restore, assign and save in one change.

**Restoring and saving for each subject costs more as the record grows,** since both go through all of it. On one machine, one save and restore took 2 ms at 1,000 subjects, 27 ms at 20,000 and 142 ms at 100,000. Once that passes a server's time limit for a request, which by default is 250 ms of CPU in Stet's HTTP server, **all enrollment stops,** since the record never shrinks. Some requests fail well before that, if callers come at once.

A large trial should instead keep one live `Trial` behind a port, and restore it only at start-up. `assign` itself doesn't get slower: 500,000 subjects take about a second to assign, and as long to restore. Saving alone is about a fifth of the cost of a save and restore. If that's also too much:
- In the same call to the port, add each successful `assign`, `withdraw` or `amend` to a stored log, before you tell anyone the result. If you can't, drop the live trial, and start up again.
- Save now and then, outside any request, and store the record together with how far the log had got.
- At start-up, restore that record, and repeat the log's later calls in order, before you take any new ones. They deal the same places again. The log has no seal, so guard it: a lost or altered call can change later subjects' groups.

## Amending a trial
```stet
_ = trial.amend(:add_category("Hull"), "Hull has ethics approval")
_ = trial.amend(:close_category("York"), "York is suspended for an audit")
_ = trial.amend(:set_block_sizes([6, 9, 12]), "Blocks of 3 proved guessable")
_ = trial.amend(:reopen_category("York"), "York passed its audit")
_ = trial.amend(:rename_category("Leeds", "Leeds General"), "The hospital changed its name")
saved = trial.save()  // Store this, as after any other change.

for made in trial.amendments {
  Console.print("{made.number}. {made.change}, after {made.after_subjects} subjects: {made.reason}")
}
```

`amend` returns the `Amendment` that it recorded, or fails with an `AmendmentRefusal`, such as `:blank_reason`. Groups and their ratio never change. A `Change` prints in words, such as `set block sizes to 6, 9, 12`.

| Change | What it does | Refused as |
|-|-|-|
| `:add_category(name)` | The category goes last in the plan, and starts at block 1, place 1. | `:blank_category`, or `:existing_category(name)` even if that one is closed |
| `:close_category(name)` | `assign` refuses new subjects there with `:closed_category(name)`, unless the id is blank or retyped. The category stays in the plan and the reports, and the other calls work as before. All categories may be closed at once. | `:unknown_category(name)` or `:already_closed(name)` |
| `:reopen_category(name)` | The category goes on where it stopped, in the same block if that was unfinished. | `:unknown_category(name)` or `:already_open(name)` |
| `:set_block_sizes(sizes)` | The sizes apply to each block whose first place is dealt from now on, in every category, closed and later ones included. | `:same_block_sizes` for the same sizes in the same order, or `:unsound_block_sizes(error)` with the error that a new plan would get |
| `:rename_category(from, to)` | It's still the same category, and stays open or closed. Its reports count all its subjects, under whichever name they came. | In this order: `:unknown_category(from)`, `:blank_category`, or `:existing_category(to)` even if that one is closed or is itself |

After a rename, every call takes the new name, while earlier assignments and traces and the starting plan keep the old one. A later amendment may use the old name, and a category that's added under it is a new one, with no subjects and with draws of its own. **So one name in the traces can stand for different categories, and one category can have several names.** To sort traces by category, follow the amendments as the next section says.

Versions of this package from before amendments refuse an amended record, and those from before renames refuse one that has a rename.

## Checking an assignment without this package
Let `draw(kind, n, limit)` be the HMAC-SHA-256 of the text `kind:n:name` under the secret, read as a big-endian number, modulo `limit`. The name is the category's *first name*, which is the one that it had in the starting plan or was added under, whatever it's called now. Count blocks and places from 1 in each category, and indexes from 0.
- Block n has the size at index `draw("size", n, number of sizes)` in the list that was in force when its first place was dealt.
- For place n, line up what's left of its block, group by group in the plan's order, and take the one at index `draw("place", n, number left)`.
- If k earlier categories had the same first name, which takes a rename, the text is `kind+k:n:name` for k of 1 or more. So if Leeds is renamed and another Leeds is added, their first places are drawn from `place:1:Leeds` and `place+1:1:Leeds`. Otherwise the second would repeat the groups of the first.

The saved record has all else that you need. Its `plan` is the starting plan, and if the trial was amended, its `amendments` follow the `traces`, like these:

```json
{"number":3,"change":{"set_block_sizes":[6,9,12]},"reason":"Blocks of 3 proved guessable","after_subjects":20}
{"number":5,"change":{"rename_category":["Leeds","Leeds General"]},"reason":"The hospital changed its name","after_subjects":31}
```

An amendment applies to the subjects whose `number` is greater than its `after_subjects`. So go through the traces in order, and before each one apply, in their order, the amendments that have come due.
- The list in force is that of the latest `set_block_sizes`, or else the starting plan's. It only matters to a subject who begins a block.
- Keep a list of the categories, beginning with the starting plan's. `add_category` puts a new one last, and `rename_category` gives the old name and then the new one. A trace or an amendment means the category that has that name at that point.
- The subject's category has to be in that list, and any `close_category` of it has to have been followed by a `reopen_category`, under whichever names.
- No amendment resets the count of blocks or places, or changes what's left of a block, a category's first name or its k.
