# blocks
A Stet package that assigns subjects to groups as they arrive (stratified permuted block randomization). You declare the groups, their ratio, the block sizes and the categories to balance separately. It deals each category from shuffled blocks that each hold the exact ratio, and records every assignment. It uses no files, clock or network.

Add it to a project with `stet add PATH/TO/THIS/FOLDER lab/blocks`, and then:

```stet
import lab/blocks { Group, Plan, Trial }

fn main() {
  plan = Plan {
    groups: [Group { name: "drug", weight: 2 }, Group { name: "placebo", weight: 1 }],
    block_sizes: [3, 6, 9],
    categories: ["Leeds", "York"],
  }

  secret = Random.bytes(32)  // Store this once, away from the people who enroll subjects.
  var trial = Trial.new(plan, secret)
  assignment = trial.assign("P01", "Leeds")
  var saved = trial.save()  // Store this after each change, before you tell anyone the result.
  Console.print("P01 gets the {assignment.group}")

  trial = Trial.restore(saved, secret)
  balance = trial.balance("Leeds")
  Console.print("The imbalance is {balance.imbalance}, and can't pass {balance.worst_possible}")
}
```

**Ids have to be unique across the whole trial,** and not just within a category. If two sites use the same id, `assign` gives the second the first's assignment, and draws and records nothing. So check an id before you enroll it. This example, like the later one, goes at the end of that `main`.

```stet
(id, site) = ("P01", "York")
if trial.category_of(id) is some(its_site) and its_site != site {
  Console.print("{id} is already in {its_site}, so {site} needs another id")
} else {
  enrolled = trial.assign(id, site)
  saved = trial.save()
  Console.print("{id} gets the {enrolled.group}")
}
```

Don't use an assignment's `category` for this. It's the name that the assignment was made under, which another category may have after a rename. No check can tell two people apart if one site gives them the same id.

demo/main.stet is a longer example, with a withdrawal, two amendments and all the reports. To run it in your project, change its `import blocks` to `import lab/blocks`.

| Call | What it does |
|-|-|
| `Trial.new(plan, secret)` | Starts a trial. Each block size has to hold the exact ratio. The secret needs 16 to 64 bytes, and at least 12 once the zero bytes at its end are dropped, or it fails with `ShortSeed` or `LongSeed`. It should be random, and must be used for one trial only. |
| `assign(subject, category)` | Returns the subject's assignment, which is the original one if it has been asked about before. Refuses a retyped id (see below), and a new subject in a closed category. |
| `find(subject)`, `assignments()` | Look up one assignment, or list them in order of arrival. |
| `category_of(subject)` | Gives the present name of the subject's category, even if it's closed or the subject has withdrawn. An id that isn't on record, byte for byte, has none. |
| `withdraw(subject)`, `has_withdrawn(subject)` | Record that a subject has left, and ask. Its assignment stands, and its place stays used. Both refuse an id that isn't on record, byte for byte, as `:unknown_subject(id)`. |
| `amend(change, reason)` | Adds, closes, reopens or renames a category, or changes the block sizes (see below). |
| `starting_plan`, `plan`, `amendments` | These fields give the plan that the trial started with, the plan now in force, and the amendments in order. |
| `is_open(category)` | Says whether a category takes new subjects. Refuses an unknown one. |
| `balance(category)`, `overall_balance()` | Report each group's count, the imbalance now, and the worst that's possible. |
| `guessability(category)`, `overall_guessability()` | Report how many assignments a watcher could have guessed, and how many for certain. |
| `trace_of(subject)`, `traces()` | Give an assignment's block, that block's size and the position in it. |
| `save()`, `Trial.restore(saved, secret)` | Write the record as JSON, and read it back. Restoring makes every assignment and amendment again, and refuses a wrong secret or an altered record. |

For a trial without categories, declare just one. To balance on several factors, declare each combination, such as "Leeds, over 65".

**Keep the secret, the traces and the saved record from anyone who enrolls subjects.** The secret gives away every future group, and the others show where blocks end. An `Assignment` shows neither.

**Nothing can tell whether a secret is random,** so take it from `Random.bytes(32)`. Zero bytes at a secret's end add nothing to it, so a new trial refuses a buffer that was never filled, or "1234" padded with zeros. But it accepts "0123456789abcdef", which is as easy to guess. A saved trial with a padded secret still restores, and anyone who guesses that secret knows its groups.

**If a running trial's secret is over 64 bytes, never publish its SHA-256,** even to show that the secret was fixed in advance. That hash works just as the secret does. A new trial refuses such a secret, but a saved one still restores with it.

**Keep one live trial, and restore only its latest record.** A `Trial` can't be copied, so edit it where it's kept, and let tasks share it through a port (tests/sharing.tests). Where state has to be copyable, as in `shared_state` or a web page, keep the saved text instead, and restore, assign and save in one change. Nothing stops you from restoring an older record, or the same one twice, and that would deal the same places to other subjects.

**Restoring and saving for each subject costs more as the record grows,** since both go through all of it. On one machine, one save and restore took 2 ms at 1,000 subjects, 27 ms at 20,000 and 142 ms at 100,000. Once that passes a server's time limit for a request, which by default is 250 ms of CPU in Stet's HTTP server, **all enrollment stops,** since the record never shrinks. Some requests fail well before that, if callers come at once.

A large trial should instead keep one live `Trial` behind a port, and restore it only at start-up. `assign` itself doesn't get slower. Saving alone is about a fifth of that cost. If that's also too much:
- In the same call to the port, add each successful `assign`, `withdraw` or `amend` to a stored log, before you tell anyone the result. If you can't, drop the live trial, and start up again.
- Save now and then, outside any request, and store the record together with how far the log had got.
- At start-up, restore that record, and repeat the log's later calls in order, before you take any new ones. They deal the same places again. The log has no seal, so guard it: a lost or altered call can change later subjects' groups.

## Amending a trial
```stet
_ = trial.amend(:add_category("Hull"), "Hull has ethics approval")
_ = trial.amend(:close_category("York"), "York is suspended for an audit")
_ = trial.amend(:set_block_sizes([6, 9, 12]), "Blocks of 3 proved guessable")
_ = trial.amend(:reopen_category("York"), "York passed its audit")
_ = trial.amend(:rename_category("Leeds", "Leeds General"), "The hospital changed its name")
saved = trial.save()  // Store this, as after any other change.

for made in trial.amendments {
  Console.print("{made.number}. {made.change}, after {made.after_subjects} subjects: {made.reason}")
}
```

`amend` returns the `Amendment` that it recorded, or fails with an `AmendmentRefusal` and changes nothing. A blank reason is refused first, as `:blank_reason`. Groups and their ratio never change. A `Change` prints in words, such as `set block sizes to 6, 9, 12` or `rename category "Leeds" to "Leeds General"`.

| Change | What it does | Refused as |
|-|-|-|
| `:add_category(name)` | It goes last in the plan, and starts at block 1, place 1. | `:blank_category`, or `:existing_category(name)` even if that one is closed |
| `:close_category(name)` | `assign` refuses new subjects there with `:closed_category(name)`, unless the id is blank or retyped. Asking again, looking up, tracing and withdrawing work as before, and it stays in the plan and in every report. All categories may be closed at once. | `:unknown_category(name)` or `:already_closed(name)` |
| `:reopen_category(name)` | It goes on where it stopped, in the same block if that was unfinished. | `:unknown_category(name)` or `:already_open(name)` |
| `:set_block_sizes(sizes)` | Applies to every category, closed and later ones included. A block begins when its first place is dealt, and one that has begun finishes at its own size. | `:same_block_sizes` for the same sizes in the same order, or `:unsound_block_sizes(error)` with the error that a new plan would get |
| `:rename_category(from, to)` | It's still the same category. It keeps its position in the plan in force, stays open or closed, and deals just what it would have, going on in the same block. Its reports count all its subjects, under whichever name they came. | In this order: `:unknown_category(from)`, `:blank_category`, or `:existing_category(to)` even if that one is closed or is itself |

After a rename, every call takes the new name, and new assignments and traces show it. Earlier ones keep the name that they were made under, as does the starting plan. The old name is then unknown, and a later amendment may use it. **So one name in the traces can stand for different categories, and one category can have several names.** To sort traces by category, follow the amendments as in "Checking an assignment without this package". A category that's added under a freed name is a new one, with no subjects and with draws of its own.

Neither an amendment nor a refusal shows where a block ends. Versions of this package from before amendments refuse an amended record, and those from before renames refuse one that has a rename.

## Retyped ids
Two ids are *alike* if they're equal once white space is dropped from both ends of each, and A to Z are taken as a to z. White space is whatever makes a subject blank: Unicode's spaces, tabs and line breaks, and the zero-width U+200B to U+200D, U+2060 and U+FEFF.

An id that's on record, byte for byte, gives its original assignment. `assign` refuses any other id that's alike to one on record, whatever category is passed, and even if that subject has withdrawn. It fails with `:alike_subject(id)`, which gives the id on record but not its group, and nothing changes. Ids are never merged. They're recorded as given, and looking up, tracing, withdrawing and asking about a withdrawal need the exact id.

**Any other misspelling is a new subject, and gets a new draw.** "P01", "P 01" and "P1" are three subjects. "É1" and "é1" are two, as are two encodings of "é".

A saved record that already has alike ids still restores, and each of them keeps its own assignment. A refusal then gives the earliest.

## The reports
**Imbalance** divides each group's count by its weight (in lowest terms), and takes the largest of these minus the smallest, as an exact fraction. For 1:1 it's the difference in head count. For 2:1, counts of 8 and 4 give 0, while 9 and 4 give 1/2. A category's worst possible is the largest block size that the trial has ever allowed, divided by the sum of those weights, so blocks of up to 9 at 2:1 give 3. It never falls. The whole trial's is that times the number of categories, closed ones included. Those who withdrew still count. `remaining_imbalance` leaves them out, and has no bound.

**The watcher** knows the plan, learns of each amendment as it's made and sees each earlier assignment, but not the secret or where blocks end, and always guesses the likeliest group. A tie among n groups that includes the right one counts as 1/n of a guess. An amendment never changes the score for earlier assignments. Compare `rate()` with `blind_rate`, which is what always guessing the heaviest group gets on average.

## Checking an assignment without this package
Let `draw(kind, n, limit)` be the HMAC-SHA-256 of the text `kind:n:name` under the secret, read as a big-endian number, modulo `limit`. The name is the category's *first name*, which is the one that it had in the starting plan or was added under, whatever it's called now. Count blocks and places from 1 in each category, and indexes from 0.
- Block n has the size at index `draw("size", n, number of sizes)` in the list that was in force when its first place was dealt.
- For place n, line up what's left of its block, group by group in the plan's order, and take the one at index `draw("place", n, number left)`.
- If k earlier categories had the same first name, which takes a rename, the text is `kind+k:n:name` for k of 1 or more. So if Leeds is renamed and another Leeds is added, their first places are drawn from `place:1:Leeds` and `place+1:1:Leeds`. Otherwise the second would repeat the groups of the first.

The saved record has all else that you need. Its `plan` is the starting plan, and if the trial was amended, its `amendments` follow the `traces`, like these:

```json
{"number":3,"change":{"set_block_sizes":[6,9,12]},"reason":"Blocks of 3 proved guessable","after_subjects":20}
{"number":5,"change":{"rename_category":["Leeds","Leeds General"]},"reason":"The hospital changed its name","after_subjects":31}
```

An amendment applies to the subjects whose `number` is greater than its `after_subjects`. So go through the traces in order, and before each one apply, in their order, the amendments that have come due.
- The list in force is that of the latest `set_block_sizes`, or else the starting plan's. It only matters to a subject who begins a block.
- Keep a list of the categories, beginning with the starting plan's. `add_category` puts a new one last, and `rename_category` gives the old name and then the new one. A trace or an amendment means the category that has that name at that point.
- The subject's category has to be in that list, and any `close_category` of it has to have been followed by a `reopen_category`, under whichever names.
- No amendment resets the count of blocks or places, or changes what's left of a block, a category's first name or its k.

## What's proved
These hold for every plan, secret and order of calls, however long the trial, as long as you keep one live trial and restore only its latest record. An older record is accepted too, and the subjects that it lacks may then get other groups.
- **Blocks.** In `traces()`, every finished block has the plan's exact ratio. A block has one of the sizes in force when it began, keeps that size, and is finished before its category starts another, with no position skipped or repeated. A category's traces are taken together, under whichever name they came (audit.stet).
- **The record.** `assignments()` and `traces()` list every subject once, in order of arrival. They, `find` and `trace_of` all give the group that the subject was told, and a trace gives the place that it was dealt and whether it has withdrawn.
- **The draws.** Every block's size and every place's group is the one that the recipe above gives, with the whole secret as the key. No two categories draw from the same text, whatever they are or were called. A secret under 16 bytes is refused, and a new trial also refuses one of over 64, or of under 12 without the zeros at its end. It calls no other secret too short or too long.
- **Balance.** No category's imbalance ever passes the bound that `balance` states, and the whole trial's never passes that of `overall_balance`. This counts those who withdrew, and nothing bounds the imbalance of those who remain. The bound comes from the largest size ever allowed, and never falls. Both reports give the true counts of subjects assigned and remaining, and work out the imbalances from them as "The reports" says. The fractions are in lowest terms, so `==` compares their values.
- **Asking again** about an id returns the original assignment and changes nothing, whatever category is passed. So ids have to be unique across the whole trial, and not just within a category.
- **A subject's category.** `category_of` gives the present name of the category that the subject was assigned in, after any amendments and in a restored trial, and never another category's name. It gives none just for an id that isn't on record.
- **A new subject** changes nobody else's assignment. It's refused only if its id is blank or alike to one on record, or its category is unknown or closed. A refusal changes nothing.
- **Retyped ids.** No call on a trial, new or restored, gives a place to a new id that's alike to one on record. `assign` refuses it as `:alike_subject` in any category, and gives the earliest such id. Which ids count as alike is only tested.
- **A withdrawal** changes no assignment and reopens no place, and later arrivals get the groups that they would have had anyway (proved.stet). `has_withdrawn` says whether that subject has withdrawn, after any amendments and in a restored trial. It and `withdraw` refuse just the ids that aren't on record, with the same refusal.
- **An amendment** changes no assignment, trace or block that has begun. It's refused for just the reasons in "Amending a trial", a blank reason first, and a refusal changes nothing. Otherwise it goes last in `amendments`, with its number, change, reason and count of subjects. No call alters an earlier amendment or the starting plan, and the plan in force and `is_open` always follow from them. Every subject's category was open when the subject arrived.
- **A rename** changes no figure in any report, and the category keeps its position in the plan. It goes on to deal the same groups, in the same blocks, as a trial without the rename that has the same arrivals, withdrawals and other amendments (proved.stet). That comparison leaves out an amendment that only one of the two would accept, such as reusing the old name, but "The draws" holds then too. Each assignment has the name that its category had when the subject arrived.
- **Saving.** A saved record has the starting plan, every trace, every amendment and a valid seal. A record is only restored if its seal is right for the secret, and the trial then has just that starting plan, those traces and those amendments. Any change to one of them changes the text that's sealed.
- **Guessability, in part.** A report's `assignments` is the number made in its category, or in the trial, and `blind_rate` is the heaviest group's share. How many the watcher guessed, or knew for certain, is only tested.

## Where the proofs stop
- That draws can't be predicted, that another secret gives other draws, and that a seal can't be forged all rest on HMAC-SHA-256, and on your keeping the secret. NOTES.md says which secrets HMAC treats as the same. Stet's docs call its implementation experimental and unreviewed.
- The proofs are about calls that return. They don't rule out a panic, such as from running out of memory. Indexes and arithmetic that aren't proved safe are checked at run time.
- What's proved of a restore holds because it checks the seal and every assignment and amendment on each call.

## What's only tested
- That a sound plan is accepted, and which error an unsound one gets.
- That the bounds can really be reached in a trial that's never amended. After an amendment they may be higher than anything that can still happen.
- Which refusal an amendment gets, if its reason isn't blank, and that no answer to one shows where a block ends, which is checked against a plain trial that has no blocks.
- That the secrets that are refused for their zeros are the ones that HMAC treats like a secret of under 12 bytes.
- That sizes and orders are equally likely, that changing any one byte of the secret changes the draws, and that draws and seals match Python's.
- The watcher's `guessed`, `certain` and `rate()`, including ties, and that an amendment leaves them as they were. Short histories, with and without changes of size, are checked against a version that tries every way of cutting them into blocks, and trials of 2,400 subjects in 40 categories against a plain watcher. That no other watcher does better follows from Bayes' rule if the draws are random, and isn't proved.
- Which ids are alike (ids.stet). Every Unicode character is tried at both ends of an id, and inside it.
- That `restore` accepts every record that `save` writes, including those with amendments, renames, alike ids, or a long or padded secret, and which error it gives for a damaged one. That a trial that's never amended saves the same text as it did before there were amendments, and one with no rename as it did before there were renames.
- That the compiler refuses a program that copies a trial (test/misuse.sh).
- How a change prints, and that this page's examples and the demo run in a project that imports the package (test/importer.sh).

test/large.stet assigns 500,000 subjects in 1,000 categories, which takes about a second, as does restoring them. It then retypes every id, and each is refused. A second trial has 400,000 amendments as well, and assigns no slower. A third has 300,000 renames, and reuses one name 100,000 times. It's then restored, and asked for every subject's category and whether that subject has withdrawn.
