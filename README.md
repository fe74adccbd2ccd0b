# blocks
A Stet package that assigns subjects to groups as they arrive (stratified permuted block randomization). You declare the groups, their ratio, the block sizes and the categories to balance separately. It deals each category from shuffled blocks that each hold the exact ratio, and records every assignment. It uses no files, clock or network.

Add it to a project with `stet add PATH/TO/THIS/FOLDER lab/blocks`, and then:

```stet
import lab/blocks { Group, Plan, Trial }

fn main() {
  plan = Plan {
    groups: [Group { name: "drug", weight: 2 }, Group { name: "placebo", weight: 1 }],
    block_sizes: [3, 6, 9],
    categories: ["Leeds", "York"],
  }

  secret = Random.bytes(32)  // Store this once, away from the people who enroll subjects.
  var trial = Trial.new(plan, secret)
  assignment = trial.assign("P01", "Leeds")
  saved = trial.save()  // Store this after each change, before you tell anyone the result.
  Console.print("P01 gets the {assignment.group}")

  trial = Trial.restore(saved, secret)
  balance = trial.balance("Leeds")
  Console.print("The imbalance is {balance.imbalance}, and can't pass {balance.worst_possible}")
}
```

demo/main.stet is a longer example, with a withdrawal and all the reports.

| Call | What it does |
|-|-|
| `Trial.new(plan, secret)` | Starts a trial. Each block size has to hold the exact ratio. The secret needs at least 16 bytes, and should be random and used for one trial only. |
| `assign(subject, category)` | Returns the subject's assignment, which is the original one if it has been asked about before. |
| `find(subject)`, `assignments()` | Look up one assignment, or list them in order of arrival. |
| `withdraw(subject)`, `has_withdrawn(subject)` | Record that a subject has left, and ask. Its assignment stands, and its place stays used. |
| `balance(category)`, `overall_balance()` | Report each group's count, the imbalance now, and the worst that's possible. |
| `guessability(category)`, `overall_guessability()` | Report how many assignments a watcher could have guessed, and how many for certain. |
| `trace_of(subject)`, `traces()` | Give an assignment's block, that block's size and the position in it. |
| `save()`, `Trial.restore(saved, secret)` | Write the record as JSON, and read it back. Restoring deals every assignment again, and refuses a wrong secret or an altered record. |

For a trial without categories, declare just one. To balance on several factors, declare each combination, such as "Leeds, over 65".

**Keep the secret, the traces and the saved record from anyone who enrolls subjects.** The secret gives away every future group, and the others show where blocks end. An `Assignment` shows neither. **Keep one live trial, and restore only its latest record.** A copy or an older record is still valid, and would deal the same places to other subjects.

## The reports
**Imbalance** divides each group's count by its weight (in lowest terms), and takes the largest of these minus the smallest, as an exact fraction. For 1:1 it's the difference in head count. For 2:1, counts of 8 and 4 give 0, while 9 and 4 give 1/2. A category's worst possible is the largest block size divided by the sum of those weights, so blocks of up to 9 at 2:1 give 3. The whole trial's is that times the number of categories. Those who withdrew still count. `remaining_imbalance` leaves them out, and has no bound.

**The watcher** knows the plan and sees each earlier assignment, but not the secret or where blocks end, and always guesses the likeliest group. A tie among n groups that includes the right one counts as 1/n of a guess. Compare `rate()` with `blind_rate`, which is what always guessing the heaviest group gets on average.

## Checking an assignment without this package
Let `draw(kind, n, limit)` be the HMAC-SHA-256 of the text `kind:n:category` under the secret, read as a big-endian number, modulo `limit`. Count blocks and places from 1 in each category, and indexes from 0.
- Block n has the size at index `draw("size", n, number of sizes)` in the plan's list.
- For place n, line up what's left of its block, group by group in the plan's order, and take the one at index `draw("place", n, number left)`.

## What's proved
These hold for every plan, secret and order of calls.
- Every finished block has the plan's exact ratio. A block has one of the plan's sizes, and is finished before its category starts another. Each place goes to one subject, who is told that place's group.
- No category's imbalance ever passes the bound that `balance` states. The assigned counts and the imbalance that it reports are those of the category's assignments.
- Asking about a subject again returns the original assignment and changes nothing. Assigning one subject changes no other's assignment. A new subject is refused only if it's blank or its category is unknown, and a refusal changes nothing.
- A withdrawal changes no assignment and reopens no place, and later arrivals get the groups that they would have had anyway (proved.stet).

## What's only tested
- Which plans are refused, that the ratio is in lowest terms, and that the bounds can really be reached.
- That sizes and orders are equally likely, and that draws match a separate implementation. That they can't be predicted rests on HMAC-SHA-256, and on your keeping the secret.
- The watcher, against a slow version that tries every way of cutting a history into blocks.
- The overall balance and the counts of those who remain, against a plain list.
- Listing assignments and traces, saving and restoring. Each restore checks the record's seal and every assignment as it runs.

test/large.stet assigns 500,000 subjects in 1,000 categories, which takes about half a second, as does restoring them.
