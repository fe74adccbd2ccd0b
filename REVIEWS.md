# Reviews

## 2027-01-06, at 21e9696
One small bug. No wrong assignment or report, lost data or panic was found.

### Bug: README.md's amendment example doesn't compile in a project that imports the package
- **Input.** In a new project, run `stet add PATH/TO/THIS/FOLDER lab/blocks`. Copy README.md's first example, and end its `main` with the loop from "Amending a trial":
  ```stet
  for made in trial.amendments {
    Console.print("{made.number}. {made.change}, after {made.after_subjects} subjects: {made.reason}")
  }
  ```
- **Right answer.** It compiles, and prints a line for each amendment. SPEC.md asks for a package that other programs import, and this is how README.md tells them to list the amendments.
- **What happened.** `stet run` stops at `{made.change}` with ``error: not-printable: A `lab/blocks.…` can't be interpolated``. demo/main.stet gets the same error at line 58 when it's copied to that project with `import lab/blocks`, though it runs inside this folder. The first example runs by itself, and a caller can still match on a `Change`.

### For the owner to decide
README.md or NOTES.md allows each of these, but each could hurt a trial. They use the ticket's plan and secret: A and B at 1:1, blocks of 4, Leeds and York, and `0123456789abcdef`.
1. **Two sites that both number their subjects from 001.** `assign("001", "Leeds")` gives B. `assign("001", "York")` then succeeds with that same assignment, so York's patient is told B, but is never drawn or recorded. The only sign is that the answer says Leeds, and renames spoil that sign. If Leeds is renamed and a new Leeds is added, 001 at the new site gets an answer that says Leeds. Should asking under a different category be refused?
2. **An older record restores without warning.** Save, and assign P01 (B) and P02 (A). Restore that save, and P02 gets B while P01 is gone. Should `restore` be able to take the count or the seal that the caller expects?
3. **A secret that's used twice repeats the trial.** A second trial with groups X and Y dealt Leeds YXYXXXYYXYXY, after the first's BABAAABBABAB. So anyone who saw the first knows the second, while the watcher's report is as usual.
4. **An id that looks the same can get a second draw.** After P01 (B), "P01" followed by an invisible left-to-right mark (U+200E) or soft hyphen (U+00AD) is a new subject, and the first of those got A. So are both encodings of "é1", and U+200E alone. Pasted text can hold these.
5. **A mistyped block size raises the bound for good.** Set the sizes to 400 and straight back to 4, with no subjects yet. Leeds's worst possible is then 200 for the rest of the trial, though its imbalance can't pass 2.
6. **Category names that look alike are accepted.** With York in the plan, adding "York " and renaming Leeds to "york" both succeed. One site could then be split across categories.
7. **A subject who has withdrawn gets an ordinary answer from `assign`,** even in a closed category. Whoever enrolls them again isn't told, and they still count as withdrawn.

The open question in NOTES.md, on the draws of a category that's added under a freed name, still stands. The package does what README.md's recipe says there.

### What was tried
The first four went through a separate project that imports the package.
- 1,500 random trials of 200 calls each, against a Python model of README.md's recipe, refusals and reports, with a watcher in exact fractions. They mixed all five amendments, reused names, withdrawals, retyped ids and restores. Names had quotes, NULs, line breaks and text like the seal's and the draws', weights went up to 2^50, and sizes up to the largest Int. Every answer agreed.
- Saved records that were reordered, indented, escaped or given a byte-order mark, which all restored. Ones that were cut at each character, doubled, nested a million deep or given repeated keys, extra cases or overflowing numbers were all refused. A record used as an id, a category and a reason inside another restored.
- 1,000 block sizes with 50,000 subjects, 500 groups, 100,000 categories, blocks of a million and a 13 MB id. The slowest call was the watcher with 1,000 sizes, at 2.5 s.
- README.md's examples, the demo, and reading each report's figures.
- Copying a trial by `copy`, `List.filled`, `Frozen` or `..`, printing or encoding one, and editing its plan or amendments. The compiler refused each.
- test/large.stet. Its first assigning and restoring laps took about 1.2 s and 1.5 s, checks included, where README.md says under a second.
