# Reviews

## 2027-01-06, at 21e9696
One small bug. No wrong assignment or report, lost data or panic was found.

### Bug: README.md's amendment example doesn't compile in a project that imports the package
- **Input.** In a new project, run `stet add PATH/TO/THIS/FOLDER lab/blocks`. Copy README.md's first example, and end its `main` with the loop from "Amending a trial":
  ```stet
  for made in trial.amendments {
    Console.print("{made.number}. {made.change}, after {made.after_subjects} subjects: {made.reason}")
  }
  ```
- **Right answer.** It compiles, and prints a line for each amendment. SPEC.md asks for a package that other programs import, and this is how README.md tells them to list the amendments.
- **What happened.** `stet run` stops at `{made.change}` with ``error: not-printable: A `lab/blocks.…` can't be interpolated``. demo/main.stet gets the same error at line 58 when it's copied to that project with `import lab/blocks`, though it runs inside this folder. The first example runs by itself, and a caller can still match on a `Change`.

### For the owner to decide
README.md or NOTES.md allows each of these, but each could hurt a trial. They use the ticket's plan and secret: A and B at 1:1, blocks of 4, Leeds and York, and `0123456789abcdef`.
1. **Two sites that both number their subjects from 001.** `assign("001", "Leeds")` gives B. `assign("001", "York")` then succeeds with that same assignment, so York's patient is told B, but is never drawn or recorded. The only sign is that the answer says Leeds, and renames spoil that sign. If Leeds is renamed and a new Leeds is added, 001 at the new site gets an answer that says Leeds. Should asking under a different category be refused?
2. **An older record restores without warning.** Save, and assign P01 (B) and P02 (A). Restore that save, and P02 gets B while P01 is gone. Should `restore` be able to take the count or the seal that the caller expects?
3. **A secret that's used twice repeats the trial.** A second trial with groups X and Y dealt Leeds YXYXXXYYXYXY, after the first's BABAAABBABAB. So anyone who saw the first knows the second, while the watcher's report is as usual.
4. **An id that looks the same can get a second draw.** After P01 (B), "P01" followed by an invisible left-to-right mark (U+200E) or soft hyphen (U+00AD) is a new subject, and the first of those got A. So are both encodings of "é1", and U+200E alone. Pasted text can hold these.
5. **A mistyped block size raises the bound for good.** Set the sizes to 400 and straight back to 4, with no subjects yet. Leeds's worst possible is then 200 for the rest of the trial, though its imbalance can't pass 2.
6. **Category names that look alike are accepted.** With York in the plan, adding "York " and renaming Leeds to "york" both succeed. One site could then be split across categories.
7. **A subject who has withdrawn gets an ordinary answer from `assign`,** even in a closed category. Whoever enrolls them again isn't told, and they still count as withdrawn.

The open question in NOTES.md, on the draws of a category that's added under a freed name, still stands. The package does what README.md's recipe says there.

### What was tried
The first four went through a separate project that imports the package.
- 1,500 random trials of 200 calls each, against a Python model of README.md's recipe, refusals and reports, with a watcher in exact fractions. They mixed all five amendments, reused names, withdrawals, retyped ids and restores. Names had quotes, NULs, line breaks and text like the seal's and the draws', weights went up to 2^50, and sizes up to the largest Int. Every answer agreed.
- Saved records that were reordered, indented, escaped or given a byte-order mark, which all restored. Ones that were cut at each character, doubled, nested a million deep or given repeated keys, extra cases or overflowing numbers were all refused. A record used as an id, a category and a reason inside another restored.
- 1,000 block sizes with 50,000 subjects, 500 groups, 100,000 categories, blocks of a million and a 13 MB id. The slowest call was the watcher with 1,000 sizes, at 2.5 s.
- README.md's examples, the demo, and reading each report's figures.
- Copying a trial by `copy`, `List.filled`, `Frozen` or `..`, printing or encoding one, and editing its plan or amendments. The compiler refused each.
- test/large.stet. Its first assigning and restoring laps took about 1.2 s and 1.5 s, checks included, where README.md says under a second.

## 2027-01-06, second review, at 4ec7240
No new bug was found. The code hasn't changed since the review above, so its bug and its seven questions still stand.

### For the owner to decide
README.md or NOTES.md allows each of these, but each could hurt a trial. They use the plan and the secret above, unless they say otherwise.
1. **README.md's advice for `shared_state` gets slower with each subject, until a server enrolls nobody.** It says to "restore, assign and save in one change", which goes through the whole record every time. In an HTTP server with the default settings, blocks of 4 and 6 and one caller, an enrollment took 3 ms at 1,000 subjects, 46 ms at 20,000 and 122 ms at 50,000. At 100,000, 9 of 20 got a 500 for passing the server's CPU limit of 250 ms, and at 200,000 all 20 did. With 16 callers at once, one of 48 already failed at 20,000. Nobody was told a wrong group. `assign` itself keeps NOTES.md's rule 9, but that rule and README.md's 500,000 subjects in under a second don't prepare a reader for this. Should README.md give the cost?
2. **`has_withdrawn` says false for a retyped id.** Assign P01 and withdraw it. `has_withdrawn("p01")` and `has_withdrawn("P01 ")` are then false, just as for someone who's still taking part, though `assign` and `withdraw` refuse "p01". A program that asks before it contacts or doses a subject would go ahead. Should an id that isn't on record be refused?
3. **A withdrawal has no reason or time, and can't be taken back.** Withdrawing P01 before P02 arrives saves the same text as withdrawing it afterward, so an auditor can't tell when it happened. And withdrawing P10 in mistake for P01 is for good, short of restoring an older record.
4. **Withdrawals can empty a group while the imbalance is 0.** Assign 40 in Leeds, and withdraw the 20 who got B. The imbalance is 0 of a worst possible 2, with 20 in A and nobody in B. Only `remaining_imbalance`, which is 20, and the tallies show it, and README.md's example and the demo print the imbalance without `remaining_imbalance`.
5. **Zeros count toward a secret's 16 bytes, but add nothing to it.** "1234" padded with zeros to 32 bytes starts a trial, which restores with "1234" padded to 16. A buffer that was never filled is accepted too: 16 and 32 zero bytes both deal Leeds ABABBABABABA, which anyone can work out. Should a new trial refuse a secret that's under 16 bytes without its final zeros?
6. **An old trial's long secret still has a stand-in,** as README.md warns. A record saved by 143372a under a 100-byte secret restored with just that secret's SHA-256, and dealt the same next groups.

### What was tried
All but the package's own release went through separate projects that import it.
- Five earlier versions (143372a, 4424b8d, 9f264c5, da9bfbd and 4bdeee5) against this one. For each, 400 random trials gave the same answers and saved text. Another 400 of its records, with alike ids, long secrets or amendments where it allowed them, restored here and went on the same, with and without a rename. Each of those versions refused the renamed records.
- JavaScript and WebAssembly builds against the native one, on 600 random trials with all five amendments, and weights and sizes past 2^53. Every answer agreed, and both restored the native records. A web page that keeps the saved text built, and passed a short test.
- A server on four cores, with the trial behind a locked port and as saved text in `shared_state`. Each took 600 calls from 16 callers at once, with repeats and retyped ids. Every group that was told was on record, and both records restored.
- `stet release` of the package and of README.md's first example, and `stet prove deps` from that example. All passed.
- About 25 more ways to copy a trial, through lists, maps, boxes, generics and tasks. The compiler refused each, and `trace` shows neither the secret nor the blocks.
- Draws against Python's HMAC, for names of 1 to 200 bytes under 15 lengths of secret. All agreed.
- 16 near misses of a record's JSON, such as `1.0`, a null, a seal in capitals and half a surrogate pair, which were all refused. One that went through `jq -S` and got CR LF line ends restored. Swapping `restore`'s arguments didn't put the secret in the error.
- The watcher on 200,000 subjects in one category, with a huge size among small ones. A run took about a second, except with 100 small sizes and one of 100,000,000, which took 22 s.
- Timing `assign`. A block's first place takes about 0.6 µs longer on average, so a timer in the same process gets a hint of where blocks begin.
- Printing what the calls return. Like the `Change` in the bug above, an `Assignment`, `Trace`, `Balance`, `Tally`, `Plan` or `Amendment` can't be interpolated whole by an importer, though README.md doesn't say that they can. The refusals and errors that were tried all print.
