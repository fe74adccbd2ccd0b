# Notes

## Open questions about the spec
None.

## Rules that must always hold
1. Every finished block has the groups in exactly my ratio, and has one of the sizes that I allowed when it began.
2. No category is ever further out of balance than the bound that's stated at the time. That bound never falls.
3. Asking about a subject again gives the original assignment, and uses up no place.
4. A withdrawal changes nobody's group, now or later, and reopens no place.
5. Every assignment is on record, and can be worked out again from the starting plan, the amendments and the seed.
6. Without the seed, the traces or the saved record, nobody can guess the next group better than the watcher that I'm told about.
7. A new subject never gets a place if its id is alike to one on record, also after a restore.
8. A record that restored before still does, and its trial deals the same places as it would have.
9. Assigning a subject doesn't get slower as subjects or amendments mount up.
10. No amendment changes anyone's assignment or trace, or abandons, restarts or resizes a block that has begun.
11. No amendment changes the groups, their ratio, or the watcher's score for earlier assignments.
12. A new subject never gets a place in a category that's closed or not yet added, also in a restored record.
13. Every amendment is on record with its reason, and is sealed. One that's refused changes nothing.
14. Neither the list of amendments nor any answer to one shows where a block ends.
15. A rename changes no assignment or trace that has been made, and no figure in any report.
16. A renamed category deals the same groups, in the same blocks, as it would have without the rename.
17. No two categories of a trial share their draws, even if they began with the same name. One that's added under a freed name draws as README.md says, and that never changes.
18. I'm only told whether a subject has withdrawn, or which category it's in, for an id that's on record, and the answer is true after any amendments and restores.
19. No new trial starts with a secret that works just like one of under 12 bytes.
20. The same calls save the same text as they did before.

## Other rules
- The caller must restore the latest record. An older one is accepted, and the subjects that it lacks may then get other groups.
- The caller must use each secret for one trial only. Nothing checks this, and two trials with the same secret, ratio and block sizes deal categories that began with the same name in the same order.
- Zero bytes at the end of a secret make no difference, up to 64 bytes in all, since HMAC pads its key with zeros. Such secrets deal the same trial and restore each other's records.
- Imbalance is the largest of the groups' counts minus the smallest, once each is divided by its weight in lowest terms.
- Those who withdrew count toward the imbalance. The balance of those who remain is reported beside it, with no bound.
- The watcher knows the plan, each amendment once it's made, and every earlier assignment with its category, but not the seed or where blocks end. The watcher makes the best guess that this allows.
- Asking about a subject again under another category returns the original assignment, which names the original category. That holds even if the new category is unknown or closed, or the subject has withdrawn. The name is the one that it was made under, even if another category now has it.
- A ratio is reduced to lowest terms, so 2:2 allows a block of 2.
- A plan needs at least two groups, one block size and one category. A name or a size that's listed twice is refused, and so is a blank name.
- A new trial gives an unsound plan's error before any about the secret. A secret of over 64 bytes is too long, even if it's all zeros.
- The names of groups and categories are compared byte for byte.
- A blank subject is refused.
- Withdrawing twice is the same as withdrawing once.
- A saved record may be reformatted as JSON, but any other change to it is refused. So a running trial's plan can only be changed by an amendment.
- Leaving `"weight":1` out of a saved record counts as reformatting it, since a weight is 1 by default. So does adding `"amendments":[]` to a record that has none.
- The watcher counts two groups as tied if their chances are within 1e-12, so that rounding doesn't decide a guess.
- Asking whether an unknown category is open is refused, as its reports are.
- The same block sizes in another order are a change, since a size is drawn by its index.
- A printed change gives each name as it is, between quotes, with nothing escaped, as a refusal does.
