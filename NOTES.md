# Notes

## Open questions about the spec
None.

## Rules that must always hold
1. Every finished block has the groups in exactly my ratio, and has one of the sizes that I allowed when it began.
2. No category is ever further out of balance than the bound that's stated at the time. That bound never falls.
3. Asking about a subject again gives the original assignment, and uses up no place.
4. A withdrawal changes nobody's group, now or later, and reopens no place.
5. A new subject never gets a place if its id is alike to one on record, or if its category is closed or not yet added. That holds after a restore too, and no restored record has a subject who came while its category was closed or not yet added.
6. No amendment changes the groups, their ratio, anyone's assignment or trace, or the watcher's score for earlier assignments, and none abandons, restarts or resizes a block that has begun. A rename also changes no figure in any report, and none of the groups or blocks that its category goes on to deal. An amendment that's refused changes nothing.
7. Every assignment, and every amendment with its reason, is on record and sealed. Every assignment can be worked out again from the starting plan, the amendments and the secret.
8. Without the secret, the traces or the saved record, nobody can guess the next group better than the watcher that I'm told about. So neither the list of amendments nor any answer to one shows where a block ends.
9. No two categories of a trial share their draws, even if they began with the same name.
10. No new trial starts with a secret that works just like one of under 12 bytes.
11. I'm only told whether a subject has withdrawn, or which category it's in, for an id that's on record, and the answer is true after any amendments and restores.
12. Every version draws as README.md's recipe says, and saves the same text for the same calls. A record that any version could restore still restores, and its trial goes on to deal the same places.
13. Assigning a subject doesn't get slower as subjects or amendments mount up.

## Other rules
- A plan with several faults gets the error for the first of these: fewer than two groups, no block size, no category, a blank name, a group listed twice, a category listed twice, a size listed twice, a weight under 1, and a size that can't hold the exact ratio.
- A ratio is reduced to lowest terms, so 2:2 allows a block of 2.
- The names of groups and categories are compared byte for byte.
- A new trial gives an unsound plan's error before any about the secret, and a secret of over 64 bytes is too long even if it's all zeros. A restore refuses a secret that's too short before it reads the record.
- Two secrets of up to 64 bytes that differ only in the zero bytes at their ends deal the same trial and restore each other's records, since HMAC pads its key with zeros.
- Two trials with the same secret, ratio and block sizes deal the same groups in categories that began with the same name. Nothing checks that a secret is used only once.
- Asking about a subject again returns the original assignment even if the category that's passed is unknown or closed, or the subject has withdrawn.
- Withdrawing twice is the same as withdrawing once.
- The reports refuse a category that's unknown.
- The watcher counts two groups as tied if their chances are within 1e-12, so that rounding doesn't decide a guess.
- A saved record may be reformatted as JSON, which includes leaving out `"weight":1` or adding `"amendments":[]` to a record that has none. Any other change to it is refused, so only an amendment can change a running trial's plan.
- A printed change gives each name as it is, between quotes, with nothing escaped, as a refusal does.
