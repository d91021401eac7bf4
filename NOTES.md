# Notes

## Open questions
None.

## Rules that must always hold
1. A turn goes to the party with the highest seats / (posts so far + 1), of those whose lists ask for something that they can have. Fractions are compared exactly, and only the published rule settles a tie.
2. A party gets the first wish on its list that can be granted at its turn, and never a post that it didn't ask for, or whose conditions don't hold.
3. No post is given twice, and a committee's chair and deputy never come from the same party.
4. A post reserved for the opposition never goes to a governing party.
5. Nobody reads a wish list before closing, or can test a guess at it, even with its party's key. It is sealed or replaced only with that key, and only before the closing time.
6. What has been published never changes: neither the terms and the tie rule, nor the sequence. Asking about a member changing parties changes nothing.
7. Only staff open or withdraw a round, even a follow-up, and only before its closing time. Only staff issue keys.
8. A list is stored as its party wrote it, and each sealing shows on its public receipt, with the true time and the next revision.
9. The published turns, passes, ties, table and totals, and a what-if's changes, are a true and complete account of the picks.
10. A list replaces only the revision that its `replaces` names, which is 0 if it has none. So every sealing takes effect at most once, however often and however late it arrives.
11. The audit line for issuing a key names the clerk, the round and the party, and never the key.
12. A held post stays with its party, through any number of follow-ups and in any what-if, until staff vacate it.
13. Only a closed round is followed, and it never has two follow-ups that aren't withdrawn, so no post has two holders. A follow-up has the earlier round's terms, apart from seats and sides.
14. In a follow-up, a held post counts as if its party had picked it. So rules 1 to 4 and 9 hold of the held posts and the new picks together, though only the new picks are turns, or need a wish.
15. A party's side changes only when staff say so, and then lasts through later follow-ups until they change it again.
16. A change of sides never alters an earlier round's terms, result or what-if.
17. Each key that's issued has exactly one true entry in its round's record, which is never changed or lost, even in a crash. The record doesn't depend on the log, and shows nothing of a key. Keys from releases before the record have no entries.
18. A new round's terms reserve no office twice. A follow-up takes the earlier round's committees as they are.
19. A new round, even a follow-up, closes before the year 10000 in UTC, so that other programs can read its time.
20. A stored round is shown as it was published, and can be closed and followed, even if it's from before rules 18 and 19 and breaks them.

## Other rules
- Staff are trusted with the keys. The receipts, the record of keys and the audit lines are the check on them.
- The clock is trusted, so a closing stands even if the clock was fast.
- Whoever can read the data folder, or a copy of it, is trusted with the lists.
- Secrecy (rule 5) doesn't cover what timing shows of a list's length.
- The service can't know that a copy of its data is old. Restoring one undoes all that was saved since, so the rules that must always hold cover only the history that the copy has. README.md has to give that limit.
- No pick is held back for a later one's sake, even if a reserved post then stays vacant.
- A post has `gone` whoever holds it, even the wishing party.
- A post that isn't held, and that no list asks for, is vacant at closing.
- Lists stay private after closing: only a list's party and staff can read it. The what-if is for staff alone.
- Staff choose the tie rule for each round.
- A round's terms and closing time can't be amended. To correct them, staff withdraw the round and open another. A withdrawn round stays on show, and its lists are never opened.
- A list counts from when it's saved, and not from when it arrives. Its time is the millisecond at which its turn to be saved comes, once all of it has arrived. At the closing time exactly, it is late.
- A round's `status` is `open` until its picks are saved, which a full disk can delay. It takes no list meanwhile.
- A party that sealed no list, or has no seats, gets no new posts. It keeps those that it holds.
- A wish that can never be granted, such as a governing party's for a reserved post, is accepted and skipped.
- A turn's `won_tie_against` names each party with the same quotient that the tie rule put behind, even one that would have passed. It and `passed` are in the order of the terms.
- A what-if keeps every list as it was sealed, and every party on its side of the house.
- Every other refusal of a list comes before `stale_revision`, which is the same whether or not the wishes match the sealed ones.
- A `replaces` that's null, has an exponent or is over 2^63 - 1 gets 400, like one that's negative or isn't a whole number.
- A key can be issued whatever its round's status, and gets an entry as any other does. The record is in the order of issue, even if the clock was set back.
- A party's revision carries on when its key is replaced.
- A follow-up in which no post is held shows `held` as `[]`. A withdrawn one still shows its `follows`, its `held`, its seats and its sides.
- The `field` for a bad entry in `vacate`, `seats` or `sides` is the whole entry, such as `vacate[1]`. It's the first bad one, with the lists in that order, and of a repeated pair it's the later.
- A repeated office is refused before `repeated_code` and `closes_in_past`, and its `field` is that of the first such committee.
- While the clock is past the year 9999, no round or follow-up can be opened, since none could meet rule 19.
- A `vacate`, `seats` or `sides` that is null gets 400, like any list that is null.
- `nothing_vacant` asks only whether every post would be held. A follow-up opens even if no party could take what's vacant.
- A change of sides waits for a vacancy, since a follow-up needs one.
- A closed follow-up is final. A mistake in it can be put right only by following it.
- A party can't join the government until staff vacate its reserved posts. That refusal comes after every other. It's a 400, whose `field` is the first such party's entry in `sides`.
