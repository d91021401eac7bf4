# Notes

## Rules that must always hold
These cover the history that the data has. Restoring an old copy undoes all that was saved since, and README.md has to say so.

1. A turn goes to the party with the highest seats / (posts so far + 1), of those whose lists ask for something that they can have. Fractions are compared exactly, and only the published rule settles a tie.
2. A party picks the first wish on its list that can be granted at its turn, and never a post that it didn't ask for, or whose conditions don't hold.
3. No post has two holders, and a committee's chair and deputy never come from the same party.
4. A governing party never has a post that's reserved for the opposition.
5. A held post stays with its party, through any number of follow-ups and in any what-if, until staff vacate it. In all of these rules it counts as if its party had picked it, though only the new picks are turns, or need a wish.
6. Only a closed round is followed, and it never has two follow-ups that aren't withdrawn. A follow-up has the earlier round's terms, apart from the seats and sides that staff change. So a party stays on its side until staff move it.
7. What has been published never changes. No what-if, follow-up or change of sides alters a round's terms, its result or the answer to a what-if.
8. The published turns, passes, ties, table and totals, and a what-if's changes, are a true and complete account of the picks.
9. Nobody reads a wish list before closing, or can test a guess at it, even with its party's key. README.md gives the limits of that secrecy.
10. A list is sealed or replaced only with its party's key, and only before the closing time. It's stored as its party wrote it, and each sealing shows on its public receipt, with the true time and the next revision.
11. A list replaces only the revision that its `replaces` names, which is 0 if it has none. So every sealing takes effect at most once, however often and however late it arrives.
12. Only staff open or withdraw a round, even a follow-up, and only before its closing time. Only staff issue keys.
13. Each key that's issued has exactly one true entry in its round's record, which doesn't depend on the log, and is never changed or lost, even in a crash. Its audit line names the clerk, the round and the party. Neither shows anything of the key.
14. A new round closes before the year 10000 in UTC, so that other programs can read its time. It reserves no office twice, unless it's a follow-up, which takes the earlier round's committees as they are. A stored round that breaks this rule is still shown as it was published, and can be closed and followed.

## Other rules
SPEC.md and README.md give the rest.

### Picking
- A party that sealed no list, or has no seats, gets no new posts.
- A wish that can never be granted, such as a governing party's for a reserved post, is accepted and skipped.
- No pick is held back for a later one's sake, even if a reserved post then stays vacant.
- A post has `gone` whoever holds it, even the wishing party.
- A turn's `won_tie_against` names each party with the same quotient that the tie rule put behind, even one that would have passed. It and `passed` are in the order of the terms.
- A what-if keeps every list as it was sealed, and every party on its side of the house. A move that can't be made gets 400, even before closing.

### Rounds
- A code is 1 to 40 lower-case letters, digits or hyphens. A name or a title is at most 400 bytes, and isn't blank.
- A repeated office is refused before `repeated_code`, and that before `closes_in_past`. Its `field` is that of the first such committee.
- A closing stands even if the clock was fast. While the clock is past the year 9999, no round or follow-up can be opened, since none could meet rule 14.
- A round's `status` is `open` until its picks are saved, which a full disk can delay. It takes no list meanwhile.
- A withdrawn round stays on show with its receipts, and its lists are never opened. If it's a follow-up, it still shows its `follows`, its `held`, its seats and its sides.
- A page of `GET /rounds` has 50 rounds, unless its `limit` asks for 1 to 200.

### Keys and lists
- A key can be issued whatever its round's status, and gets an entry as any other does. The record is in the order of issue, even if the clock was set back.
- A party's revision carries on when its key is replaced.
- A list counts from when it's saved, and not from when it arrives. Its time is the millisecond at which its turn to be saved comes, once all of it has arrived. At the closing time exactly, it is late.
- A request to read a list that was never sealed gets 404, but only after closing, and only for its party and staff.
- Every other refusal of a list comes before `stale_revision`, which is the same whether or not the wishes match the sealed ones.
- A `replaces` that's null, has an exponent or is over 2^63 - 1 gets 400, like one that's negative or isn't a whole number.

### Follow-ups
- A follow-up in which no post is held shows `held` as `[]`.
- A follow-up opens even if no party could take what's vacant.
- A `vacate`, `seats` or `sides` that is null gets 400, like any list that is null.
- If several entries are bad, the `field` is the first, taking `vacate`, `seats` and `sides` in that order. Of a repeated pair, it's the later. If several parties would govern with a reserved post, it's the first of them in `sides`.
