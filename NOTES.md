# Notes

## Open questions
- **What happens to a post that no list asks for?** SPEC.md says that every pick is made from the lists, so it is published as vacant, for staff to settle. Handing it out anyway could give a party health when it wanted health only if finance had gone.
- **Do the lists become public at closing?** SPEC.md publishes only the sequence, so they don't. After closing, a list can be read by its party and by staff. A what-if gives away parts of the lists, so it is for staff alone.
- **Which rule settles ties?** SPEC.md names none, so staff choose one for each round, and it is published with the round.

## Rules that must always hold
1. A turn goes to the party with the highest seats / (posts so far + 1), of those whose lists ask for something that they can have. Fractions are compared exactly, and only the published rule settles a tie.
2. A party gets the first wish on its list that can be granted at its turn, and never a post that it didn't ask for, or whose conditions don't hold.
3. No post is given twice, and a committee's chair and deputy never come from the same party.
4. A post reserved for the opposition never goes to a governing party.
5. Nobody reads a wish list before closing. Only its own party seals or replaces it, and only before the closing time.
6. What has been published never changes: neither the terms and the tie rule, nor the sequence. Asking about a member changing parties changes nothing.
7. Only staff open or withdraw a round, and only before its closing time. Only staff issue keys.
8. A list is stored as its party wrote it, and each sealing shows on its public receipt, with the true time and the next revision.
9. The published turns, passes, ties, table and totals, and a what-if's changes, are a true and complete account of the picks.

## Other rules
- A round's terms and closing time can't be amended. To correct them, staff withdraw the round and open another. A withdrawn round stays on show, and its lists are never opened.
- A list that arrives at the closing time exactly is late.
- A party that sealed no list, or has no seats, gets no posts.
- A wish that can never be granted, such as a governing party's for a reserved post, is accepted and skipped.
- A post has "gone" whoever holds it, even the party that made the wish.
- A turn's `won_tie_against` names each party with the same quotient that the tie rule put behind, even one that would have passed.
- No pick is held back for a later one's sake. If the only opposition party takes a deputy's post, a reserved chair of that committee stays vacant.
- A what-if keeps every list as it was sealed, and every party on its side of the house.
- Staff issue the keys, so they could seal a list in a party's name. The public receipt's time and revision would show it.
- The list that's saved last counts, even if it's a delayed copy of an older request. The receipt's time and revision show it.
