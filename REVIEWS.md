# Reviews

## 2027-01-08, at 3ff2faf: no bug found

### For the owner to decide
README.md or NOTES.md names each of these gaps. Each was seen on the built server, and could hurt a user.

1. **Timing shows roughly how long a sealed list is, before closing.** With a party's key, which staff can issue themselves, send `{"wishes": [], "replaces": 99}` 3,000 times. The median 409 took 64 µs if the sealed list was empty, 66 µs for 100 wishes of one condition, and 81 µs for the largest list. The receipt doesn't change. A list of 20 wishes could hardly be told from an empty one, and the public receipts showed no difference. Does rule 5 cover a list's length?
2. **Closing one round can make a list in another late.** A list was sent 150 ms before its closing time, while a round at the limits was closing. It waited, and got 409 `not_open`. Should a list count from when it arrives?
3. **A party can't join the government and keep a reserved post** (the open question in NOTES.md). Blue holds the audit chair, and a follow-up that has Blue governing gets 400 unless it vacates that chair.
4. **While every post is held, a change of sides puts a post at risk.** `sides` alone gets 409 `nothing_vacant`, so staff have to vacate a post, which its holder may not win back. They can instead wait, and send `sides` at the next real vacancy.
5. **A mistake in a follow-up is final once it closes.** After one that vacated the wrong post had closed, withdrawing it got 409 `not_open`, and following the earlier round again got 409 `already_followed`. The party can get the post back only by winning it in another follow-up.

Two more were seen that NOTES.md gives as settled rules. A clerk can issue a new key and seal an empty list with it, which locks the party out and leaves it no posts. And a reserved chair stays vacant if the only opposition party takes the deputy's post first, even when every party lists every post.

### What was tried
- **The picking:** 240 random chains of five rounds, with many ties, conditions, parties with no seats, vacated posts, new seats and sides, and withdrawals. All 1,200 results and 2,259 what-ifs matched a model written from the rules. The results and terms were the same after a kill.
- **Input:** README.md's examples, far and odd closing times, odd names and codes, misspelt and repeated fields, malformed conditions, and paging.
- **Callers:** a stranger, a rival, another round's key, replaced keys, and repeats with an `idempotency-key`. Of 32 sealings of one revision at once, or 32 follow-ups, just one was accepted. Of 3,000 keys issued for one party, one worked, and each had its audit line. A list whose last byte came after closing was refused.
- **Size:** four rounds at the limits closed in 1.2 s together, and a what-if on one took 0.2 s. A kill at closing time gave the same result.
- **Storage:** 15 stops and kills during sealing lost no acknowledged list. A round that couldn't be saved closed once it could. Data behind a link worked, and a second server on the same data was refused.
- **Damage:** the server wouldn't start on a journal that was halved, emptied, removed or changed in the middle. One that lost its last 200 bytes after a kill started without its last two sealings, and logged a torn end. When the data folder was swapped for a copy while in use, one more sealing went to the old folder, and then writes got 503.

## 2027-01-08, at 5acf402: no bug found

This review looked where the one above didn't, and didn't repeat its checks of the picking.

### For the owner to decide
The five questions above still stand. These were seen too, and could hurt a user.

6. **Restoring an old copy of the data can change a published result, with no warning.** Red sealed the finance chair, and the folder was copied. Red then got a new key, sealed the health chair instead, and won it. Started on the copy, the server at once closed the round again, and published Red as chair of finance. The replaced key worked again, and the new one got 401. The server can't know that a copy is old, but README.md says nothing of backups. Should it say to take one after each closing?
7. **A clock that's briefly fast closes a round early, for good.** In a simulated run, the clock was put two hours ahead for 70 seconds, and then put right. A round with nearly an hour left stayed closed, and a list and a withdrawal each got 409 `not_open`. README.md does say that the clock is trusted.
8. **A key can be issued with no audit line, if the log's reader stalls.** Standard error was a pipe that nobody read, while a party sent 120,000 refused sealings. Ten keys were then issued. When reading resumed, the log said that 229,600 lines weren't written, and had none of the ten. README.md names only a crash and a full disk as ways to lose a line. Should a key be refused when its line can't be written?
9. **A list without `replaces` still undoes a correction,** as README.md warns. Red sealed finance without it, corrected that to health with it, and got finance once the first request came again. A `replaces` in the query string, or an `If-Match` header, is ignored, so that list is sealed unprotected. Should `replaces` be required?
10. **Lists can be read from the data folder before closing,** as README.md says. The committees of a five-wish list could be picked out of the journal's bytes, in order. Only the server's own user can open the folder. Should whoever runs the machine, or holds a backup, be able to read them?

### What was tried
- **Other releases:** data from builds of 90258dd, 709b653 and 1552192, after a stop and after a kill. Terms, receipts, lists, results, what-ifs, keys and stored repeats carried over, and those rounds could be followed. Going back worked until there was a follow-up. Then the first two refused to start, and the third closed a round by its new sides.
- **HTTP:** other methods, content types and encodings, deep or huge bad JSON, odd conditions, paths and `authorization` headers, and one `idempotency-key` used across routes, parties and clerks.
- **The audit line:** 14 odd names for a clerk and 8 odd codes, an escaped code, and attempts to forge a line or name another party. Each key's line named the right clerk and party.
- **One party against the rest:** 10,000 of the largest lists, 32 at a time, delayed a rival's sealing by 41 ms at most. Ten kills meanwhile, with the journal being rewritten between them, lost no acknowledged list. Nor did 3,000 wrong keys or 3,000 unfinished requests keep anyone out.
- **Many rounds:** 2,700 due at one moment all closed, through a kill, and 300 withdrawn ones didn't. Paging gave each round once, in order, while more were opened. A chain of 400 follow-ups kept its holders. In 400 races of a withdrawal with closing and a follow-up, every outcome was consistent.
- **A strained machine:** the largest round closed in 1.6 s on a quarter of one core, and 48 what-ifs at once all agreed. With 128 MB of memory filled by lists, large sealings and a what-if got 503, and a closing ran out of memory once and then succeeded.
- **Time:** a server that was paused across the closing time refused the waiting list, and closed the round. With the simulated clock set back, a round waited for its time, and the list of rounds kept its order through a restart.
