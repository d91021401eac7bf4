# Reviews

## 2027-01-08, at 3ff2faf: no bug found

### For the owner to decide
README.md or NOTES.md names each of these gaps. Each was seen on the built server, and could hurt a user.

1. **Timing shows roughly how long a sealed list is, before closing.** With a party's key, which staff can issue themselves, send `{"wishes": [], "replaces": 99}` 3,000 times. The median 409 took 64 µs if the sealed list was empty, 66 µs for 100 wishes of one condition, and 81 µs for the largest list. The receipt doesn't change. A list of 20 wishes could hardly be told from an empty one, and the public receipts showed no difference. Does rule 5 cover a list's length?
2. **Closing one round can make a list in another late.** A list was sent 150 ms before its closing time, while a round at the limits was closing. It waited, and got 409 `not_open`. Should a list count from when it arrives?
3. **A party can't join the government and keep a reserved post** (the open question in NOTES.md). Blue holds the audit chair, and a follow-up that has Blue governing gets 400 unless it vacates that chair.
4. **While every post is held, a change of sides puts a post at risk.** `sides` alone gets 409 `nothing_vacant`, so staff have to vacate a post, which its holder may not win back. They can instead wait, and send `sides` at the next real vacancy.
5. **A mistake in a follow-up is final once it closes.** After one that vacated the wrong post had closed, withdrawing it got 409 `not_open`, and following the earlier round again got 409 `already_followed`. The party can get the post back only by winning it in another follow-up.

Two more were seen that NOTES.md gives as settled rules. A clerk can issue a new key and seal an empty list with it, which locks the party out and leaves it no posts. And a reserved chair stays vacant if the only opposition party takes the deputy's post first, even when every party lists every post.

### What was tried
- **The picking:** 240 random chains of five rounds, with many ties, conditions, parties with no seats, vacated posts, new seats and sides, and withdrawals. All 1,200 results and 2,259 what-ifs matched a model written from the rules. The results and terms were the same after a kill.
- **Input:** README.md's examples, far and odd closing times, odd names and codes, misspelt and repeated fields, malformed conditions, and paging.
- **Callers:** a stranger, a rival, another round's key, replaced keys, and repeats with an `idempotency-key`. Of 32 sealings of one revision at once, or 32 follow-ups, just one was accepted. Of 3,000 keys issued for one party, one worked, and each had its audit line. A list whose last byte came after closing was refused.
- **Size:** four rounds at the limits closed in 1.2 s together, and a what-if on one took 0.2 s. A kill at closing time gave the same result.
- **Storage:** 15 stops and kills during sealing lost no acknowledged list. A round that couldn't be saved closed once it could. Data behind a link worked, and a second server on the same data was refused.
- **Damage:** the server wouldn't start on a journal that was halved, emptied, removed or changed in the middle. One that lost its last 200 bytes after a kill started without its last two sealings, and logged a torn end. When the data folder was swapped for a copy while in use, one more sealing went to the old folder, and then writes got 503.
