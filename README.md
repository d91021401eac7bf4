# Committee chairs

After an election, a parliament has to share out the chairs and deputy chairs of its committees among its parties. This HTTP service does that from the parties' sealed wish lists, and publishes each step so that anyone can check it.

One sharing out is a *round*, and it goes like this:

1. **Staff open the round.** They publish its closing time and its *terms*, which are the parties with their seats, which parties govern, the committees, which posts are reserved for the opposition, and the rule for ties.
2. **Staff issue each party a key,** with which it signs in for that round. Each issue goes in the round's *record of keys*.
3. **Each party seals a list** of the posts that it wants, best first. A wish can have conditions, such as wanting health only if finance has gone. The party can replace its list until the closing time, and until the round has closed nobody can read it. Anyone can see its *receipt*, which says when the party last sealed a list and gives that list's *revision*: 1 for its first, 2 for the next, and so on.
4. **The service makes every pick** at the closing time, a turn at a time. It divides each party's seats by its *divisor*, which is one more than the number of posts that it has so far. The turn goes to the party with the highest *quotient*, which is the D'Hondt method. That party gets the first wish on its list that can be granted. A committee's chair and deputy never come from the same party, and a reserved post never goes to a governing party.
5. **Anyone can read the result.** The lists stay private to their parties and staff. Staff can also ask for a *what-if*, which shows what would have happened had one member been in another party.

## Running a round

Build the server and start it:

    stet build
    STAFF_TOKENS=clerk:[REDACTED] tmp/main

`STAFF_TOKENS` has a `name:token` pair for each clerk, with commas between them. `HOST`, `PORT` and `DATA` default to 127.0.0.1, 8080 and the folder data/. Set `HOSTS` to any domain names that the server should answer to.

Then run this in another shell, which needs curl and GNU date. It opens a round that closes in ten seconds, issues Red and Blue their keys, and seals the same list for each.

```sh
url=http://127.0.0.1:8080
staff='authorization: Bearer [REDACTED]'

id=$(curl -s $url/rounds -H "$staff" --json '{
  "title": "After the election", "closes_at": "'$(date -u -d '10 seconds' +%FT%TZ)'",
  "terms": {
    "tie_rule": "more_seats",
    "parties": [
      {"code": "red", "name": "Red Party", "seats": 51, "governing": true},
      {"code": "blue", "name": "Blue Party", "seats": 50, "governing": false}],
    "committees": [
      {"code": "finance", "name": "Finance"},
      {"code": "health", "name": "Health"},
      {"code": "audit", "name": "Audit", "reserved": ["chair"]}]}}' | cut -d'"' -f4)

for party in red blue; do
  key=$(curl -s -X POST $url/rounds/$id/parties/$party/key -H "$staff" | cut -d'"' -f4)
  curl -s -X PUT $url/rounds/$id/parties/$party/list -H "authorization: Bearer $key" --json '{
    "replaces": 0,
    "wishes": [
      {"committee": "health", "office": "chair",
       "only_if": [{"committee": "finance", "office": "chair", "state": "gone"}]},
      {"committee": "finance", "office": "chair"},
      {"committee": "audit", "office": "chair"}]}'
done
```

Each sealing prints its receipt:

```json
{"party":"red","sealed_at":"2030-01-01T09:00:00.546Z","revision":1}
```

Once the round has closed, read its result:

```sh
sleep 11
curl -s $url/rounds/$id/result
```

It comes on one line, and is spaced out here:

```json
{"turns": [
   {"turn": 1, "party": "red", "seats": 51, "divisor": 1,
    "committee": "finance", "office": "chair", "passed": [], "won_tie_against": []},
   {"turn": 2, "party": "blue", "seats": 50, "divisor": 1,
    "committee": "health", "office": "chair", "passed": [], "won_tie_against": []},
   {"turn": 3, "party": "blue", "seats": 50, "divisor": 2,
    "committee": "audit", "office": "chair", "passed": ["red"], "won_tie_against": []}],
 "committees": [
   {"committee": "finance", "chair": "red", "deputy": null},
   {"committee": "health", "chair": "blue", "deputy": null},
   {"committee": "audit", "chair": "blue", "deputy": null}],
 "parties": [
   {"party": "red", "seats": 51, "posts": 1},
   {"party": "blue", "seats": 50, "posts": 2}]}
```

Red goes first, since 51 / 1 is more than 50 / 1. Finance hasn't gone yet, so its wish for health doesn't count, and it gets finance. Blue then gets health. At the third turn Red is ahead again, with 51 / 2 against 50 / 2, but its last wish is for a reserved post. So it *passes*, and Blue gets audit. Nobody asked for a deputy's post, so those are vacant, which is shown as `null`.

Now ask what would have happened had one member gone from Red to Blue:

```sh
curl -s "$url/rounds/$id/what-if?from=red&to=blue" -H "$staff"
```

The reply has the whole `result` that would have come of it, and these `changes`:

```json
[{"committee": "finance", "office": "chair", "actual": "red", "would_be": "blue"},
 {"committee": "health", "office": "chair", "actual": "blue", "would_be": "red"}]
```

### Writing terms and lists

- An **office** is `chair` or `deputy`. A committee's `reserved` offices are for the opposition, and naming one twice gets 400.
- Staff choose each round's **tie rule**, which is `more_seats`, `fewer_seats` or `listed_order`. Any tie that's left goes to the party that's listed first. So to settle ties by votes or by lot, list the parties in that order.
- The terms and the closing time can't be amended. To correct them, withdraw the round before it closes, and open another.
- A wish counts only while all of its **conditions** hold. A condition's `state` is `"gone"`, `"free"`, `{"held_by": "red"}` or `{"not_held_by": "red"}`.
- A party with no wish that can be granted passes, and is asked again at the next turn. Each published turn names who passed and who lost a tie. When every party passes, the remaining posts stay vacant. So **a party should list every post that it would accept.**
- A round has at most 50 parties of 1,000,000 seats each, and 100 committees. A list has at most 500 wishes of 8 conditions each. A request can be up to 1 MiB.
- A closing time after the year 9999, in UTC, gets 400 with the `field` `closes_at`, as malformed input does.

## Follow-ups

When a post is vacant or someone resigns, staff open a *follow-up*. That's a round which carries on from a closed one. It leaves each party the posts that it *holds*, and shares out only the others.

Run this in the same shell. It follows the round above, after Blue's health chair has resigned and two of Blue's members have joined Red:

```sh
next=$(curl -s $url/rounds/$id/follow-up -H "$staff" --json '{
  "title": "After a resignation", "closes_at": "'$(date -u -d '10 seconds' +%FT%TZ)'",
  "vacate": [{"committee": "health", "office": "chair"}],
  "seats": [{"party": "red", "seats": 53}, {"party": "blue", "seats": 48}]}' | cut -d'"' -f4)
curl -s $url/rounds/$next

for party in red blue; do
  key=$(curl -s -X POST $url/rounds/$next/parties/$party/key -H "$staff" | cut -d'"' -f4)
  curl -s -X PUT $url/rounds/$next/parties/$party/list -H "authorization: Bearer $key" --json '{
    "replaces": 0,
    "wishes": [
      {"committee": "health", "office": "chair"},
      {"committee": "finance", "office": "deputy"}]}'
done

sleep 11
curl -s $url/rounds/$next/result
```

Red still holds the finance chair and Blue the audit chair, so each starts with a divisor of 2. Red gets the health chair, and Blue the finance deputy's post.

- A follow-up has the earlier round's terms, apart from any new `seats` and `sides` (below). Those two and `vacate` are optional. Keys, lists and receipts aren't carried over.
- It shows the earlier round's id as `follows`, and the posts that it leaves with their parties as `held`. The earlier round gains `followed_by`, and is otherwise as it was.
- A held post counts as if its party had picked it. It adds to the divisor, it counts in conditions, and it bars the party from the committee's other post. A party keeps it even with no seats. A vacated post counts for nobody.
- The result's `turns` are just the new picks, but its `committees` and its totals include the held posts. A what-if replays only the new picks.
- A round has one follow-up, which can be followed in turn once it has closed. To correct one that's still open, withdraw it and follow the earlier round afresh. One that has closed is final, so a mistake in it can be put right only by following it.

### Changing sides

A follow-up's `sides` names the parties that have joined or left the government. Here Blue takes over from Red, and so gives up the audit chair:

```sh
curl -s $url/rounds/$next/follow-up -H "$staff" --json '{
  "title": "A new government", "closes_at": "'$(date -u -d '10 seconds' +%FT%TZ)'",
  "vacate": [{"committee": "audit", "office": "chair"}],
  "sides": [{"party": "red", "governing": false}, {"party": "blue", "governing": true}]}'
```

- The follow-up's terms show the new sides, and its picking and its what-ifs go by them. Other parties stay where they were, and earlier rounds are unchanged.
- A side lasts through later follow-ups, until staff change it again. A withdrawn follow-up's `sides` count for nothing.
- Any number of parties may govern, even none. A party may be given the side that it's already on, and may be in both `seats` and `sides`.
- **A party that joins the government can't keep a reserved post.** Put each one that it holds in `vacate`.
- A follow-up needs a vacant post, so `sides` alone can't be sent while every post is held.

### When a follow-up is refused

Once the caller has signed in and the request is well formed, it gets the first of these refusals that applies.

| Refusal | Why |
|-|-|
| 404 | There's no such round. |
| 409 `not_closed` | The round is open, or was withdrawn. |
| 409 `already_followed` | The round has a follow-up that isn't withdrawn. |
| 400 | An entry names an unknown or repeated party or post, or a post that nobody holds. The `field` is that entry, such as `vacate[1]`. |
| 400 `closes_in_past` | The new closing time has passed. |
| 409 `nothing_vacant` | Every post would be held. |
| 400 | A governing party would hold a reserved post. The `field` is its entry, such as `sides[1]`. |

## The routes

| Route | Who | What it does |
|-|-|-|
| `POST /rounds` | Staff | Opens a round, and publishes its terms |
| `GET /rounds?from=&limit=` | Anyone | Lists rounds, newest first. Pass a page's `next` as `from` |
| `GET /rounds/:id` | Anyone | Shows the terms, and the status: `open`, `closed` or `withdrawn` |
| `POST /rounds/:id/follow-up` | Staff | Opens a round that carries on from this closed one |
| `POST /rounds/:id/withdraw` | Staff | Calls off a round before its closing time |
| `POST /rounds/:id/parties/:code/key` | Staff | Issues a party's key, shown once, and ends its earlier one |
| `GET /rounds/:id/keys` | Staff | Shows the record of every key issued in the round, oldest first, whatever its status |
| `PUT /rounds/:id/parties/:code/list` | That party | Seals its list, or replaces it, until the closing time |
| `GET /rounds/:id/parties/:code/list` | That party, staff | Shows the list, after closing |
| `GET /rounds/:id/receipts` | Anyone | Shows who has sealed a list, when, and how many times |
| `GET /rounds/:id/result` | Anyone | Shows the sequence, each post's holder and each party's total |
| `GET /rounds/:id/what-if?from=&to=` | Staff | Replays a closed round with one member moved, and lists the posts that change hands |

A refusal's body is `{"error": code, "message": text}`. It also has a `field` if one input is at fault.

### The record of keys, and the log

Sealing isn't encryption, and a party is whoever has its key. Staff issue the keys, so they're trusted with them. The receipts, the record of keys and the log are the checks on staff.

The record has an entry for each key, in which `clerk` is the name of the staff token. It shows nothing of a key itself.

```json
{"keys": [{"party": "blue", "clerk": "first", "issued_at": "2030-01-01T09:00:00.000Z"}]}
```

The log goes to standard error. It has an audit line for each of staff's requests to issue a key, with the clerk's name, the round's id and the party's code, and never the key. If the request then fails, a `not done` line follows. Lines can be lost in a crash, or if the log's disk is full or its reader stalls. So rely on the record, which is saved with the keys themselves.

## Sealing a list safely

Each sealing says which revision it `replaces`. That's the revision on the party's current receipt, or 0 if it has sealed nothing in this round. Any other revision gets 409 `stale_revision`, whose message gives the current one, and the list and its receipt stay as they were. So a request is sealed at most once, and a late copy of it can't undo a correction.

`replaces` goes in the body, and counts for nothing in the query string or as an `If-Match` header. A body without it counts as 0, so only a party's first list may leave it out. Sealing ignores an `idempotency-key`, so that nobody can test a guess at a list unseen.

- **If a reply is lost,** send the same request again, with the same `replaces`. A 200 means that it's sealed now.
- **If you get `stale_revision`,** this request sealed nothing. If the current revision is higher than you said, another request got in first. That may be your own first try, an older list of yours that was delayed, or someone else with your key, and the refusal can't tell you which. So send the list that you want now, with `replaces` set to the revision in the message, until you get a 200. Don't do that for a list that you've since corrected.
- **Check that the public receipt is the one that you were last sent.** If it shows a sealing that you can't account for, ask staff for a new key, and seal your list again.
- **If the closing time has passed,** a retry gets 409 `not_open`. The receipts say whether a list got in, and you can read the one that counted once the round has closed.

Don't leave sealing to the last second. While a very large round closes, other writes wait, for about two seconds at the limits. That pause can make a last-second list in another round late.

## Copying and restoring the data

**Take a copy after each closing,** once the round's status is `closed`. The service can't know that a copy is old, so restoring one from before a closing can change a published result, with no warning.

To take a sound copy, stop the server with SIGTERM, wait until it has exited, copy the whole data folder, and start it again. A plain copy of a running server's folder may be torn. Nobody can seal a list while it's stopped, so keep clear of any other round's closing time.

```sh
cp -RLp data copy-2030-01-01  # a folder that doesn't exist yet
```

Keep the copy on another machine, and keep it private. Whoever can read the data folder, or a copy of it, can read the lists.

To restore one, stop the server, set its folder aside, and put the whole copy in its place. Never mix the files of two folders. Then start the server with `DATA_THERE=1`, so that it refuses to start on an empty folder.

```sh
mv data data-set-aside
cp -RLp copy-2030-01-01 data
```

The service is then as it was when the copy was taken. Restore the newest copy, since an older one undoes more:
- **It loses** all that was saved after it: rounds, follow-ups, withdrawals, results, lists and their receipts, and keys and their entries in the record. Those keys get 401.
- **It brings back** keys that had since been replaced, which work again, and lists that had since been corrected, with their old revisions. So a late copy of a lost sealing can be sealed again. A round that had since closed or been withdrawn is open again.
- **It may publish differently.** A round that's open in the copy closes from the copy's lists, and at once if its time has passed. Its result, receipts and what-ifs may differ from those that were published, and a later follow-up starts from the new result. Even a round that had been withdrawn gets a result, and its lists are opened to their parties and staff.

So try an older copy on a port that only staff can reach, and compare its results with the published ones, before you serve it. For each round that's still open, withdraw it again if it had been withdrawn. Otherwise issue new keys, and have each party check its receipt and seal its list again.

## Data from earlier releases

This release opens the data of earlier ones. Take a copy before you upgrade, since you may not be able to go back.

- Their rounds can be followed. Once a follow-up has been opened, releases from before follow-ups won't start on the data.
- Keys from before the record of keys still work, and have no entries. Once the record has an entry, releases from before it won't start on the data.
- They let in rounds that close after the year 9999, or that reserve an office twice. Such a round is still shown as it was published, and can be closed and followed.

## What's proved, and what isn't

A rule is *proved* if the compiler has shown that it holds for every possible input. A rule that's *only tested* has held for the inputs that the tests try. `stet prove --thorough` checks the proofs, and `stet test --thorough --scripts` runs the tests.

### What's proved

**The picking follows the rules,** in any round or follow-up (src/allocation.stet).
- Each held post stays with its party, and counts as a pick that has been made.
- Each turn goes to the party with the highest quotient, of those that have seats and a wish that can be granted. Quotients are compared exactly, and the tie rule settles every tie.
- That party gets the first such wish on its list. The picking always ends, and only when no party can pick.
- No post is given twice, no party has both posts of a committee, and no governing party has a reserved post. That's true of the held posts and the new picks together.

**Nothing that the service does can save a change that breaks these rules** (src/state.stet and src/access.stet). The service also checks each change as it's made.
- Only staff open a round, withdraw one or issue a key. A round is opened or withdrawn only before its closing time.
- A new round starts out open, and closes before the year 10000. No two of its parties have the same code, and nor do two of its committees. Unless it's a follow-up, it reserves no office twice.
- A follow-up follows a closed round, and has that round's terms apart from seats and sides. A post is held only by the party that had it there, and no party takes a reserved post with it into the government. No round has two follow-ups that aren't withdrawn.
- However long a chain of follow-ups is, no post is held twice, no party holds both posts of a committee, and no governing party holds a reserved post. This one is checked at each closing, and not at each change.
- A round is saved as closed only once its time is up, with just its held posts and the picks from its lists. Its terms and held posts never change, and a closing or a withdrawal is final.
- A key is saved only together with one new entry in its round's record, which has the party, the clerk's name and the time. No other entry is added, and none is changed or removed.
- A list is changed only by someone who is signed in as its party, while its round is open and before the closing time. Each change records its time and adds one to the revision, and no list is removed.
- Someone who is signed in as a party can't act as staff, for a rival or in another round. A staff token seals no list.

**Sound requests are accepted, and stored as they were sent** (src/rounds.stet, src/follow_ups.stet and src/lists.stet).
- A round is accepted if it repeats no code, reserves no office twice, and has a closing time that's still to come and before the year 10000.
- A follow-up is accepted just when none of the refusals above applies, and a refusal changes nothing. It holds every post of the earlier result that staff didn't vacate, and changes no other round. Each party has the seats and the side that staff sent, or else those that it had before.
- A party's list is accepted if it's in time, names only the round's committees and parties, and replaces the current revision. The stored wishes are the ones that the party wrote, in its order and with all of their conditions, and they're the ones that are shown after closing.
- Any other list is refused, and changes nothing. So once a list is sealed, a late copy of it can't undo the party's next one. The service has no other way to seal a list.

**What's shown is true** (src/round_view.stet, src/report.stet, src/promises.stet and src/what_if.stet).
- A round is shown with its stored terms, closing time, `follows` and `held`. Its `followed_by` is its follow-up that isn't withdrawn, if it has one.
- The receipts are those of the stored lists. An entry in the record of keys is shown with its stored party, clerk and time.
- A result's turns are just the new picks, numbered from 1. Each shows its pick, its seats and its divisor. It names just the parties that were ahead, and those that lost a tie under the round's rule. No party is said to have passed while it could pick.
- A result's `committees` and its totals agree with the held posts, the new picks and each other. They never show one party in both posts of a committee, or a governing party in a reserved post.
- A what-if replays the sealed lists from the same held posts, with just the one seat moved. Its `changes` has each post that would change hands, and no other.

**Lists stay secret** (src/privacy.stet, src/main.stet and package.stet).
- Until its round has closed, no reply to a GET or to a sealing tells anything of a list but its public receipt. That goes for refusals too.
- After closing, only staff and the list's own party can learn more than the receipt and the result show. The result does show some wishes: each pick was one, and a party that passed had none that could be granted.
- The service opens a list only to close its round, to check that closing, and to answer a request for the list or for a what-if once the round has closed.
- The service's own code can't write to the log, except for the message of a *panic*, which is when it gives up on a request or a closing because of a bug.

### What's only tested

- Signing in is only tested. So are which party a key is issued for, that a replaced key stops working, and who may use each route.
- So is the way in and out of the proved code: reading and writing JSON, counting a missing `replaces` as 0, and passing on the right caller and inputs.
- It's only tested that a valid withdrawal, request for a key or read of a list succeeds, and that a round does close on time and survives crashes, disk faults and requests that come at once.
- It's only tested that the replies to staff's writes give no list away, and that sealing ignores an `idempotency-key`.
- It's only tested that the record of keys is sent whole and in order, names the staff token, and outlasts crashes and a stalled log. The same goes for a key's audit line naming its party, and for the key never being logged.
- Some parts of a reply are only tested: a round's `status`, the list of rounds, the order of `held`, and the reply to opening a round or a follow-up. So are which refusal a round, a list or a follow-up gets, its `field`, and the revision in `stale_revision`'s message.
- It's only tested that data from the release before the record of keys still works, and that a restored copy keeps and loses what this page says.

The tests also compare the picking with a separate, simple model of the rules. test/largest_round.stet runs the built server at its limits, and slow/long_record.stet, which is run by hand, reads a record of a million keys.

### Where the proofs stop

- They trust the machine's clock, and the toolchain's code for storing data.
- They say nothing of a call that panics, or of what happens when an older copy of the data is restored.
- Those about what's accepted, shown and kept secret start once a request has been read, and end before its change is saved or its reply is written. So a sound request can still fail, as on a full disk.
- The proof of secrecy leaves out the lines that the server library logs, and the replies to staff's four writes, which open, follow or withdraw a round, or issue a key.
- It also leaves out how long a reply takes. Someone with a party's key can tell a very long list from a short one before closing, by timing many refused sealings.
- No proof keeps a list from someone who can read the data folder, or stops someone who has a party's key from acting as that party.
