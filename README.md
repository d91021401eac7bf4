# Committee chairs

An HTTP service that shares out a parliament's committee chairs and deputy chairs. Staff open a *round*, each party seals a wish list, and at the round's closing time the service makes every pick from the lists. Each turn goes to the party with the highest seats / (posts so far + 1), which is the D'Hondt method.

## Running it

    stet build
    STAFF_TOKENS=clerk:[REDACTED] tmp/main

`STAFF_TOKENS` is a list of `name:token` pairs, with commas between them. `HOST`, `PORT` and `DATA` default to 127.0.0.1, 8080 and the folder data/. Set `HOSTS` to any domain names that it should answer to.

This runs a round that closes in ten seconds:

```sh
url=http://127.0.0.1:8080
staff='authorization: Bearer [REDACTED]'

id=$(curl -s $url/rounds -H "$staff" --json '{
  "title": "After the election", "closes_at": "'$(date -u -d '10 seconds' +%FT%TZ)'",
  "terms": {
    "tie_rule": "more_seats",
    "parties": [
      {"code": "red", "name": "Red Party", "seats": 51, "governing": true},
      {"code": "blue", "name": "Blue Party", "seats": 50, "governing": false}],
    "committees": [
      {"code": "finance", "name": "Finance"},
      {"code": "health", "name": "Health"},
      {"code": "audit", "name": "Audit", "reserved": ["chair"]}]}}' | cut -d'"' -f4)

for party in red blue; do
  key=$(curl -s -X POST $url/rounds/$id/parties/$party/key -H "$staff" | cut -d'"' -f4)
  curl -s -X PUT $url/rounds/$id/parties/$party/list -H "authorization: Bearer $key" --json '{
    "wishes": [
      {"committee": "health", "office": "chair",
       "only_if": [{"committee": "finance", "office": "chair", "state": "gone"}]},
      {"committee": "finance", "office": "chair"},
      {"committee": "audit", "office": "chair"}]}'
done

sleep 11
curl -s $url/rounds/$id/result
curl -s "$url/rounds/$id/what-if?from=red&to=blue" -H "$staff"
```

Red gets finance, and Blue gets health and then audit, which Red may not have. Had one member gone from Red to Blue, finance and health would be the other way round.

## The API

| Route | Who | What it does |
|-|-|-|
| `POST /rounds` | Staff | Opens a round, and publishes its terms |
| `GET /rounds?from=&limit=` | Anyone | Lists rounds, newest first. Pass a page's `next` as `from` |
| `GET /rounds/:id` | Anyone | Shows the terms, and the status: `open`, `closed` or `withdrawn` |
| `POST /rounds/:id/withdraw` | Staff | Calls off a round before its closing time |
| `POST /rounds/:id/parties/:code/key` | Staff | Issues a party's key, shown once, and ends its earlier one |
| `PUT /rounds/:id/parties/:code/list` | That party | Seals its list, or replaces it, until the closing time |
| `GET /rounds/:id/parties/:code/list` | That party, staff | Shows the list, after closing |
| `GET /rounds/:id/receipts` | Anyone | Shows who has sealed a list, when, and how many times |
| `GET /rounds/:id/result` | Anyone | Shows the sequence, each post's holder and each party's total |
| `GET /rounds/:id/what-if?from=&to=` | Staff | Replays a closed round with one member moved, and lists the posts that change hands |

- An **office** is `chair` or `deputy`. A committee's `reserved` offices are for the opposition.
- The **tie rule** is `more_seats`, `fewer_seats` or `listed_order`. Any tie that's left goes to the party listed first, so to settle ties by votes or by lot, list the parties in that order.
- A wish counts only while all of its **conditions** hold. A condition's `state` is `"gone"`, `"free"`, `{"held_by": "red"}` or `{"not_held_by": "red"}`.
- A party with no wish that can be granted **passes**, and is asked again at the next turn. Each published turn names who passed and who lost a tie. When all pass, the remaining posts are **vacant** (`null`), so a party should list every post that it would accept.
- An **error** is `{"error": code, "message": text}`, with a `field` if one input is at fault.
- A round has at most 50 parties of 1,000,000 seats, and 100 committees. A list has at most 500 wishes of 8 conditions, and a request at most 1 MiB.

## What's proved, and what isn't

Proved, for every input:
- Each turn goes to the party with the highest exact quotient, of those with seats and a wish that can be granted, and the tie rule settles every tie.
- That party gets the first such wish on its list. The picking ends, and only when no party can pick.
- No post is given twice, no party has both posts of a committee, and no governing party has a reserved post.
- A round is saved as closed only once its time is up, with just those picks. Its terms and its picks never change.
- A stored list changes only before the closing time of an open round. Its wishes are unsealed only to close the round, or after it has closed.
- The terms that a what-if makes differ by one moved seat, and nothing else.

The proofs trust the toolchain's store. That only staff issue keys is checked on every change.

Only tested: signing in and who may use each route and list, turning a list's codes into posts, the JSON that's published (with its passes, ties, totals and what-if changes), and that a round does close on time and survives crashes, disk faults and races. The sequence is also compared with a separate model, and test/largest_round.stet runs the built server at its limits.

Sealing isn't encryption. Whoever can read the data folder can read the lists.
