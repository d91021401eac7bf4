// Chains of follow-ups, compared after each step with a plain model of who holds what.
import server/scenarios { anonymous, power_loss, start, wait }
import ./helpers {
  clerk, follow, follow_up, government_of, list_of, refusal_to_follow, round_of_chairs, seal,
  siding, vacating, with_server,
}

with scenarios

// What happens next to a chain of rounds. A follow-up vacates each post whose bit is set.
type ChainStep = followed(u8, Sides) | withdrawn | closed(Applicant) | restarted

// Whether staff say that Red, Blue and Green govern, if they name them.
type Sides = [Bool?; 3]
type Applicant = red | blue | green
type ChainSteps = List<ChainStep> where it.size <= 12

const same_sides: Sides = [none, none, none]
const audit_chair = 4  // Its position in `all_posts`.

const all_posts: List<Str> = [
  "finance chair", "finance deputy", "health chair", "health deputy", "audit chair", "audit deputy",
]

// The only applicant gets a vacant post in each committee where it has none, if it may have one.
fn after_asking_for_all(held: [Text?], party: Applicant, governs: Bool) -> List<Text?> {
  var holders = copy held
  for at, post in all_posts {
    is_barred = holders[at ^ 1] == party.name or (governs and post == "audit chair")
    if holders[at] is none and not is_barred { holders[at] = party.name }
  }

  holders
}

fn check_chain(steps: [ChainStep]) {
  with_server(() => {
    var latest = round_of_chairs(), holders: List<Text?> = ["red", none, "red", none, "blue", none]
    var government: List<Text> = ["red"], pending: (Text, List<Text?>, List<Text>)? = none
    for step in steps {
      match step {
        :followed(bits, sides) => {
          var held = copy holders, vacate = List<Str>()
          for at, post in all_posts {
            if (bits >> at) % 2 == 1 and held[at].take() is not none { vacate.push(post) }
          }

          var governing = List<Text>(), entries = List<Text>()
          for at, party in Applicant.all {
            if sides[at] else government.has(party.name) { governing.push(party.name) }
            if sides[at] is some(side) { entries.push("{party.name} {side}") }
          }

          options = [vacating(vacate), siding(entries)]
          if pending is not none {
            expect refusal_to_follow(latest, follow_up(options)) == "409 already_followed"
          } else if held.all(holder => holder is not none) {
            expect refusal_to_follow(latest, follow_up(options)) == "409 nothing_vacant"
          } else if held[audit_chair] is some(holder) and governing.has(holder) {
            refused = clerk().post("{latest}/follow-up", follow_up(options))
            entry = entries.find("{holder} true") else panic("the holder was in opposition")
            expect refused.status() == 400 and refused.text_at("field") == "sides[{entry}]"
          } else {
            pending = (follow(latest, options), held, governing)
          }
        }
        :withdrawn => if pending.take() is some((round, _, _)) {
          expect clerk().post("{round}/withdraw", "").status() == 204
        }
        :closed(party) => if pending.take() is some((round, held, governing)) {
          seal(round, party.name, list_of(all_posts))
          wait(1h)
          holders = after_asking_for_all(held, party, governing.has(party.name))
          (latest, government) = (round, governing)
        }
        :restarted => {
          power_loss()
          start([])
        }
      }

      expect anonymous().get(latest).contains("followed_by") == (pending is not none)
      expect government_of(latest) == government
      table = anonymous().get("{latest}/result")
      for at, holder in holders {
        expect table.json_at("committees.{at / 2}.{if at % 2 == 0 { "chair" } else { "deputy" }}")
          == (holder.map(code => "\"{code}\"") else "null")
      }
    }
  })
}

test "through any chain of follow-ups, posts and sides stay as they are until staff change them" (
  steps: ChainSteps,
) {
  set_time_limit(120s)
  check_chain(steps)
}

// Generated chains seldom fill every post.
test "a chain that fills every post goes on only when one is vacated" {
  check_chain([
    :followed(0, same_sides),
    :closed(:green),
    :followed(0, same_sides),
    :followed(1, same_sides),
    :closed(:blue),
    :followed(0, same_sides),
  ])
}

test "a party that won a reserved post in opposition can't take it back into the government" {
  check_chain([
    :followed(1 << audit_chair, [false, true, none]),
    :closed(:red),
    :followed(0, same_sides),
    :closed(:blue),
    :followed(1, [true, none, none]),
    :followed(1 << audit_chair, [true, false, none]),
    :closed(:red),
  ])
}
