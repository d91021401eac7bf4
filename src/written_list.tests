import ./samples { chair, deputy, sample_terms }

const written = `{"wishes":[{"committee":"c2","office":"deputy","only_if":[`
  + `{"committee":"c0","office":"chair","state":"gone"},`
  + `{"committee":"c0","office":"deputy","state":"free"},`
  + `{"committee":"c1","office":"chair","state":{"held_by":"p1"}},`
  + `{"committee":"c1","office":"deputy","state":{"not_held_by":"p0"}}]},`
  + `{"committee":"c1","office":"chair","only_if":[]}]}`

fn parse(text: Str) -> List<Wish> {
  json.decode<WrittenList>(text).resolve(sample_terms([6, 4], 3))
}

test "codes become positions" {
  only_if: List<Condition> = [
    Condition { post: chair(0), test: :gone },
    Condition { post: deputy(0), test: :free },
    Condition { post: chair(1), test: :held_by(1) },
    Condition { post: deputy(1), test: :not_held_by(0) },
  ]

  expect parse(written) == [Wish { post: deputy(2), only_if }, Wish { post: chair(1) }]
}

test "a code that the round doesn't have is refused" {
  expect parse(written.replace(each("c0", "c2", "p0", "p1"), "other")) fails error.Error {
    status: 400,
    ..,
  }
}

test "a list reads back as it was written" {
  expect json.encode(WrittenList(sample_terms([6, 4], 3), parse(written))) == written
}

test "a long list keeps its order, its repeats and all of its conditions" {
  list = List.filled_by(500, rank => Wish {
    post: chair(rank / 2 % 3),
    only_if: List.filled_by(rank / 2 % 9, at => Condition {
      post: deputy(2 - at / 3),
      test: :free,
    }),
  })

  expect parse(json.encode(WrittenList(sample_terms([6, 4], 3), list))) == list
}
