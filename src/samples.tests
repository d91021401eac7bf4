// Small parliaments for the tests that need no server.
import ./terms { Committee, CommitteeIndex, Party, Post, Seats, Terms }

// The first party governs, and the last committee's chair is reserved for the opposition.
pub fn sample_terms(seats: [Seats], committees: Size) -> Terms {
  Terms {
    tie_rule: :more_seats,
    parties: List.filled_by(seats.size, i => Party {
      code: "p{i}",
      name: "Party {i}",
      seats: seats[i],
      governing: i == 0,
    }),
    committees: List.filled_by(committees, i => Committee {
      code: "c{i}",
      name: "Committee {i}",
      reserved: if i == committees - 1 { [:chair] } else { [] },
    }),
  }
}

pub fn chair(committee: CommitteeIndex) -> Post { Post { committee, office: :chair } }
pub fn deputy(committee: CommitteeIndex) -> Post { Post { committee, office: :deputy } }
