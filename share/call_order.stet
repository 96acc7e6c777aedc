// The order of calls, on the list and in a round of "Next call". Each record is compared field by
// field from the top, and the lesser comes first, so false comes before true.

// How pressing a call is. It leaves out who's on the line and who's resting, which come and go.
pub data Rank {
  need: Int,             // its Need's position
  stake: Int,            // its Stake's position, or after them all if it has none
  minus_questions: Int,  // how many could matter, negated so that the most come first
  name: Text,
  number: Text,
}

// Where a call comes on the list.
pub data ListPlace { need: Int, is_not_mine: Bool, is_taken: Bool, is_resting: Bool, rank: Rank }

// Where a call comes in a round. Unlike the list, a round doesn't lift the viewer's own call to the
// top, since it would then loop.
pub data RoundPlace { cannot_be_offered: Bool, is_resting: Bool, rank: Rank }

// How soon a round comes to a call. It reaches those that are behind it by starting from the top,
// and those who are resting only if there's nobody else.
pub data Turn { is_resting: Bool, is_behind: Bool, place: RoundPlace }

Rank is Ordered
ListPlace is Ordered
RoundPlace is Ordered
Turn is Ordered

// A Rank is sent without its fields' names, since a list can have thousands.
type SentRank = (Int, Int, Int, Text, Text)

pub Rank is StandIn {
  fn stand_in(self) -> SentRank { (@need, @stake, @minus_questions, @name, @number) }

  fn from_stand_in(take sent: SentRank) -> Rank? {
    (need, stake, minus_questions, name, number) = sent
    Rank { need, stake, minus_questions, name, number }
  }
}
