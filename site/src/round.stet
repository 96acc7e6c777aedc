// Which call "Next call" and "No answer" go on to.
import ../../share/call_order { Rank, RoundPlace, Turn }
import ../../src/call_list { Call }

pub fn may_ring(call: Call) -> Bool { call.need == :could_matter and call.line is not :taken(_) }

// The list as it was when a member's call was opened. What's done on a call can reorder the list,
// or take the member off it.
pub type Round { member: Text, from: RoundPlace, ranks: Map<Text, Rank> }

pub fn Round.new(opened: Call, everyone: [Call]) -> Round {
  Round {
    member: opened.member,
    from: place_with(opened, opened.rank),
    ranks: Map.of(everyone, it => (it.member, it.rank)),
  }
}

fn Round.place_of(self, call: Call) -> RoundPlace {
  place_with(call, @ranks.get(call.member) else call.rank)
}

fn place_with(call: Call, rank: Rank) -> RoundPlace {
  RoundPlace { cannot_be_offered: not may_ring(call), is_resting: call.is_resting, rank }
}

// This goes on down the list, so that someone can skip several calls, and then starts from the top.
pub fn Round.next_call(self, everyone: [Call]) -> Call? {
  spec others = everyone.filter(it => {
    it.member != @member and it.need == :could_matter and it.line is not :taken(_)
  })

  // There's a next call whenever there's someone else to ring, and it's to one of them.
  claim if result is some(next) { others.has(next) } else { others.is_empty() }

  // Nobody is rung again within the hour while one of the others could be.
  claim if result is some(next) and next.is_resting { others.all(it => it.is_resting) }

  // Nobody else is passed over on the way to them.
  claim if result is some(next) {
    every it in others {
      if is_between(@from, @place_of(it), @place_of(next)) { it.is_resting and not next.is_resting }
    }
  }

  copy everyone.filter(it => it.member != @member and may_ring(it)).min_by(it => {
    place = @place_of(it)
    Turn { is_resting: it.is_resting, is_behind: place <= @from, place }
  })
}

// Going down the list, and then from the top.
spec fn is_between(from: RoundPlace, place: RoundPlace, to: RoundPlace) -> Bool {
  if from < to { from < place < to } else { from < place or place < to }
}
