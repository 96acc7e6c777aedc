// Who to phone next. There's one call to each member, however many nominations name them.
import text_search
import server/backend { Now, User }
import ../share/call_order { ListPlace, Rank }
import ../share/tally { Stake, Tally, stake }
import ./access { Viewer }
import ./account
import ./answers { Recorded }
import ./on_file
import ./register
import ./rows { Nomination }
import ./state { State }
import ./tally_proofs { could_decide, stake_means_could_decide }
import ./tries { Tried }

// In the order that they're worth making.
pub type Need =
  | could_matter
  | on_hold      // The candidate is short, so it can't help until they give more names.
  | not_reached  // Enough tries have been made.
  | not_needed   // No answer could change the outcome.
  | settled      // It's been answered, or the nomination has been decided.

// "Did you back this nominee?" Only a Card fills in `recorded` and `tried`.
pub data Question {
  key candidate: Text,
  name: Text,
  need: Need,
  stake: Stake?,
  recorded: Recorded?,
  tried: Tried?,
}

pub type Line = free | mine | taken(by: Text)

// `need` and `stake` are those of its most pressing question.
pub data Call {
  key member: Text,
  name: Text,
  branch: Text,
  questions: List<Question>,
  need: Need,
  stake: Stake?,
  line: Line,
  missed: Int,
  is_resting: Bool,  // They didn't pick up a short while ago.
  rank: Rank,
}

const rest_after_miss = 1h

// Whether the member's answer could still decide an open nomination that the viewer may check.
spec fn is_worth_ringing(db: State, viewer: Viewer, member: Str) -> Bool {
  any candidate: Text {
    db.nominations.row(candidate) is some(it)
      and access.is_impartial_scrutineer(viewer, candidate, it)
      and hangs_on(db, candidate, it, member)
  }
}

spec fn hangs_on(db: State, candidate: Str, nomination: Nomination, member: Str) -> Bool {
  nomination.status == :open
    and nomination.supporters.has(member)
    and could_decide(
      db.election.requirements,
      on_file.supporters(db, candidate, nomination.supporters),
      member,
    )
}

export query all(user: User, db: State, now: Now) -> List<Call> {
  spec caller = access.viewer(db, user)
  claim if succeeds {
    every member: Text {
      is_worth_ringing(db, caller, member)
        == any call in result { call.member == member and call.need == :could_matter }
    }
  }

  claim if succeeds { result.all_distinct(call => call.member) }

  viewer = access.viewer(db, user)
  viewer.check_is_scrutineer()
  var found = List<Call>()
  by_member = questions(db, viewer, now)
  for member, asked in by_member {
    invariant found.all_distinct(call => call.member)
    invariant every call in found {
      not _rest.has(call.member)
        and (call.need == :could_matter) == has_pressing(by_member, call.member)
    }

    invariant every done, _ in by_member {
      _rest.has(done) or any call in found { call.member == done }
    }

    found.push(call_to(db, viewer, now, member, asked))
  }

  found.retain(call => call.need != :settled)
  found.sorted_by(call => ListPlace {
    need: Int(call.need),
    is_not_mine: call.line != :mine,
    is_taken: call.line is :taken(_),
    is_resting: call.is_resting,
    rank: call.rank,
  })
}

fn urgency(of_call: Stake?) -> Int { of_call.map(it => Int(it)) else Stake.all.size }

// By member, and only for the nominations that the viewer may check. With `naming`, it skips those
// that don't name that member, so only their questions are complete.
fn questions(
  db: State,
  viewer: Viewer,
  now: Moment,
  naming: Str? = none,
) -> Map<Text, List<Question>> {
  claim if succeeds {
    every member: Text {
      if naming is none or naming == member {
        has_pressing(result, member) == is_worth_ringing(db, viewer, member)
      }
    }
  }

  var found = Map<Text, List<Question>>()
  checked = access.nominations(db, viewer, :check)
  for done, (candidate, nomination) in checked {
    invariant every member: Text {
      if naming is none or naming == member {
        has_pressing(found, member)
          == any it in checked[..done] { hangs_on(db, it.0, it.1, member) }
      }
    }

    if naming is some(member) and not nomination.supporters.has(member) { continue }
    add_questions(edit found, db, viewer, now, candidate, nomination)
  }

  found
}

spec fn has_pressing(found: Map<Text, List<Question>>, member: Str) -> Bool {
  found.get(member) is some(asked) and asked.any(it => it.need == :could_matter)
}

fn add_questions(
  edit found: Map<Text, List<Question>>,
  db: State,
  viewer: Viewer,
  now: Moment,
  candidate: Str,
  nomination: Nomination,
) {
  proved require db.nominations.row(candidate) is some(saved) and identical(saved, nomination)
  claim if succeeds {
    every member: Text {
      has_pressing(found, member)
        == (has_pressing(old found, member) or hangs_on(db, candidate, nomination, member))
    }
  }

  name = register.member(db, candidate).name
  supporters = access.supporters(db, viewer, candidate)
  tally = Tally.of(db.election.requirements, supporters)
  for done, supporter in supporters {
    invariant every member: Text {
      has_pressing(found, member)
        == (has_pressing(old found, member)
          or (hangs_on(db, candidate, nomination, member)
            and any it in supporters[..done] { it.member == member }))
    }

    is_settled = nomination.status != :open or supporter.answer is :confirmed | :denied
    at_stake = if is_settled { none } else { stake(tally, supporters, supporter) }
    need = need_for(
      is_settled,
      is_not_reached: supporter.answer == :not_reached,
      has_stake: at_stake is not none,
      awaits_names: tally.is_short() and db.election.takes_names(now),
    )
    proof stake_means_could_decide(db.election.requirements, supporters, supporter)
    prove (need == :could_matter) == hangs_on(db, candidate, nomination, supporter.member)
    found.get_or_insert(supporter.member, [])
      .push(Question { candidate, name, need, stake: at_stake, recorded: none, tried: none })
  }
}

table need_for(
  is_settled: Bool,
  is_not_reached: Bool,
  has_stake: Bool,
  awaits_names: Bool,
) -> Need {
  true  | _     | _     | _     => :settled
  false | true  | _     | _     => :not_reached
  false | false | true  | _     => :could_matter
  false | false | false | true  => :on_hold
  false | false | false | false => :not_needed
}

fn call_to(db: State, viewer: Viewer, now: Moment, number: Str, asked: [Question]) -> Call {
  claim if succeeds {
    result.member == number
      and (result.need == :could_matter) == asked.any(it => it.need == :could_matter)
  }

  member = register.member(db, number)
  first = asked.min_by(it => (Int(it.need), urgency(it.stake))) else panic("a call has a question")
  misses = db.misses.all().under(number).values()
  Call {
    member: number,
    name: member.name,
    branch: member.branch,
    questions: asked.sorted_by(it => text_search.fold(it.name)),
    need: first.need,
    stake: first.stake,
    line: line_to(db, viewer, now, number),
    missed: misses.size,
    is_resting: misses.last() is some(latest) and now < latest.at + rest_after_miss,
    rank: Rank {
      need: Int(first.need),
      stake: urgency(first.stake),
      minus_questions: -asked.count(it => it.need == :could_matter),
      name: text_search.fold(member.name),
      number,
    },
  }
}

pub fn line_to(db: State, viewer: Viewer, now: Moment, member: Str) -> Line {
  hold = db.holds.get(member) else return :free
  if now >= hold.until { return :free }
  if hold.by == viewer.id { :mine } else { :taken(account.name_of(db, hold.by)) }
}

// `note` is none if it's kept from the viewer, whether or not it's blank.
pub data MissedCall { key id: Text, at: Moment, by: Text, note: Text?, may_remove: Bool }

// The number only comes once the viewer has started the call, so that nobody rings without the
// others knowing.
pub data Card { call: Call, phone: Text?, misses: List<MissedCall> }

export query card(user: User, db: State, now: Now, member: Text) -> Card {
  viewer = access.viewer(db, user)
  viewer.check_may_call(db, member)
  asked = questions(db, viewer, now, naming: member)[member]
    .map(it => with_answer_and_tries(db, viewer, now, member, it))
  call = call_to(db, viewer, now, member, asked)
  Card {
    phone: if call.line == :mine { Text(access.phone_of(db, viewer, member)) } else { none },
    call,
    misses: db.misses.all().under(member).reversed().to_list().map(((key, it)) => MissedCall {
      id: key.1,
      at: it.at,
      by: account.name_of(db, it.by),
      note: access.note_of(db, viewer, member, key.1).map(note => Text(note)),
      may_remove: viewer.may_remove(it),
    }),
  }
}

fn with_answer_and_tries(
  db: State,
  viewer: Viewer,
  now: Moment,
  member: Str,
  asked: Question,
) -> Question {
  is_waiting = asked.need is not (:settled | :not_reached)
  Question {
    ..asked,
    recorded: answers.shown(db, viewer, asked.candidate, member),
    tried: if is_waiting { tries.shown(db, now, asked.candidate, member) } else { none },
  }
}
