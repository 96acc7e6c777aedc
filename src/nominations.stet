// Where the nominations stand.
import fields
import json
import text_search
import server/backend { Now, User }
import ../share/roles { Role }
import ../share/standing { Standing }
import ../share/tally { Answer, Stake, Supporter, Tally, stake }
import ./access { Viewer }
import ./answers { Recorded }
import ./asking { Asked }
import ./history { Event }
import ./on_file
import ./register
import ./rows { Nomination }
import ./state { State }
import ./tries { NotReached, Tried }

// What anyone who may see a nomination is told. `barred` says why they may not check it, and
// `revision` goes up with each change.
pub data Summary {
  key candidate: Text,
  name: Text,
  branch: Text,
  standing: Standing,
  tally: Tally,
  asked: Asked?,
  barred: Text?,
  revision: Int,
}

pub fn summary(
  db: State,
  viewer: Viewer,
  now: Moment,
  candidate: Str,
  nomination: Nomination,
) -> Summary {
  claim if succeeds {
    result.candidate == candidate and describes(db, now, result, nomination)
  }

  member = register.member(db, candidate)
  tally = access.tally_of(db, candidate, nomination.supporters)
  Summary {
    candidate,
    name: member.name,
    branch: member.branch,
    standing: Standing.of(nomination.status, tally, db.election.takes_names(now)),
    tally,
    asked: asking.shown(db, candidate, tally.shortfall()),
    barred: access.refusal(viewer, candidate, nomination, :check).map(reason => Text(reason)),
    revision: db.history.count_under(candidate),
  }
}

spec fn describes(db: State, now: Moment, shown: Summary, nomination: Nomination) -> Bool {
  spec takes_names = if db.election.names_close is some(closing) { now < closing }
  shown.tally == on_file.tally(db, shown.candidate, nomination.supporters)
    and shown.standing == Standing.of(nomination.status, shown.tally, takes_names)
}

// It's of a nomination that the user may see, and its totals and standing are those on file.
spec fn is_rightly_shown(db: State, user: User, now: Moment, shown: Summary) -> Bool {
  db.nominations.row(shown.candidate) is some(it)
    and may_see(db, user, shown.candidate)
    and describes(db, now, shown, it)
}

spec fn may_see(db: State, user: User, candidate: Str) -> Bool {
  user.role >= Role.scrutineer.rank
    or (db.links.row(user.id) is some(:member(number)) and number == candidate)
}

pub data Overview { nominations: List<Summary>, takes_names: Bool }

// Those that need attention come first.
export query overview(user: User, db: State, now: Now) -> Overview {
  claim if succeeds {
    every shown in result.nominations { is_rightly_shown(db, user, now, shown) }
  }

  claim if succeeds {
    every candidate: Text {
      if db.nominations.row(candidate) is not none and may_see(db, user, candidate) {
        any shown in result.nominations { shown.candidate == candidate }
      }
    }
  }

  viewer = access.viewer(db, user)
  nominations = access.nominations(db, viewer, :see_totals)
    .map(((candidate, nomination)) => summary(db, viewer, now, candidate, nomination))
    .sorted_by(it => (Int(it.standing), text_search.fold(it.name)))
  Overview { nominations, takes_names: db.election.takes_names(now) }
}

// Someone who is named on a nomination. The optional fields are only for those who may check it.
pub data Named {
  key number: Text,
  name: Text,
  branch: Text,
  answer: Answer? = none,
  recorded: Recorded? = none,
  stake: Stake? = none,
  tried: Tried? = none,
  not_reached: NotReached? = none,
}

pub Named is fields.Fields

// A page that was opened before an upgrade still reads it by its earlier name.
pub Named is json.Json { not_reached as "given_up" }

pub data Detail {
  summary: Summary,
  supporters: List<Named>,
  history: List<Event>,
  branches: List<Text>,
  phone: Text?,  // the candidate's, while the viewer has to ask them for names
  names_close: Moment?,
  may_manage: Bool,
  takes_names: Bool,
}

export query detail(user: User, db: State, now: Now, candidate: Text) -> Detail {
  claim if succeeds {
    result.summary.candidate == candidate and is_rightly_shown(db, user, now, result.summary)
  }

  // Those who may not check it aren't told who wasn't reached, or of anyone's tries.
  claim if succeeds and not access.may_look_inside(db, access.viewer(db, user), candidate) {
    result.history.is_empty() and every it in result.supporters {
      it.answer is none and it.tried is none and it.not_reached is none
    }
  }

  claim if succeeds {
    every it in result.supporters {
      it.answer is none or it.answer == on_file.answer(db, candidate, it.number)
    }
  }

  viewer = access.viewer(db, user)
  nomination = access.nomination(db, viewer, candidate, :see_totals)
  shown = summary(db, viewer, now, candidate, nomination)
  may_check = shown.barred is none
  Detail {
    supporters: if may_check {
      with_answers(db, viewer, now, shown)
    } else {
      nomination.supporters.map(it => named(db, it))
    },
    history: if may_check { history.shown(db, viewer, candidate) } else { [] },
    phone: if may_check and shown.standing == :needs_names {
      Text(access.phone_of(db, viewer, candidate))
    } else {
      none
    },
    names_close: db.election.names_close,
    summary: shown,
    branches: db.election.branches.map(it => Text(it)),
    may_manage: access.refusal(viewer, candidate, nomination, :manage) is none,
    takes_names: db.election.takes_names(now),
  }
}

fn named(db: State, number: Str) -> Named {
  member = register.member(db, number)
  Named { number, name: member.name, branch: member.branch }
}

fn with_answers(db: State, viewer: Viewer, now: Moment, shown: Summary) -> List<Named> {
  supporters = access.supporters(db, viewer, shown.candidate)
  supporters.map(supporter => Named {
    ..named(db, supporter.member),
    answer: supporter.answer,
    recorded: answers.shown(db, viewer, shown.candidate, supporter.member),
    stake: if shown.standing.is_open() { stake(shown.tally, supporters, supporter) } else { none },
    tried: if supporter.answer == :waiting {
      tries.shown(db, now, shown.candidate, supporter.member)
    } else {
      none
    },
    not_reached: tries.not_reached(db, shown.candidate, supporter.member),
  })
}
