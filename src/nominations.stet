// Where the nominations stand.
import text_search
import server/backend { Now, User }
import ../share/standing { Standing }
import ../share/tally { Tally }
import ./access { Viewer }
import ./register
import ./rows { Nomination }
import ./state { State }

// What anyone who may see a nomination is told. `barred` says why they may not check it.
pub data Summary {
  key candidate: Text,
  name: Text,
  branch: Text,
  standing: Standing,
  tally: Tally,
  barred: Text?,
}

pub fn summary(
  db: State,
  viewer: Viewer,
  now: Moment,
  candidate: Str,
  nomination: Nomination,
) -> Summary {
  member = register.member(db, candidate)
  tally = access.tally_of(db, candidate, nomination.supporters)
  Summary {
    candidate,
    name: member.name,
    branch: member.branch,
    standing: Standing.of(nomination.status, tally, db.election.takes_names(now)),
    tally,
    barred: access.refusal(viewer, candidate, nomination, :check).map(reason => Text(reason)),
  }
}

pub data Overview { nominations: List<Summary>, takes_names: Bool }

// Those that need attention come first.
export query overview(user: User, db: State, now: Now) -> Overview {
  viewer = access.viewer(db, user)
  nominations = access.nominations(db, viewer, :see_totals)
    .map(((candidate, nomination)) => summary(db, viewer, now, candidate, nomination))
    .sorted_by(it => (Int(it.standing), text_search.fold(it.name)))
  Overview { nominations, takes_names: db.election.takes_names(now) }
}
