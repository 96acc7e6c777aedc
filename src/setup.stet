// How far a new election has got, so that its officer can be shown what to do next.
import server/backend { User }
import ./access
import ./state { State }

pub data Progress { has_requirements: Bool, members: Int, is_linked: Bool, has_helpers: Bool }

export query progress(user: User, db: State) -> Progress {
  officer = access.viewer(db, user)
  officer.check_is_officer()
  Progress {
    has_requirements: not db.election.branches.is_empty(),
    members: db.members.size(),
    is_linked: officer.is_linked(),
    has_helpers: db.names.size() > 1,
  }
}
