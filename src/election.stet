// The election's requirements, branches and closing time.
import calls { Edit }
import time
import unicode
import server/backend { Tx, User }
import ../share/tally { Requirements }
import ../share/wording
import ./access
import ./history { Event }
import ./lapses
import ./register
import ./rows { Election, Name }
import ./state { State }

// What the page sees and edits of the saved Election. Everyone who's signed in is sent it, so it's
// a type of its own, and a field that's saved later isn't sent or set unless it's added here too.
pub data Settings {
  title: Name,
  requirements: Requirements,
  branches: List<Name>,
  names_close: Moment?,
}

fn settings_of(election: Election) -> Settings {
  Election { title, requirements, branches, names_close } = election
  Settings { title, requirements, branches, names_close }
}

fn election_of(settings: Settings) -> Election {
  Settings { title, requirements, branches, names_close } = settings
  Election { title, requirements, branches, names_close }
}

export query current(_user: User, db: State) -> Settings { settings_of(db.election) }

// Why the officer can't change the requirements or the closing time, or none if they can.
export query barred(user: User, db: State) -> Text? {
  officer = access.viewer(db, user)
  officer.check_is_officer()
  access.terms_refusal(db, officer).map(reason => Text(reason))
}

// An import can add several lines for each member, so the page asks for only the newest.
export query changes(user: User, db: State, count: Size) -> List<Event> {
  history.shown(db, access.viewer(db, user), history.of_election, count)
}

export mutation update(edit db: State, edit tx: Tx, change: Edit<Settings>) -> Settings {
  officer = access.actor(db, tx)
  officer.check_is_officer()
  wanted = election_of(change.over(settings_of(db.election)))
  if (wanted.requirements != db.election.requirements
        or wanted.names_close != db.election.names_close)
      and access.terms_refusal(db, officer) is some(reason) {
    fail calls.forbidden(reason)
  }

  check_branches(wanted)
  check_members_keep_their_branches(db, wanted)
  if wanted.requirements != db.election.requirements
      and db.nominations.all().values().any(it => it.is_declared()) {
    fail calls.invalid(
      "Nominations have been declared under these requirements. Reopen them first."
    )
  }

  if wanted.names_close != db.election.names_close and wanted.takes_names(tx.now) {
    check_none_invalid(db)
  }

  for text in differences(db.election, wanted) {
    history.add(edit db, edit tx, history.of_election, text)
  }

  earlier = db.election.requirements.effort
  db.election = wanted
  if wanted.requirements.effort != earlier {
    for candidate in db.nominations.all().keys() {
      invariant every key: (Text, Text) {
        db.tries.row(key) == (old db).tries.row(key) or db.nominations.row(key.0) is not none
      }

      lapses.catch_up(edit db, edit tx, candidate, earlier)
    }
  }

  settings_of(db.election)
}

// Two spellings of one branch have the same key, so that they can't count as two.
pub fn branch_key(name: Str) -> Text { unicode.words(unicode.name_key(name)).join("") }

fn check_branches(election: Election) {
  var keys = Set<Text>()
  for branch in election.branches {
    if not keys.add(branch_key(branch)) { fail calls.invalid("{branch} is listed twice.") }
  }

  needed = election.requirements
  if needed.branches > needed.heads {
    fail calls.invalid("The branch count can't be more than the head count.")
  }

  if needed.branches > keys.size {
    fail calls.invalid(
      "List at least {needed.branches.with_noun("branch", "branches")}, or nobody could qualify."
    )
  }
}

fn check_members_keep_their_branches(db: State, wanted: Election) {
  for branch in db.election.branches {
    size = db.members_in(branch)
    if size > 0 and not wanted.branches.has(branch) {
      members = size.with_noun("member", "members")
      fail calls.invalid("{branch} still has {members} on the register, so it can't be removed.")
    }
  }
}

// With more names, one that was declared invalid could have qualified.
fn check_none_invalid(db: State) {
  claim if succeeds {
    every _, it in db.nominations.contents() { it.status != :invalid }
  }

  for (candidate, nomination) in db.nominations.all().to_list() {
    if nomination.status != :invalid { continue }
    name = register.member(db, candidate).name
    fail calls.invalid(
      "Names can't be opened while {name}'s nomination stands invalid. Reopen that nomination first."
    )
  }
}

fn differences(was: Election, now: Election) -> List<Text> {
  var found = List<Text>()
  if now.title != was.title { found.push("Named the election “{now.title}”.") }
  if now.branches != was.branches {
    found.push("Listed the branches: {now.branches.join(", ")}.")
  }

  // The first requirements are recorded even if they're the ones that the form began with.
  (earlier, needed, is_first) = (was.requirements, now.requirements, was.branches.is_empty())
  if needed.heads != earlier.heads or needed.branches != earlier.branches or is_first {
    found.push("Required {wording.required(needed)}.")
  }

  if needed.effort != earlier.effort or is_first {
    found.push("Required {wording.effort(needed.effort)}.")
  }

  if now.names_close != was.names_close {
    found.push(match now.names_close {
      some(closing) => "Set names to close on {in_utc(closing)}."
      none => "Removed the closing time for names."
    })
  }

  found
}

fn in_utc(moment: Moment) -> Text {
  clock = time.time_of_day(moment)
  "{time.date(moment)} at {clock.hour.zero_pad(2)}:{clock.minute.zero_pad(2)} UTC"
}
