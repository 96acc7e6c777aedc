// Who may see and do what. Queries and mutations ask these functions, and don't test the caller
// themselves.
import calls
import server/backend { Tx, User }
import server/private_rows { Private, Reader }
import ../share/roles { Role }
import ../share/tally { Answer, Supporter, Tally }
import ./history
import ./on_file
import ./rows { Entry, Link, Miss, Nomination, Note, Phone, Reply, Verdict }
import ./state { State }
import ./tries

// Who is asking. Only this module can make one, so nobody can ask as someone else.
pub check Viewer { pub readonly id: Text, rank: Int, link: Link? }

pub fn viewer(db: State, user: User) -> Viewer {
  Viewer { id: user.id, rank: user.role, link: db.links.get(user.id) }
}

// A mutation goes by its transaction, which is who `State.rules` goes by.
pub fn actor(db: State, tx: Tx) -> Viewer {
  Viewer { id: tx.user_id, rank: tx.role, link: db.links.get(tx.user_id) }
}

pub fn Viewer.is_linked(self) -> Bool { @link is not none }
pub fn Viewer.is_officer(self) -> Bool { @rank >= Role.officer.rank }

pub fn Viewer.check_is_officer(self) {
  if not @is_officer() {
    fail calls.forbidden("Only a returning officer can do that.")
  }
}

pub fn Viewer.check_is_scrutineer(self) {
  if @rank < Role.scrutineer.rank { fail calls.forbidden("Only scrutineers make calls.") }
}

// A scrutineer only phones members who are named on a nomination that they may check.
pub fn Viewer.check_may_call(self, db: State, member: Str) {
  @check_is_scrutineer()
  if not nominations(db, self, :check).any(((_, it)) => it.supporters.has(member)) {
    fail calls.not_found("There's nothing for you to ask that member.")
  }
}

pub fn Viewer.may_remove(self, miss: Miss) -> Bool { miss.by == @id }

// A missed call that the viewer may remove.
pub fn own_miss(db: State, viewer: Viewer, member: Str, id: Str) -> Miss {
  viewer.check_is_scrutineer()
  miss = db.misses.get((member, id))
    else fail calls.invalid("That missed call has already been removed.")
  if not viewer.may_remove(miss) {
    fail calls.forbidden("Only whoever recorded a missed call can remove it.")
  }

  miss
}

// A supporter's branch counts toward every nomination that names them, and a new name or phone
// number could put someone else on the other end of a call. Moving them also shows their answer in
// its totals, even if it's been withdrawn.
pub fn Viewer.check_may_amend(self, db: State, member: Str, name: Str) {
  if is_barred_over(db, self, member, :manage) {
    fail calls.forbidden(
      "{name} is named on a nomination that you can't change, so another returning officer has to change their details."
    )
  }
}

// Supporters are asked about a candidate by name, so a new one could collect someone else's
// support.
pub fn Viewer.check_may_rename(self, db: State, member: Str, name: Str) {
  if db.nominations.get(member) is some(it) and refusal(self, member, it, :manage) is not none {
    fail calls.forbidden(
      "{name} has a nomination that you can't change, so another returning officer has to change their name."
    )
  }
}

pub fn Viewer.check_may_link(self, db: State, account_id: Str, link: Link) {
  claim if succeeds {
    every candidate: Text {
      if db.nominations.row(candidate) is some(it) and db.links.row(account_id) is not none {
        is_involved(db, account_id, candidate, it)
            == (involvement(link, candidate, it) != :impartial)
          or is_impartial_scrutineer(self, candidate, it)
      }
    }
  }

  @check_is_officer()

  // They could otherwise get out of being barred from a nomination.
  if account_id == @id and @is_linked() {
    fail calls.forbidden("Only another returning officer can change who you are.")
  }

  if not db.links.has(account_id) { return }

  // Lifting a bar lets an account record answers, and imposing one sets its answers aside. This
  // doesn't ask whether it has any, since the refusal would give that away.
  for (candidate, nomination) in db.nominations.all().to_list() {
    was_barred = is_involved(db, account_id, candidate, nomination)
    is_barred = involvement(link, candidate, nomination) != :impartial
    if is_barred != was_barred and refusal(self, candidate, nomination, :manage) is not none {
      fail calls.forbidden(
        "That would change who may check a nomination that you can't change, so another returning officer has to do it."
      )
    }
  }
}

// The requirements and the closing time bear on every nomination, even a withdrawn one, which can
// be reopened. Returns why an officer may not change them, or none if they may.
pub fn terms_refusal(db: State, officer: Viewer) -> Str? {
  claim (result is none) == every candidate: Text {
    if db.nominations.row(candidate) is some(it) {
      officer.is_officer() and is_impartial_scrutineer(officer, candidate, it)
    }
  }

  is_barred = db.nominations.all()
    .to_list()
    .any(((candidate, it)) => { refusal(officer, candidate, it, :manage) is not none })

  if not is_barred { return none }
  if officer.is_linked() {
    "You're the candidate or a supporter on a nomination, so another returning officer has to change the head count, the branch count, the tries, the hours between them or the closing time."
  } else {
    "Your account isn't linked to the register yet, so you can't change the head count, the branch count, the tries, the hours between them or the closing time."
  }
}

// ## Nominations

pub type Action =
  | see_totals  // which come with the supporters' names
  | check       // See who said what, and record answers.
  | manage      // Change the names, and decide it.

// What someone has to do with a nomination.
type Involvement = candidate | supporter | impartial | unknown

fn involvement(link: Link?, candidate: Str, nomination: Nomination) -> Involvement {
  match link {
    some(:member(number)) if number == candidate => :candidate
    some(:member(number)) if nomination.supporters.has(number) => :supporter
    some(_) => :impartial
    none => :unknown
  }
}

pub fn is_involved(db: State, account_id: Str, candidate: Str, nomination: Nomination) -> Bool {
  involvement(db.links.get(account_id), candidate, nomination) != :impartial
}

// The first row that matches wins.
table refusals(action: Action, role: Role, involved: Involvement) -> Str? {
  :see_totals | :candidate  | :candidate => none
  _           | :candidate  | _          => "Only scrutineers check nominations."
  :see_totals | _           | _          => none
  :manage     | :scrutineer | _          => "Only a returning officer can do that."
  _           | _           | :candidate => "This is your own nomination, so someone else has to check it."
  _           | _           | :supporter => "You're named as a supporter, so someone else has to check this nomination."
  _           | _           | :unknown   => "Your account isn't linked to the register yet, so you can't check nominations."
  _           | _           | :impartial => none
}

// Returns why the viewer may not do `action`, or none if they may. The screens ask this too, so
// they offer only what the server would allow.
pub fn refusal(viewer: Viewer, candidate: Str, nomination: Nomination, action: Action) -> Str? {
  // Both ways round, since refusing everyone would keep the rule too.
  claim if action == :check {
    (result is none) == is_impartial_scrutineer(viewer, candidate, nomination)
  }

  claim if action == :manage {
    (result is none)
      == (viewer.is_officer() and is_impartial_scrutineer(viewer, candidate, nomination))
  }

  refusals(action, roles.with_rank(viewer.rank), involvement(viewer.link, candidate, nomination))
}

pub spec fn is_impartial_scrutineer(viewer: Viewer, candidate: Str, found: Nomination) -> Bool {
  viewer.rank >= Role.scrutineer.rank
    and viewer.link is some(link)
    and (if link is :member(number) { number != candidate and not found.supporters.has(number) })
}

// One that the viewer may not see at all gets the same answer as one that doesn't exist.
pub fn nomination(db: State, viewer: Viewer, candidate: Str, action: Action) -> Nomination {
  missing = calls.not_found("There's no such nomination.")
  found = db.nominations.get(candidate) else fail missing
  if refusal(viewer, candidate, found, :see_totals) is not none { fail missing }
  if refusal(viewer, candidate, found, action) is some(reason) { fail calls.forbidden(reason) }
  found
}

// The nominations to which the viewer may do `action`, by candidate.
pub fn nominations(db: State, viewer: Viewer, action: Action) -> List<(Text, Nomination)> {
  claim result.all_distinct(it => it.0)
  claim every (candidate, it) in result {
    db.nominations.row(candidate) is some(saved)
      and identical(saved, it)
      and refusal(viewer, candidate, it, action) is none
  }

  claim every candidate: Text {
    if db.nominations.row(candidate) is some(it)
        and refusal(viewer, candidate, it, action) is none {
      any listed in result { listed.0 == candidate }
    }
  }

  db.nominations.all()
    .to_list()
    .filter(((candidate, it)) => refusal(viewer, candidate, it, action) is none)
}

// Whether the member is named on some nomination to which the viewer may not do `action`.
fn is_barred_over(db: State, viewer: Viewer, member: Str, action: Action) -> Bool {
  claim result == any candidate: Text {
    db.nominations.row(candidate) is some(it)
      and it.supporters.has(member)
      and refusal(viewer, candidate, it, action) is not none
  }

  db.nominations.all().keys().any(candidate => {
    db.nominations.read(candidate, it => {
      it.supporters.has(member) and refusal(viewer, candidate, it, action) is not none
    }) == true
  })
}

// For a change that can't be made once the nomination has been decided.
pub fn open_nomination(db: State, viewer: Viewer, candidate: Str, action: Action) -> Nomination {
  found = nomination(db, viewer, candidate, action)
  if found.status != :open {
    fail calls.invalid(
      "This nomination has been decided. The returning officer would have to reopen it first."
    )
  }

  found
}

// ## Private rows

pub spec fn may_look_inside(db: State, viewer: Viewer, candidate: Str) -> Bool {
  db.nominations.row(candidate) is some(found) and is_impartial_scrutineer(viewer, candidate, found)
}

pub fn phone_of(db: State, viewer: Viewer, member: Str) -> Phone {
  claim if succeeds { viewer.rank >= Role.scrutineer.rank }

  viewer.check_is_scrutineer()
  stored = db.phones.get(member) else return ""
  stored.read(private_rows.read_as(member)) else ""
}

pub fn verdict_of(db: State, viewer: Viewer, candidate: Str, reply: Reply) -> Verdict {
  claim if succeeds { may_look_inside(db, viewer, reply.verdict.owner) }
  claim if succeeds { reply.verdict == Private(candidate, result) }

  _ = nomination(db, viewer, candidate, :check)
  reply.verdict.read(private_rows.read_as(candidate))
    else panic("that reply is another nomination's")
}

pub fn supporters(db: State, viewer: Viewer, candidate: Str) -> List<Supporter> {
  claim if succeeds { may_look_inside(db, viewer, candidate) }
  claim if succeeds {
    db.nominations.row(candidate) is some(it)
      and result == on_file.supporters(db, candidate, it.supporters)
      and result.all_distinct(supporter => supporter.member)
  }

  named = nomination(db, viewer, candidate, :check).supporters
  read_answers(db, private_rows.read_as(candidate), named)
}

// One call asks about every nomination that names a member, so its note could be about any of them.
// Gives none if the note is kept from the viewer.
pub fn note_of(db: State, viewer: Viewer, member: Str, id: Str) -> Note? {
  claim (result is not none)
    == (db.misses.row((member, id)) is some(miss)
      and (miss.by == viewer.id or every candidate: Text {
        if db.nominations.row(candidate) is some(it)
            and (it.supporters.has(member) or miss.named_by.has(candidate)) {
          is_impartial_scrutineer(viewer, candidate, it)
        }
      }))

  miss = try db.misses.get((member, id))
  is_barred = is_barred_over(db, viewer, member, :check) or miss.named_by.any(candidate => {
    db.nominations.get(candidate) is some(it) and refusal(viewer, candidate, it, :check) is not none
  })

  if miss.by == viewer.id or not is_barred { miss.secret_note() } else { none }
}

// This takes no Viewer, since the rules use it too. A Tally has only totals, and names nobody.
pub fn tally_of(db: State, candidate: Str, named: Set<Text>) -> Tally {
  claim result == on_file.tally(db, candidate, named)

  Tally.of(db.election.requirements, read_answers(db, private_rows.read_as(candidate), named))
}

fn read_answers(db: State, reader: Reader, named: Set<Text>) -> List<Supporter> {
  claim result.size == named.size and result.all_distinct(it => it.member)
  claim result == on_file.supporters(db, reader.owner, named)

  effort = tries.effort_for(db, reader.owner)
  named.keys().map(number => Supporter {
    member: number,
    branch: db.members.get(number)?.branch else panic("a supporter is on the register"),
    answer: match db.replies.get((reader.owner, number)) {
      some(reply) => answer_in(reply, reader)
      none if tries.are_enough(tries.made_on(db, reader.owner, number), effort) => :not_reached
      none => :waiting
    },
  })
}

fn answer_in(reply: Reply, reader: Reader) -> Answer {
  match reply.verdict.read(reader) else panic("that reply is another nomination's") {
    :confirmed => :confirmed
    :denied => :denied
  }
}

// Gives the newest `count` lines, with the newest first.
pub fn history_of(db: State, viewer: Viewer, subject: Str, count: Int) -> List<Entry> {
  claim if succeeds {
    if subject == history.of_election {
      viewer.rank >= Role.officer.rank
    } else {
      may_look_inside(db, viewer, subject)
    }
  }

  if subject == history.of_election {
    viewer.check_is_officer()
  } else {
    _ = nomination(db, viewer, subject, :check)
  }

  reader = private_rows.read_as(subject)
  newest = db.history.all().under(subject).reversed().limit(count)
  newest.values().filter_map(row => copy row.read(reader))
}
