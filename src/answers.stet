// Recording what supporters say on the phone.
import calls { Seen }
import fields
import server/backend { Tx }
import server/private_rows { Private }
import server/store
import ./access { Viewer }
import ./account
import ./history
import ./on_file
import ./register
import ./rows { Reason, Reply, Verdict }
import ./state { State }

// `by` is a name.
pub data Recorded { candidate: Text, member: Text, verdict: Verdict, by: Text, at: Moment }

pub Recorded is fields.Fields

pub fn shown(db: State, viewer: Viewer, candidate: Str, member: Str) -> Recorded? {
  reply = try db.replies.get((candidate, member))
  verdict = access.verdict_of(db, viewer, candidate, reply)
  Recorded { candidate, member, verdict, by: account.name_of(db, reply.by), at: reply.at }
}

// Returns what was recorded, which is what an Undo passes to `take_back`.
export mutation record(
  edit db: State,
  edit tx: Tx,
  candidate: Text,
  member: Text,
  verdict: Verdict,
) -> Recorded {
  claim if succeeds { on_file.said(db, candidate, member, verdict) }
  claim db.replies.differs_only_at((old db).replies, (candidate, member))

  // Nothing else stops an answer, such as the tries or the closing time.
  claim if is_answerable(old db, access.actor(old db, old tx), candidate, member) { succeeds }

  caller = access.actor(db, tx)
  nomination = access.open_nomination(db, caller, candidate, :check)
  name = register.member(db, member).name
  if not nomination.supporters.has(member) {
    fail calls.invalid("{name} isn't named on this nomination.")
  }

  if shown(db, caller, candidate, member) is some(first) {
    fail calls.invalid("{first.by} has already recorded that {name} {first.verdict.name} it.")
  }

  db.replies.insert((candidate, member), Reply {
    by: tx.user_id,
    at: tx.now,
    verdict: Private(candidate, verdict),
  })

  // If this answer is taken back or set aside, their tries then start from none.
  db.tries.remove((candidate, member))
  history.add(
    edit db,
    edit tx,
    candidate,
    "{register.label(db, member)} {verdict.name} backing the nomination.",
  )
  Recorded { candidate, member, verdict, by: account.name_of(db, tx.user_id), at: tx.now }
}

spec fn is_answerable(db: State, caller: Viewer, candidate: Str, member: Str) -> Bool {
  db.nominations.row(candidate) is some(it)
    and it.status == :open
    and it.supporters.has(member)
    and db.members.row(member) is not none
    and db.replies.row((candidate, member)) is none
    and access.is_impartial_scrutineer(caller, candidate, it)
}

// The supporter is then waiting for a call again.
export mutation take_back(edit db: State, edit tx: Tx, seen: Seen<Recorded>, reason: Reason) {
  (caller, candidate, member) = (access.actor(db, tx), seen.value.candidate, seen.value.member)
  _ = access.open_nomination(db, caller, candidate, :check)
  recorded = shown(db, caller, candidate, member)
    else fail calls.invalid("That answer has already been taken back.")
  seen.check_unchanged(recorded)
  db.replies.remove((candidate, member))
  history.add(
    edit db,
    edit tx,
    candidate,
    "Took back the answer of {register.label(db, member)}: {reason}",
  )
}

// Someone may record answers and only then be named on the nomination, or be linked to a member who
// is. Those calls have to be made again, by someone else.
pub fn set_aside_if_recorder_named(edit db: State, edit tx: Tx, candidate: Str) {
  claim differ_only_if_recorder_named(db, (old db).replies) and history.is_kept(old db, db)
  claim every key: (Text, Text) {
    key.0 == candidate or db.replies.row(key) == (old db).replies.row(key)
  }

  nomination = db.nominations.get(candidate) else return
  for (key, reply) in db.replies.all().under(candidate).to_list() {
    invariant differ_only_if_recorder_named(db, (old db).replies) and history.is_kept(old db, db)

    if not access.is_involved(db, reply.by, candidate, nomination) { continue }
    recorder = account.name_of(db, reply.by)
    if nomination.status != :open {
      name = register.member(db, candidate).name
      fail calls.invalid(
        "{recorder} recorded answers for {name}, and those couldn't stand. Reopen that nomination first."
      )
    }

    db.replies.remove(key)
    text: Text = "Set aside the answer of {register.label(db, key.1)}, since {recorder} recorded it and is named on this nomination."
    history.add(edit db, edit tx, candidate, text)
  }
}

// Each of the `earlier` answers is still there, unless an open nomination now names its recorder.
pub spec fn differ_only_if_recorder_named(
  db: State,
  earlier: store.Table<(Text, Text), Reply>,
) -> Bool {
  every key: (Text, Text) {
    db.replies.row(key) == earlier.row(key)
      or (db.replies.row(key) is none
        and earlier.row(key) is some(reply)
        and db.nominations.row(key.0) is some(it)
        and it.status == :open
        and access.is_involved(db, reply.by, key.0, it))
  }
}
