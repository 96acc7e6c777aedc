// Starting and ending a call, so that two scrutineers don't ring one member at once, and the calls
// that reached nobody.
import calls
import server/backend { Tx }
import ../share/roles { Role }
import ./access
import ./call_list
import ./missed_calls
import ./register
import ./rows { Hold, Miss, Note }
import ./state { State }
import ./try_proofs

// It runs out, so that a closed laptop doesn't keep a member from being called.
const hold_time = 10m

export mutation start(edit db: State, edit tx: Tx, member: Text) {
  caller = access.actor(db, tx)
  caller.check_may_call(db, member)
  if call_list.line_to(db, caller, tx.now, member) is :taken(by) {
    fail calls.invalid("{by} is calling {register.member(db, member).name} right now.")
  }

  // Nobody is on two calls at once.
  for number in db.holds.all().keys() { release(edit db, tx, number) }
  db.holds.put(member, Hold { by: tx.user_id, until: tx.now + hold_time })
}

export mutation finish(edit db: State, edit tx: Tx, member: Text) {
  access.actor(db, tx).check_is_scrutineer()
  release(edit db, tx, member)
}

// Returns the missed call's id, which is what an Undo passes to `remove_miss`.
export mutation miss(edit db: State, edit tx: Tx, member: Text, note: Note) -> Text {
  caller = access.actor(db, tx)
  caller.check_may_call(db, member)
  missed = Miss(tx.user_id, tx.now, note, register.backed_by(db, member))
  id = tx.new_id()
  db.misses.insert((member, id), missed)
  missed_calls.add_tries(edit db, edit tx, caller, member, id)
  release(edit db, tx, member)
  id
}

// For one that was recorded by mistake. A missed call is never edited, so its id says all that the
// caller saw.
export mutation remove_miss(edit db: State, edit tx: Tx, member: Text, id: Text) {
  claim if succeeds {
    (old db).misses.row((member, id)) is some(was)
      and was.by == tx.user_id
      and db.misses.row((member, id)) is none
      and try_proofs.keeps_others(old db, db, member, id, was)
  }

  claim db.misses.differs_only_at((old db).misses, (member, id))
  claim identical(db.replies, (old db).replies)

  // Nothing else stops a removal, such as the call's age or a decision.
  claim if (old db).misses.row((member, id))?.by == tx.user_id
      and tx.role >= Role.scrutineer.rank
      and (old db).members.row(member) is not none
      and try_proofs.are_in_order(old db, member) {
    succeeds
  }

  caller = access.actor(db, tx)
  missed = access.own_miss(db, caller, member, id)
  missed_calls.remove_tries(edit db, edit tx, caller, member, id, missed)
  db.misses.remove((member, id))
}

fn release(edit db: State, tx: Tx, member: Str) {
  if db.holds.get(member)?.by == tx.user_id { db.holds.remove(member) }
}
