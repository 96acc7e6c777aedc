// Says who is behind each account. That's how the app knows which nominations someone must stay out
// of, and which one is a candidate's own.
import calls { Seen }
import server/backend { Tx }
import ./access
import ./account
import ./answers
import ./history
import ./lapses
import ./register
import ./rows { Link }
import ./state { State }
import ./try_proofs

pub type Identity = unknown | outsider | member(label: Text)

pub data LinkedAccount { key id: Text, identity: Identity }

pub fn shown(db: State, account_id: Str) -> LinkedAccount {
  identity: Identity = match db.links.get(account_id) {
    some(:member(number)) => :member(register.label(db, number))
    some(:outsider) => :outsider
    none => :unknown
  }

  LinkedAccount { id: account_id, identity }
}

export mutation to_member(edit db: State, edit tx: Tx, seen: Seen<LinkedAccount>, number: Text) {
  set(edit db, edit tx, seen, :member(number))
}

export mutation to_outsider(edit db: State, edit tx: Tx, seen: Seen<LinkedAccount>) {
  set(edit db, edit tx, seen, :outsider)
}

fn set(edit db: State, edit tx: Tx, seen: Seen<LinkedAccount>, link: Link) {
  account_id = seen.value.id
  access.actor(db, tx).check_may_link(db, account_id, link)
  if not db.names.has(account_id) { fail calls.not_found("That account has been removed.") }
  seen.check_unchanged(shown(db, account_id))

  name = account.name_of(db, account_id)
  text: Text = match link {
    :member(number) => "Linked the account of {name} to {register.label(db, number)}."
    :outsider => "Recorded that {name} isn't a member."
  }

  db.links.put(account_id, link)
  history.add(edit db, edit tx, history.of_election, text)
  for candidate in db.nominations.all().keys() {
    invariant answers.differ_only_if_recorder_named(db, (old db).replies)
    invariant try_proofs.differ_only_if_maker_named(db, (old db).tries)
    invariant history.is_kept(old db, db)

    answers.set_aside_if_recorder_named(edit db, edit tx, candidate)
    lapses.set_aside_if_maker_named(edit db, edit tx, candidate)
  }
}
