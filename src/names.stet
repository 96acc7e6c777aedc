// Entering nominations from their papers, and changing who is named on them.
import calls
import server/backend { Tx }
import ../share/tally { max_names }
import ./access
import ./answers
import ./history
import ./lapses
import ./register
import ./rows { Nomination }
import ./state { State }
import ./tries

// Returns the candidate's number, which is also their nomination's key.
export mutation nominate(
  edit db: State,
  edit tx: Tx,
  candidate: Text,
  supporters: List<Text>,
) -> Text {
  access.actor(db, tx).check_is_officer()
  number = register.canonical_number(candidate)
  name = register.member(db, number).name
  if db.nominations.has(number) {
    fail calls.invalid("{name} already has a nomination. Add these names to that one.")
  }

  history.add(edit db, edit tx, number, "Entered the nomination.")
  _ = extend(edit db, edit tx, number, Nomination {}, supporters)
  number
}

// Returns how many of them weren't named already.
export mutation add(edit db: State, edit tx: Tx, candidate: Text, supporters: List<Text>) -> Int {
  nomination = access.open_nomination(db, access.actor(db, tx), candidate, :manage)
  extend(edit db, edit tx, candidate, nomination, supporters)
}

fn extend(
  edit db: State,
  edit tx: Tx,
  candidate: Str,
  nomination: Nomination,
  typed: [Text],
) -> Int {
  if not db.election.takes_names(tx.now) {
    fail calls.invalid("Names have closed. To take more, move the closing time.")
  }

  if typed.is_empty() { fail calls.invalid("Name at least one supporter.") }
  added = new_names(db, candidate, nomination, typed)
  if added.is_empty() { return 0 }
  supporters = nomination.supporters.union(Set.of(added))
  if supporters.size > max_names {
    fail calls.invalid("A nomination can have at most {max_names} names.")
  }

  db.nominations.put(candidate, Nomination { ..nomination, supporters })
  db.requests.remove(candidate)
  labels = added.map(number => register.label(db, number))
  history.add(edit db, edit tx, candidate, "Added {labels.join(", ")}.")
  answers.set_aside_if_recorder_named(edit db, edit tx, candidate)
  lapses.set_aside_if_maker_named(edit db, edit tx, candidate)
  added.size
}

fn new_names(db: State, candidate: Str, nomination: Nomination, typed: [Text]) -> List<Text> {
  numbers = Set.of(typed.map(it => register.canonical_number(it)))
  for number in numbers {
    name = register.member(db, number).name
    if number == candidate {
      fail calls.invalid("{name} can't be one of their own supporters.")
    }
  }

  numbers.difference(nomination.supporters).into_list()
}

// For a name that was entered by mistake.
export mutation strike(edit db: State, edit tx: Tx, candidate: Text, member: Text) {
  var nomination = access.open_nomination(db, access.actor(db, tx), candidate, :manage)
  if not nomination.supporters.swap_remove(member) { return }
  if db.replies.has((candidate, member)) {
    fail calls.invalid(
      "{register.member(db, member).name} has answered, so their name has to stay."
    )
  }

  // It could otherwise be used to give up on someone without making the tries.
  if not db.election.takes_names(tx.now) {
    fail calls.invalid("Names have closed, so none can be struck.")
  }

  if tries.is_not_reached(db, candidate, member) {
    fail calls.invalid(
      "{register.member(db, member).name} wasn't reached, so their name has to stay."
    )
  }

  db.nominations.put(candidate, nomination)
  db.tries.remove((candidate, member))
  history.add(edit db, edit tx, candidate, "Struck {register.label(db, member)}.")
}
