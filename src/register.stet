// The register of members, from which every candidate and supporter is chosen.
import calls { Edit, Seen }
import fields
import unicode
import extra/data_table { Query, ServerPage }
import extra/text_order
import server/backend { Tx, User }
import server/private_rows { Private }
import ./access { Viewer }
import ./election { branch_key }
import ./history
import ./lapses
import ./member_search { Suggestion }
import ./rows { Member, Name, Phone }
import ./state { State }

pub data Details { name: Name, branch: Name, phone: Phone }
pub data Listing { key number: Text, details: Details }

pub Details is fields.Fields
pub Listing is fields.Fields

const zero = ascii_set("0")

// One member mustn't be able to get in twice as "m7" and "M7", or because a spreadsheet has turned
// "0042" into "42".
pub fn canonical_number(typed: Str) -> Text {
  number = unicode.trim(typed).upper_ascii()
  if number.is_empty() or not number.bytes.all(c => c.is_digit()) { return number }
  digits = number.trim_start_chars(zero)
  if digits.is_empty() { "0" } else { digits }
}

pub fn member(db: State, number: Str) -> Member {
  db.members.get(number)
    else fail calls.not_found("Nobody on the register has the number {number}.")
}

// Enough to tell two members of the same name apart.
pub fn label(db: State, number: Str) -> Text {
  Member { name, branch } = member(db, number)
  "{name} ({number}, {branch})"
}

fn is_on_a_nomination(db: State, number: Str) -> Bool {
  db.nominations.has(number) or not backed_by(db, number).is_empty()
}

// The candidates who have named this member.
pub fn backed_by(db: State, number: Str) -> List<Text> {
  claim every candidate: Text {
    result.has(candidate)
      == (db.nominations.row(candidate) is some(it) and it.supporters.has(number))
  }

  db.nominations.all().keys().filter(candidate => {
    db.nominations.read(candidate, it => it.supporters.has(number)) == true
  })
}

fn details_of(db: State, viewer: Viewer, number: Str) -> Details {
  Member { name, branch } = member(db, number)
  Details { name, branch, phone: access.phone_of(db, viewer, number) }
}

// ## What the page calls

export query list(user: User, db: State, query: Query) -> ServerPage<Listing> {
  viewer = access.viewer(db, user)
  viewer.check_is_officer()
  var found = member_search.matching(db, query)
  order = query.order("details.name")
  text_order.sort_by(edit found, ((number, it)) => match order.field {
    "number" => number
    "details.branch" => "{it.branch} {it.name}"
    else => it.name
  })

  if order.is_descending { found.reverse() }
  page = query.page_of(found.map(it => it.0))
  rows = page.rows.map(number => Listing { number, details: details_of(db, viewer, number) })
  ServerPage { rows, total: page.total, query: page.query }
}

export query suggest(user: User, db: State, typed: Text) -> List<Suggestion> {
  access.viewer(db, user).check_is_officer()
  member_search.suggestions(db, typed)
}

export mutation add(edit db: State, edit tx: Tx, number: Text, details: Details) {
  access.actor(db, tx).check_is_officer()
  if db.members.get(canonical_number(number)) is some(holder) {
    fail calls.invalid("{holder.name} already has that number.", field: "number")
  }

  save(edit db, edit tx, canonical_number(number), details)
}

export mutation update(
  edit db: State,
  edit tx: Tx,
  number: Text,
  change: Edit<Details>,
) -> Details {
  officer = access.actor(db, tx)
  officer.check_is_officer()
  save(edit db, edit tx, number, change.over(details_of(db, officer, number)))
  details_of(db, officer, number)
}

export mutation remove(edit db: State, edit tx: Tx, seen: Seen<Listing>) {
  officer = access.actor(db, tx)
  officer.check_is_officer()
  number = seen.value.number
  if not db.members.has(number) { return }
  details = details_of(db, officer, number)
  seen.check_unchanged(Listing { number, details })
  if db.links.all().values().has(:member(number)) {
    fail calls.invalid(
      "{details.name} is linked to an account, so they have to stay on the register."
    )
  }

  if is_on_a_nomination(db, number) {
    fail calls.invalid("{details.name} is on a nomination, so they have to stay on the register.")
  }

  db.members.remove(number)
  db.phones.remove(number)
  db.holds.remove(number)
  _ = db.misses.remove_range(:under(number))
  history.add(
    edit db,
    edit tx,
    history.of_election,
    "Removed {details.name} ({number}) from the register.",
  )
}

// ## Saving a member

// Adds the member or updates them.
pub fn save(edit db: State, edit tx: Tx, number: Str, details: Details) {
  claim amendments_are_impartial(old db, db, tx.user_id)
  claim restarts_are_impartial(old db, db, tx.user_id)
  claim history.is_kept(old db, db)

  // There's a line for each detail that changes, and none for a new member.
  claim if succeeds {
    lines_of_history(db) == lines_of_history(old db) + details_changed(old db, db, number)
  }

  check_number(number)
  entry = Member { name: details.name, branch: listed_branch(db, details.branch) }
  phone = Private(number, details.phone)
  if db.members.get(number) == entry and db.phones.get(number) == phone { return }

  officer = access.actor(db, tx)
  bears_on_nominations = is_on_a_nomination(db, number)
  if bears_on_nominations { check_may_change(db, officer, number, entry) }
  if bears_on_nominations and has_new_digits(db, officer, number, details.phone) {
    lapses.restart_for_new_phone(edit db, edit tx, number)
  }

  note_changes(edit db, edit tx, number, entry, phone)
  db.members.put(number, entry)
  db.phones.put(number, phone)
}

fn check_number(number: Str) {
  if 1 <= number.size <= 20 and number.bytes.all(c => c is '0'..='9' | 'A'..='Z' | '-') { return }
  fail calls.invalid(
    "A membership number has up to 20 letters, digits and hyphens.",
    field: "number",
  )
}

// Gives the branch as the election spells it.
fn listed_branch(db: State, typed: Str) -> Name {
  if db.election.branches.first_where(it => it == typed) is some(exact) { return exact }
  key = branch_key(typed)
  found = db.election.branches.first_where(it => branch_key(it) == key)
  copy (found else fail calls.invalid("{typed} isn't one of the election's branches."))
}

// For a member who is on a nomination, and whose name, branch or phone number is changing.
fn check_may_change(db: State, officer: Viewer, number: Str, now: Member) {
  was = member(db, number)
  officer.check_may_amend(db, number, was.name)
  if now.name != was.name { officer.check_may_rename(db, number, was.name) }
  if now.branch != was.branch { check_none_declared(db, number) }
}

// A declaration rests on its supporters' branches.
fn check_none_declared(db: State, number: Str) {
  for candidate in backed_by(db, number) {
    if db.nominations.get(candidate)?.is_declared() != true { continue }
    (supporter, nominee) = (member(db, number).name, member(db, candidate).name)
    fail calls.invalid(
      "{supporter} is named on {nominee}'s nomination, which has been declared. Reopen it first."
    )
  }
}

fn has_new_digits(db: State, officer: Viewer, number: Str, phone: Str) -> Bool {
  digits_of(access.phone_of(db, officer, number)) != digits_of(phone)
}

// Two spellings of a phone number have the same digits.
fn digits_of(phone: Str) -> List<Int> { phone.chars.list().filter_map(c => unicode.digit_value(c)) }

fn note_changes(edit db: State, edit tx: Tx, number: Str, now: Member, phone: Private<Phone>) {
  was = db.members.get(number) else return
  who: Text = "{was.name} ({number})"
  if now.branch != was.branch {
    note(edit db, edit tx, "Moved {who} from {was.branch} to {now.branch}.")
  }

  if db.phones.get(number) != phone { note(edit db, edit tx, "Changed the phone number of {who}.") }
  if now.name != was.name { note(edit db, edit tx, "Renamed {who} to {now.name}.") }
}

fn note(edit db: State, edit tx: Tx, text: Str) {
  claim lines_of_history(db) == lines_of_history(old db) + 1

  history.add(edit db, edit tx, history.of_election, text)
}

// ## What the claims about saving say

// Whether the account has nothing to do with any nomination whose candidate's name or supporters'
// details have changed.
pub spec fn amendments_are_impartial(before: State, after: State, account_id: Str) -> Bool {
  every candidate, nomination in before.nominations.contents() {
    if access.is_involved(before, account_id, candidate, nomination) {
      after.members.row(candidate)?.name == before.members.row(candidate)?.name
        and every number: Text {
          if nomination.supporters.has(number) {
            after.members.row(number) == before.members.row(number)
              and after.phones.row(number) == before.phones.row(number)
          }
        }
    }
  }
}

// Whether the account has nothing to do with any nomination whose tries have changed.
pub spec fn restarts_are_impartial(before: State, after: State, account_id: Str) -> Bool {
  every key: (Text, Text) {
    after.tries.row(key) == before.tries.row(key)
      or (before.nominations.row(key.0) is some(it)
        and not access.is_involved(before, account_id, key.0, it))
  }
}

spec fn lines_of_history(db: State) -> Int { db.history.count_in(:under(history.of_election)) }

spec fn details_changed(before: State, after: State, number: Str) -> Int {
  was = before.members.row(number) else return 0
  now = after.members.row(number)
  Int(now?.name != was.name)
    + Int(now?.branch != was.branch)
    + Int(after.phones.row(number) != before.phones.row(number))
}
