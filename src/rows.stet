// The rows that the server saves. A form shows the message that follows each `where`.
import server/private_rows { Private }
import server/store
import ../share/standing { Status }
import ../share/tally { Effort, Gap, Requirements }

pub type Name = Text
  where not it.is_blank() and it.char_count() <= 100, "Enter a name of up to 100 characters."

pub type Phone = Text where it.char_count() <= 40, "Enter a phone number of up to 40 characters."

pub type Note = Text where it.char_count() <= 300, "Keep the note to 300 characters."

pub type Reason = Text
  where not it.is_blank() and it.char_count() <= 300, "Give a reason, in up to 300 characters."

pub data Election {
  title: Name,
  requirements: Requirements,
  branches: List<Name>,
  names_close: Moment?,
}

pub fn Election.takes_names(self, now: Moment) -> Bool {
  closing = @names_close else return true
  now < closing
}

pub data Member { name: Name, branch: Name }

// Who is behind an account. An outsider isn't a member, so no nomination can name them.
pub type Link = member(number: Text) | outsider

// The supporters are a set of membership numbers, so nobody can be named twice. Until it's
// reopened, one that isn't open has its tries judged by `decided_under`.
pub data Nomination {
  supporters: Set<Text> = Set(),
  status: Status = :open,
  decided_under: Effort = Effort {},
}

// A declaration rests on the requirements, and on its supporters' branches.
pub fn Nomination.is_declared(self) -> Bool { @status is :valid | :invalid }

pub type Verdict = confirmed | denied

// What a supporter said. `by` is the account that recorded it, and the verdict's owner is the
// nomination.
pub data Reply { by: Text, at: Moment, verdict: Private<Verdict> }

// A candidate was asked for enough names to close `gap`.
pub data Request { by: Text, at: Moment, gap: Gap }

// Someone is on the phone to a member.
pub data Hold { by: Text, until: Moment }

// A call that reached nobody. `named_by` is the candidates who had named the member at the time.
pub type Miss { pub by: Text, pub at: Moment, note: Note, pub named_by: List<Text> = [] }

pub Miss is store.Row

pub fn Miss.new(by: Text, at: Moment, note: Note, named_by: List<Text>) -> Miss {
  Miss { by, at, note, named_by }
}

// A claim in main.stet lets only access.note_of call this.
pub fn Miss.secret_note(self) -> Note { @note }

// Why a try no longer stands.
pub type Lapse = new_phone | caller_named | removed

// A missed call, as it bears on one nomination. One that has lapsed is only kept while the
// nomination isn't open, and counts until it's reopened. Earlier releases saved no `miss_id`.
pub data Try { by: Text, at: Moment, lapse: Lapse? = none, miss_id: Text? = none }

// A line of history. It's worded when it happens, so it still says what the person saw if a member
// or an account is renamed later. `by` is an account's id. Earlier releases saved no `by_name`.
pub data Entry { at: Moment, by: Text, text: Text, by_name: Text? = none }
