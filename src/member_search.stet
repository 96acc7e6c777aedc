// Finding members by name or number, for the Register screen and the fields that pick members.
import text_search
import unicode
import extra/data_table { Query }
import ./register { canonical_number }
import ./rows { Member }
import ./state { State }

pub fn matching(db: State, query: Query) -> List<(Text, Member)> {
  (words, branches) = (query.search_words(), query.filter_values("details.branch"))
  db.members.all().to_list().filter(((number, found)) => {
    (branches.is_empty() or branches.has(found.branch))
      and words.all(word => text_search.contains("{found.name} {number}", word))
  })
}

// Enter may only pick one that `is_meant`. The others merely have a number like what was typed.
pub data Suggestion { number: Text, label: Text, is_meant: Bool }

// The member who has just that number comes first, so that typing it and Enter picks them.
pub fn suggestions(db: State, typed: Str) -> List<Suggestion> {
  (exact, query) = (canonical_number(typed), Query { search: typed })
  has_exact = db.members.has(exact)
  var numbers = matching(db, query).map(it => it.0).filter(it => it != exact)
  if has_exact { numbers.insert(0, exact) }
  numbers.first_items(8).map(number => Suggestion {
    number,
    label: register.label(db, number),
    is_meant: if has_exact { number == exact } else { is_found_by_name(db, number, query) },
  })
}

// Whether the words are from the member's name, apart from any that's their whole number. A name
// can have digits in it, but words that all have some are taken for numbers.
fn is_found_by_name(db: State, number: Str, query: Query) -> Bool {
  (name, words) = (register.member(db, number).name, query.search_words())
  not words.all(has_digit)
    and words.all(word => text_search.contains(name, word) or canonical_number(word) == number)
}

fn has_digit(word: Str) -> Bool {
  word.chars.list().any(c => unicode.digit_value(c) is not none)
}

expect has_digit("n1") and has_digit("５") and not has_digit("ada")
