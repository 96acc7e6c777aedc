// Where a nomination stands, which is what everyone wants to know at a glance.
import ./tally { Tally }

// What the returning officer has said of it.
pub type Status = open | valid | invalid | withdrawn

// These are in the order that they need attention. `tone` is a class of the page's.
pub table Standing | label: Str         | tone: Literal {
  ready            | "Ready to declare" | "success"
  needs_names      | "Needs more names" | "warning"
  cannot_qualify   | "Can't qualify"    | "danger"
  checking         | "Being checked"    | "primary"
  valid            | "Declared valid"   | "success"
  invalid          | "Declared invalid" | "danger"
  withdrawn        | "Withdrawn"        | "muted"
}

pub fn Standing.of(status: Status, tally: Tally, takes_names: Bool) -> Standing {
  claim (result == :ready) == (status == :open and tally.qualifies())
  claim if result is :needs_names | :cannot_qualify { tally.is_short() }
  claim if result == :checking { not tally.is_short() }
  claim if result == :cannot_qualify { not takes_names }

  match status {
    :valid => :valid
    :invalid => :invalid
    :withdrawn => :withdrawn
    :open if tally.qualifies() => :ready
    :open if not tally.is_short() => :checking
    :open => if takes_names { :needs_names } else { :cannot_qualify }
  }
}

pub fn Standing.is_open(self) -> Bool { self is not (:valid | :invalid | :withdrawn) }
