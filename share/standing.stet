// Where a nomination stands, which is what everyone wants to know at a glance.
import ./tally { Tally }

// What the returning officer has said of it.
pub type Status = open | valid | invalid | withdrawn

// These are in the order that they need attention. `tone` is a class of the page's.
pub table Standing | label: Str         | tone: Literal {
  ready            | "Ready to declare" | "success"
  needs_names      | "Needs more names" | "warning"
  cannot_qualify   | "Can't qualify"    | "danger"
  checking         | "Being checked"    | "primary"
  valid            | "Declared valid"   | "success"
  invalid          | "Declared invalid" | "danger"
  withdrawn        | "Withdrawn"        | "muted"
}

pub fn Standing.of(status: Status, tally: Tally, takes_names: Bool) -> Standing {
  // It's valid, invalid or withdrawn exactly when the officer has said so.
  claim (result == :valid) == (status == :valid)
  claim (result == :invalid) == (status == :invalid)
  claim (result == :withdrawn) == (status == :withdrawn)

  spec lacks_support = status == :open and not tally.qualifies()
  claim (result == :ready) == (status == :open and tally.qualifies())
  claim (result == :checking) == (lacks_support and not tally.is_short())
  claim (result == :needs_names) == (lacks_support and tally.is_short() and takes_names)
  claim (result == :cannot_qualify) == (lacks_support and tally.is_short() and not takes_names)

  match status {
    :valid => :valid
    :invalid => :invalid
    :withdrawn => :withdrawn
    :open if tally.qualifies() => :ready
    :open if not tally.is_short() => :checking
    :open => if takes_names { :needs_names } else { :cannot_qualify }
  }
}

pub fn Standing.is_open(self) -> Bool { self is not (:valid | :invalid | :withdrawn) }
