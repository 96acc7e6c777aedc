// Filling the register from a spreadsheet.
import calls
import csv
import unicode
import server/backend { Tx }
import ./access
import ./history
import ./register { Details }
import ./rows { Name, Phone }
import ./state { State }

pub data Imported { added: Int, already_there: Int }

export mutation from_text(edit db: State, edit tx: Tx, sheet: Text) -> Imported {
  access.actor(db, tx).check_is_officer()
  save_sheet(edit db, edit tx, sheet)
}

export mutation from_file(edit db: State, edit tx: Tx, file: calls.Upload<5_000_000>) -> Imported {
  access.actor(db, tx).check_is_officer()
  sheet = file.bytes.utf8()
    else fail calls.invalid("That file can't be read. Save it as “CSV UTF-8” and try again.")
  save_sheet(edit db, edit tx, sheet)
}

fn save_sheet(edit db: State, edit tx: Tx, sheet: Str) -> Imported {
  size_before = db.members.size()
  lines = read_lines(sheet) catch csv.ParseError(problem) {
    fail on_line(problem.line, explain(problem.kind))
  }

  var numbers = Set<Text>()
  for line in lines {
    invariant register.amendments_are_impartial(old db, db, tx.user_id)
    invariant register.restarts_are_impartial(old db, db, tx.user_id)

    if not numbers.add(line.number) {
      fail on_line(line.position, "{line.number} is listed twice.")
    }

    register.save(edit db, edit tx, line.number, line.details) catch refusal {
      fail on_line(line.position, refusal.message)
    }
  }

  if lines.is_empty() {
    fail calls.invalid("There are no members below the headings.")
  }

  added = db.members.size() - size_before
  history.add(
    edit db,
    edit tx,
    history.of_election,
    "Imported {lines.size.with_noun("member", "members")}, {added} of them new.",
  )
  Imported { added, already_there: lines.size - added }
}

data Line { position: Int, number: Text, details: Details }

fn read_lines(sheet: Str) -> List<Line> {
  separator = csv.guess_separator(sheet)
  text =
    csv.repair(sheet, separator, csv.Leniency { quotes: :allow_bare, trim_around_quotes: true })
  check_one_row_to_a_line(text, separator)
  var reader = csv.named_reader(text, separator), lines = List<Line>()
  reader.rename_columns(heading => usual_heading(unicode.name_key(heading)))
  if not ["number", "name", "branch", "phone"].all(it => reader.names.has(it)) {
    fail calls.invalid("The first row needs the headings Number, Name, Branch and Phone.")
  }

  while reader.next() {
    if not reader.row.all(cell => cell.is_blank()) { lines.push(current_line(reader)) }
  }

  lines
}

// CSV lets a quoted cell run on, so two ditto marks would swallow the rows between them. This reads
// the headings and the blank rows too, and doesn't count cells, since a row that has run on may
// have any number.
fn check_one_row_to_a_line(text: Str, separator: csv.Separator) {
  var reader = csv.reader(text, separator)
  loop {
    has_row = reader.next() catch problem { fail on_line(reader.line, explain(problem.kind)) }
    if not has_row { return }
    if reader.row.any(cell => cell.has('\n') or cell.has('\r')) {
      fail on_line(
        reader.line,
        "A cell runs over several lines. Put each row on one line, by taking out any ditto marks (\") and line breaks, or by deleting that column if it isn't needed.",
      )
    }
  }
}

fn usual_heading(heading: Str) -> Text {
  match heading {
    "membership number" | "member number" => "number"
    "full name" => "name"
    "phone number" | "telephone" => "phone"
    else => heading
  }
}

fn current_line(reader: csv.Reader) -> Line {
  position = reader.line
  name =
    Name.of(cell(reader, "name")) else fail on_line(position, "The name is missing or too long.")
  branch = Name.of(cell(reader, "branch"))
    else fail on_line(position, "The branch is missing or too long.")
  phone =
    Phone.of(cell(reader, "phone")) else fail on_line(position, "The phone number is too long.")
  Line {
    position,
    number: register.canonical_number(cell(reader, "number")),
    details: Details { name, branch, phone },
  }
}

fn cell(reader: csv.Reader, heading: Str) -> Text {
  unicode.trim(reader.get(heading) else panic("the headings have been checked"))
}

table explain(kind: csv.ErrorKind) -> Str {
  :wrong_cell_count => "This isn't a row of the same columns as the first."
  :duplicate_column => "Two columns have the same heading, or headings that mean the same."
  else              => "A quotation mark or a line break is out of place."
}

fn on_line(position: Int, problem: Str) -> calls.CallError {
  calls.invalid("Line {position}: {problem} Nothing was imported.")
}
