import test_tabs { css }
import extra/data_table { Query }
import server/scenarios { TestClient }
import ./election { change_election }
import ./main { play }
import ./people { invited }
import ./register { listing }
import ./samples { with_northern_nomination, with_northern_register, with_register }

pub fn import_rows(officer: TestClient, rows: Str) {
  _ = officer.send(Server.register_import.from_text("number,name,branch,phone\n{rows}"))
}

fn refusal_of(officer: TestClient, rows: Str) -> Text {
  import_rows(officer, rows) catch e { return e.message }
  ""
}

test "an import adds and updates members, whatever the order of its columns" with scenarios {
  play(() => {
    officer = with_register()
    sheet = "Branch\tFull name\tNotes\tPhone\tMembership number\r\nwest \tOkafor, Amara\tx\t\t0042\r\n\t\t\t\t\r\nEast\tNia Long\t\t555\tn1\r\n"
    expect officer.send(Server.register_import.from_text(sheet))
      == Imported { added: 1, already_there: 1 }
    expect listing(officer, "42").details
      == Details { name: "Okafor, Amara", branch: "West", phone: "" }
    expect listing(officer, "N1").details
      == Details { name: "Nia Long", branch: "East", phone: "555" }
  })
}

test "an import finds a branch whose name has a no-break space" with scenarios {
  play(() => {
    officer = with_register()
    change_election(officer, it => { it.branches.push("North East") })
    expect refusal_of(officer, "7,Abe,North\u{a0}East,") == ""
    expect listing(officer, "7").details.branch == "North East"
  })
}

test "an import with a wrong line says which, and saves nothing" with scenarios {
  play(() => {
    officer = with_register()
    expect refusal_of(officer, "7,Abe,North,\n007,Abel,South,")
      == "Line 3: 7 is listed twice. Nothing was imported."
    expect refusal_of(officer, "7,Abe,North,\n8,Bo,Nroth,")
      .starts_with("Line 3: Nroth isn't one of the election's branches.")
    expect refusal_of(officer, "7, ,North,").starts_with("Line 2: The name is missing")
    expect refusal_of(officer, "7,Abe,North,555,extra").starts_with("Line 2: This isn't a row")
    expect refusal_of(officer, "") == "There are no members below the headings."
    expect officer.send(Server.register_import.from_text(each("", "7,Abe,North,555"))) fails e
      and e.message.starts_with("The first row needs the headings")
    expect officer.send(Server.register.list(Query {})).total == 9
  })
}

test "an import says which of a row's cells is wrong" with scenarios {
  play(() => {
    (officer, longest) = (with_northern_nomination(), "1".repeat(40))
    problems: List<(Text, Text)> = [
      ("8,Bo,,1", "The branch is missing or too long."),
      ("8 8,Bo,North,1", "A membership number has up to 20 letters, digits and hyphens."),
      ("8,Bo,North,{longest}1", "The phone number is too long."),
    ]

    for (row, problem) in problems {
      expect refusal_of(officer, "7,Ann,North,1\n{row}")
        == "Line 3: {problem} Nothing was imported."
    }

    expect officer.send(Server.register.list(Query {})).total == 7
    import_rows(officer, "7,Ann,North,1\n8,Bo,North,{longest}")
    expect ["7", "8"].map(it => listing(officer, it).details.name) == ["Ann", "Bo"]
  })
}

test "an import takes quotation marks as people type and paste them" with scenarios {
  play(() => {
    officer = with_register()
    (sheet, name) = each(
      ("Number\tName\tBranch\tPhone\n7\tRobert \"Bob\" Lee\tNorth\t555", `Robert "Bob" Lee`),
      ("Number\tNotes\tName\tBranch\tPhone\n7\t\t\"Lee, Bob\"\tNorth\t", "Lee, Bob"),
      ("Number, Name, Branch, Phone\n7, \"Okafor, Amara\", North, 555", "Okafor, Amara"),
    )

    _ = officer.send(Server.register_import.from_text(sheet))
    expect officer.send(Server.register.suggest("7"))[0].label == "{name} (7, North)"
  })
}

test "a sheet that can't be read is refused for what's really wrong with it" with scenarios {
  play(() => {
    officer = with_register()
    expect refusal_of(officer, "7,\"Abe,North,\n8,Bo,North,")
      == "Line 2: A quotation mark or a line break is out of place. Nothing was imported."
    sheet: Text = "Number,Name,Branch,Phone,{each("Phone", "Telephone")}\n7,Abe,North,555,556"
    expect officer.send(Server.register_import.from_text(sheet)) fails e
      and e.message
        == "Line 1: Two columns have the same heading, or headings that mean the same. Nothing was imported."
  })
}

const runs_on = "A cell runs over several lines. Put each row on one line, by taking out any ditto marks (\") and line breaks, or by deleting that column if it isn't needed. Nothing was imported."

const ditto_marks = """
  Number,Name,Branch,Phone
  7,Ann,North,555 0107
  8,Bo,North,"
  9,Cal,South,"
  """

test "a sheet with ditto marks is refused, whether it's pasted or a file"
    with scenarios, test_tabs {
  play(() => {
    officer = with_northern_register()
    (tab, sheet) = (officer.open_tab("/register"), ditto_marks.replace(",", each(",", "\t")))
    tab.click("Import members")
    if each(true, false) {
      tab.paste("Rows from a spreadsheet", sheet)
    } else {
      tab.add_file("members.csv", "text/csv", sheet)
      tab.click("Choose a file")
      tab.type("CSV file", "members.csv")
    }

    tab.click("Import")
    expect tab.is_visible("Line 3: {runs_on}")
    expect officer.send(Server.register.list(Query {})).total == 7
  })
}

test "a cell that runs over several lines is refused at the line where its row begins"
    with scenarios {
  play(() => {
    (officer, ending) = (with_northern_register(), each("\n", "\r\n", "\r"))
    misplaced = "A quotation mark or a line break is out of place. Nothing was imported."
    sheets: List<(Text, Text)> = [
      (`|15,"Bud Smith,North,1|16,Jo",North,2`, "Line 2: {runs_on}"),
      (
        `,Town|21,Ed,North,1,Leeds|22,Flo,North,2,"|23,Gus,North,3,York|24,Hy,North,4,"`,
        "Line 3: {runs_on}",
      ),
      (`,Address||7,Ann,North,1,"1 High Street|Leeds"`, "Line 3: {runs_on}"),
      (`,"|7,Ann,North,1,"|8,Bo,North,2,York`, "Line 1: {runs_on}"),
      (`|7,Ann,North,1|,,,"|"`, "Line 3: {runs_on}"),
      (`|8,Bo,",2|9,Cal,South,"`, "Line 2: {runs_on}"),
      (`|8,Bo,North,"|9,"Lee, Cal",South,3`, "Line 2: {misplaced}"),
    ]

    for (rest, refusal) in sheets {
      sheet: Text = "Number,Name,Branch,Phone{rest.replace("|", ending)}"
      expect officer.send(Server.register_import.from_text(sheet)) fails e and e.message == refusal
    }

    expect refusal_of(officer, "7,\"Lee, Bob\",North,1\n\n8,Robert \"Bob\" Lee,North,2") == ""
    expect ["7", "8"].map(it => listing(officer, it).details.name)
      == ["Lee, Bob", `Robert "Bob" Lee`]
    expect officer.send(Server.register.list(Query {})).total == 9
  })
}

// How a cell is written, where x is its text. The unfair ones have a quotation mark with no
// partner.
table Spelling | pattern: Str | is_fair: Bool {
  plain        | `x`          | true
  quoted       | `"x"`        | true
  nickname     | `x "y" z`    | true
  inches       | `x"`         | true
  ditto        | `"`          | false
  opened       | `"x`         | false
  spaced_ditto | ` " `        | false
}

table Ending | text: Str {
  unix       | "\n"
  windows    | "\r\n"
  old_mac    | "\r"
}

// A member's name, phone number and town, which is ignored. A line that's none is blank.
type Drawn = [Spelling; 3]?

fn line_of(number: Int, spellings: [Spelling], separator: Str) -> Text {
  cells = spellings.map(it => it.pattern.replace("x", "{number}"))
  [Text("{number}"), cells[0], "North", cells[1], cells[2]].join(separator)
}

test "a sheet gives a member for each line that isn't blank, or else is refused" (
  drawn: List<Drawn>,
  ending: Ending,
  has_tabs: Bool,
) {
  separator = if has_tabs { "\t" } else { "," }
  var sheet = "Number,Name,Branch,Phone,Town".replace(",", separator)
  var expected = List<(Int, Text)>()
  for i, line in drawn {
    position = i + 2
    sheet.add(ending.text)
    spellings = line else continue
    sheet.add(line_of(position, spellings, separator))
    expected.push((position, "{position}"))
  }

  found = read_lines(sheet) catch _ {
    expect drawn.filter_map(it => it).any(spellings => spellings.any(it => not it.is_fair))
    return
  }

  expect found.map(it => (it.position, it.number)) == expected
}

test "a scrutineer can't import members" with scenarios {
  play(() => {
    (_, (sam, _)) = (with_register(), invited("sam", :scrutineer))
    expect refusal_of(sam, "7,Abe,North,") == "Only a returning officer can do that."
  })
}

test "the officer imports a file, and then some pasted rows" with scenarios, test_tabs {
  play(() => {
    tab = with_register().open_tab("/register?search=abe")
    tab.add_file("members.csv", "text/csv", "\u{feff}Number;Name;Branch;Phone\n7;Abe;North;555\n")
    tab.click("Import members")
    tab.click("Choose a file")
    tab.type("CSV file", "members.csv")
    tab.click("Import")
    expect tab.is_visible("Added 1 member, and updated 0.")

    tab.click("Import members")
    tab.type(
      "Rows from a spreadsheet",
      "Number, Name, Branch, Phone\n7, Abe, South, 556\n8, Mabel, East,",
    )
    tab.click("Import")
    expect tab.texts(css("tbody td"))
      == ["Abe", "7", "South", "556", "", "Mabel", "8", "East", "", ""]
  })
}
