// The two elections that scenes begin from, each at several stages.
import server/scenarios { TestClient, move_clock }
import ./account { signed_in }
import ./answers { answer }
import ./election { require_support }
import ./links { link, linked }
import ./names
import ./phoning
import ./register { Details, edit_member }
import ./register_import { import_rows }
import ./rows { Name, Phone }
import ./tries { cy }

// ## Four branches

// A member's number is the first letter of their branch and a digit.
const sample_members: List<(Text, Name, Name)> = [
  ("N1", "Nia", "North"), ("N2", "Ned", "North"), ("N3", "Noor", "North"),
  ("S1", "Sam", "South"), ("S2", "Sue", "South"),
  ("E1", "Eve", "East"), ("E2", "Eli", "East"),
  ("W1", "Wes", "West"), ("W2", "Wyn", "West"),
]

// Returns the officer of an election that has those members, and needs 3 heads from 2 branches.
pub fn with_register() -> TestClient {
  officer = signed_in("admin")
  require_support(officer, 3, 2)
  for i, (number, name, branch) in sample_members {
    officer.send(Server.register.add(number, Details { name, branch, phone: "555 010{i}" }))
  }

  officer
}

// Returns an officer who isn't a member. Wes (W1) stands, and has named Nia, Ned and Noor of the
// North, Sam of the South and Eve of the East. He needs 3 of them, from 2 branches.
pub fn with_nomination() -> TestClient {
  officer = with_register()
  link(officer, "admin", none)
  _ = officer.send(Server.names.nominate("W1", ["N1", "N2", "N3", "S1", "E1"]))
  officer
}

// ## The North

const northerners: List<(Text, Name, Phone)> = [
  ("1", "Wes", "555 0101"), ("2", "Ada", "555 0102"), ("3", "Bob", ""), ("4", "Cy", "555 0104"),
  ("5", "Di", "555 0105"), ("6", "Val", "555 0106"), ("130", "Hal", "555 0107"),
]

// Returns an officer who isn't a member. Those members are all of the North, and a candidate needs
// any 2 of them.
pub fn with_northern_register() -> TestClient {
  officer = signed_in("admin")
  require_support(officer, 2, 1)
  link(officer, "admin", none)
  for (number, name, phone) in northerners {
    officer.send(Server.register.add(number, Details { name, branch: "North", phone }))
  }

  officer
}

// Wes stands, and has named Ada, Bob, Cy and Di.
pub fn with_northern_nomination() -> TestClient {
  officer = with_northern_register()
  _ = officer.send(Server.names.nominate("1", ["2", "3", "4", "5"]))
  officer
}

// Adds "Zed 201" to "Zed 297", for a list that's too long to show at once. Returns their numbers.
pub fn import_zeds(officer: TestClient) -> List<Text> {
  numbers = List.filled_by(97, i => Text("{201 + i}"))
  import_rows(officer, numbers.map(it => Text("{it},Zed {it},North,")).join("\n"))
  numbers
}

pub data Staff { officer: TestClient, sam: TestClient, tam: TestClient }

// It's 9:00. Cy has moved to the South, and Wes needs 2 supporters from 2 branches. He has named
// Ada, who has confirmed, Bob and Cy. Sam isn't a member, and Tam is Di.
pub fn with_cy_to_ring() -> Staff {
  officer = with_northern_register()
  require_support(officer, 2, 2)
  edit_member(officer, "4", it => { it.branch = "South" })
  _ = officer.send(Server.names.nominate("1", ["2", "3", "4"]))
  answer(officer, :confirmed, ["2"], candidate: "1")
  Staff { officer, sam: linked("sam"), tam: linked("tam", "5") }
}

// Each call comes that long after the one before.
pub fn miss_cy(caller: TestClient, delays: [Duration]) {
  for delay in delays {
    move_clock(delay)
    _ = caller.send(Server.phoning.miss("4", ""))
  }
}

// Sam has missed Cy at 9:00, 9:30, 10:00, 10:59 and 11:00.
pub fn with_cy_not_reached() -> Staff {
  staff = with_cy_to_ring()
  miss_cy(staff.sam, [0m, 30m, 30m, 59m, 1m])
  staff
}

// Tam has missed Cy at 9:00, and Sam has at 9:30, 10:00 and 11:00.
pub fn with_a_try_by_tam() -> TestClient {
  Staff { officer, sam, tam } = with_cy_to_ring()
  miss_cy(tam, [0m])
  miss_cy(sam, [30m, 30m, 1h])
  expect cy(officer) == "not_reached"
  officer
}
