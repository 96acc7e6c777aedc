// The tally takes short cuts. These tests compare it with a model that takes none, and tries every
// way that the remaining calls could go.

type Branch = north | south | east | west
type Few = Int where 1 <= it <= 5

fn named(people: [(Branch, Answer)]) -> List<Supporter> {
  List.filled_by(people.size, i => Supporter {
    member: "{i}",
    branch: people[i].0.name,
    answer: people[i].1,
  })
}

fn model_qualifies(needed: Requirements, supporters: [Supporter]) -> Bool {
  backers = supporters.filter(it => it.answer == :confirmed)
  backers.size >= needed.heads and Set.of(backers.map(it => it.branch)).size >= needed.branches
}

fn answered(supporters: [Supporter], at: Int, answer: Answer) -> List<Supporter> {
  var changed = supporters.list()
  changed[at].answer = answer
  changed
}

fn endings(supporters: [Supporter]) -> List<List<Supporter>> {
  max_depth 10

  next = supporters.find_where(it => it.answer == :waiting) else return [supporters.list()]
  endings(answered(supporters, next, :confirmed)) + endings(answered(supporters, next, :denied))
}

fn model_stake(needed: Requirements, supporters: [Supporter], at: Int) -> Stake? {
  if supporters[at].answer != :waiting { return none }
  after_no = endings(answered(supporters, at, :denied))
  could_decide = after_no.any(ending => {
    not model_qualifies(needed, ending)
      and model_qualifies(needed, answered(ending, at, :confirmed))
  })

  if not could_decide { return none }
  yes_qualifies = model_qualifies(needed, answered(supporters, at, :confirmed))
  no_sinks = not after_no.any(ending => model_qualifies(needed, ending))
  covered = Set.of(supporters.filter(it => it.answer == :confirmed).map(it => it.branch))
  if yes_qualifies {
    return if no_sinks { :decides } else { :completes }
  }

  if no_sinks { return :essential }
  if covered.size < needed.branches and not covered.has(supporters[at].branch) {
    :new_branch
  } else {
    :one_more
  }
}

// Adds names, each from a branch of its own, until some ending qualifies.
fn model_names_wanted(needed: Requirements, supporters: [Supporter]) -> Int {
  var longer = supporters.list()
  while not endings(longer).any(ending => model_qualifies(needed, ending)) {
    longer.push(Supporter { member: "new", branch: "branch {longer.size}", answer: :confirmed })
  }

  longer.size - supporters.size
}

fn compare_with_model(needed: Requirements, supporters: [Supporter]) {
  tally = Tally.of(needed, supporters)
  expect tally.qualifies() == model_qualifies(needed, supporters)
  expect tally.shortfall().people() == model_names_wanted(needed, supporters)
  expect tally.is_short() == (model_names_wanted(needed, supporters) > 0)
  expect (tally.confirmed.heads, tally.waiting(), tally.not_reached, tally.denied())
    == (
      supporters.count(it => it.answer == :confirmed),
      supporters.count(it => it.answer == :waiting),
      supporters.count(it => it.answer == :not_reached),
      supporters.count(it => it.answer == :denied),
    )

  for at, supporter in supporters {
    expect stake(tally, supporters, supporter) == model_stake(needed, supporters, at)
  }
}

test "the tally agrees with the model for every list of four names from three branches" {
  set_time_limit(2m)
  for number in 0..12.pow(4) {
    digits = List.filled_by(4, place => number / 12.pow(place) % 12)
    if not digits.is_sorted() { continue }
    supporters = named(digits.map(digit => (Branch.all[digit / 4], Answer.all[digit % 4])))
    for heads in 1..=5 {
      for branches in 1..=4 {
        compare_with_model(Requirements { heads, branches }, supporters)
      }
    }
  }
}

test "the tally agrees with the model for longer lists" (
  heads: Few,
  branches: Few,
  people: List<(Branch, Answer)>,
) {
  compare_with_model(Requirements { heads, branches }, named(people.first_items(8)))
}

test "plenty of heads from too few branches don't qualify" {
  supporters =
    named([(:north, :confirmed), (:north, :confirmed), (:north, :confirmed), (:south, :denied)])
  tally = Tally.of(Requirements { heads: 2, branches: 2 }, supporters)
  expect not tally.qualifies() and tally.shortfall() == Gap { heads: 0, branches: 1 }
  expect (tally.waiting(), tally.denied()) == (0, 1)
}

test "someone who's not reached leaves it short, and isn't a denial" {
  supporters = named([(:north, :confirmed), (:north, :waiting), (:south, :not_reached)])
  tally = Tally.of(Requirements { heads: 2, branches: 2 }, supporters)
  expect tally.shortfall() == Gap { heads: 0, branches: 1 }
  expect (tally.waiting(), tally.not_reached, tally.denied()) == (1, 1, 0)
}

test "a head that the missing branch would bring anyway isn't worth a call" {
  supporters =
    named([(:north, :confirmed), (:north, :waiting), (:south, :waiting), (:east, :waiting)])
  tally = Tally.of(Requirements { heads: 2, branches: 2 }, supporters)
  expect supporters.map(it => stake(tally, supporters, it))
    == [none, none, some(:completes), some(:completes)]
}

test "a nomination with no names is short of them all" {
  tally = Tally.of(Requirements { heads: 10, branches: 3 }, [])
  expect tally.shortfall() == Gap { heads: 10, branches: 3 }
}
