// Plays random steps on two nominations, against both the server and a plain model of NOTES.md. The
// two have to accept and refuse the same steps, and agree on where each nomination stands and on
// everyone's call list. No step may change a line of history that has been shown.
import calls { Seen }
import time
import server/scenarios { TestClient, move_clock }
import ../share/standing { Standing, Status }
import ./answers
import ./asking
import ./call_list { Need }
import ./decisions
import ./election { all_changes, change_election, require_support, require_tries }
import ./history { Event }
import ./links { link, linked }
import ./main { play }
import ./names
import ./nominations { Named, Summary, seen_by }
import ./people { rename_account }
import ./phoning
import ./register { edit_member }
import ./rows { Name, Phone, Verdict }
import ./samples { with_nomination }
import ./tries { NotReached }

type Branch = north | south | west

table Member | number: Str | home: Branch {
  nia        | "N1"        | :north
  ned        | "N2"        | :north
  sam        | "S1"        | :south
  sue        | "S2"        | :south
  wes        | "W1"        | :west
}

table Nominee | number: Str {
  wes         | "W1"
  wyn         | "W2"
}

// The deputy is a second officer. Each account's name is its case's.
type Caller = admin | deputy | scrutineer

// The admin stays an outsider, so that someone can always see every answer.
type Relinked = Caller where it != :admin

// When names close. A scene starts on 2027-03-01.
table Closing | day: Str? {
  unset       | none
  last_week   | "2027-02-22"
  yesterday   | "2027-02-28"
  tomorrow    | "2027-03-02"
}

fn Closing.is_past(self) -> Bool { self is :last_week | :yesterday }

type Few = Int where 1 <= it <= 3
type FewHours = Int where 0 <= it <= 2

// One of the last missed calls, whether or not it has been removed. The latest is 0.
type Recent = Int where 0 <= it <= 4

type Action =
  | record(Nominee, Member, Verdict)
  | take_back(Nominee, Member)
  | ask(Nominee)
  | miss(Member)  // Half an hour then passes.
  | remove_miss(Recent)
  | try_again(Nominee, Member)
  | new_phone(Member)
  | respell_phone(Member)
  | new_name(Member)
  | require_tries(Few, FewHours)
  | add(Nominee, Member)  // This enters the nomination if there's none yet.
  | strike(Nominee, Member)
  | declare_valid(Nominee)
  | declare_invalid(Nominee)
  | withdraw(Nominee)
  | reopen(Nominee)
  | move_to(Member, Branch)
  | link(Relinked, Member?)
  | rename(Caller)
  | require_support(heads: Few, branches: Few)
  | set_closing(Closing)

data Step { by: Caller, action: Action }

// ## The model

data Paper {
  named: Set<Member> = Set(),
  answers: Map<Member, (Caller, Verdict)> = Map(),
  status: Status = :open,
  tries: Map<Member, List<(Caller, Int)>> = Map(),  // who made each, and in which minute

  // How many count and how many are needed, for those with no answer, as of when it was last open.
  progress: Map<Member, (Int, Int)> = Map(),

  moves: Int = 0,  // between yet to answer and not reached
}

fn Paper.is_not_reached(self, member: Member) -> Bool {
  @progress.get(member) is some((counted, needed)) and counted >= needed
}

fn Paper.waiting(self) -> List<Member> { @who_said(none).filter(it => not @is_not_reached(it)) }

fn Paper.who_said(self, verdict: Verdict?) -> List<Member> {
  @named.keys().filter(it => @answers.get(it)?.1 == verdict)
}

fn Paper.is_declared(self) -> Bool { @status is :valid | :invalid }

fn is_named(member: Member?, nominee: Nominee, paper: Paper) -> Bool {
  member is some(it) and (it.number == nominee.number or paper.named.has(it))
}

data Missed { by: Caller, member: Member, minute: Int, is_removed: Bool = false }

data Model {
  papers: Map<Nominee, Paper> = Map(),
  branch_of: Map<Member, Branch> = Map.of(Member.all, it => (it, it.home)),
  links: Map<Caller, Member> = Map(),  // The others aren't members.
  heads: Int = 3,
  branches: Int = 2,
  closing: Closing = :unset,
  tries: Int = 3,
  hours: Int = 1,
  minute: Int = 0,
  misses: List<Missed> = [],  // with the latest first
}

fn Model.branches_of(self, backers: [Member]) -> Int {
  Set.of(backers.map(it => @branch_of[it])).size
}

// Whether it would qualify if these said yes too.
fn Model.qualifies(self, paper: Paper, also: [Member] = []) -> Bool {
  backers = paper.who_said(:confirmed) + also.list()
  backers.size >= @heads and @branches_of(backers) >= @branches
}

fn subsets(members: [Member]) -> List<List<Member>> {
  var found: List<List<Member>> = [[]]
  for member in members { found += found.map(it => it + [member]) }
  found
}

fn Model.standing(self, paper: Paper) -> Standing {
  if paper.status == :valid { return :valid }
  if paper.status == :invalid { return :invalid }
  if paper.status == :withdrawn { return :withdrawn }
  if @qualifies(paper) { return :ready }
  if subsets(paper.waiting()).any(it => @qualifies(paper, also: it)) { return :checking }
  if @closing.is_past() { :cannot_qualify } else { :needs_names }
}

fn Model.could_decide(self, paper: Paper, member: Member) -> Bool {
  not paper.is_not_reached(member) and subsets(paper.waiting()).any(others => {
    not @qualifies(paper, also: others)
      and not others.has(member)
      and @qualifies(paper, also: others + [member])
  })
}

// Gives none if they aren't on the caller's list.
fn Model.need(self, caller: Caller, member: Member) -> Need? {
  to_ask = Nominee.all
    .filter_map(nominee => @paper_for(caller, nominee))
    .filter(it => it.status == :open and it.who_said(none).has(member))
  if to_ask.any(it => @could_decide(it, member)) { return :could_matter }
  if to_ask.any(it => @standing(it) == :needs_names and it.waiting().has(member)) {
    return :on_hold
  }

  if to_ask.any(it => it.is_not_reached(member)) { return :not_reached }
  if to_ask.is_empty() { none } else { :not_needed }
}

fn Model.bars(self, caller: Caller, nominee: Nominee) -> Bool {
  @papers.get(nominee) is some(paper) and is_named(@links.get(caller), nominee, paper)
}

fn Model.paper_for(self, caller: Caller, nominee: Nominee) -> Paper? {
  if @bars(caller, nominee) { none } else { copy @papers.get(nominee) }
}

fn Model.open_paper_for(self, caller: Caller, nominee: Nominee) -> Paper? {
  paper = try @paper_for(caller, nominee)
  if paper.status == :open { paper } else { none }
}

fn Model.allows(self, step: Step) -> Bool {
  Step { by, action } = step
  is_for_scrutineers = action is :record(_, _, _)
    | :take_back(_, _)
    | :ask(_)
    | :miss(_)
    | :remove_miss(_)
    | :try_again(_, _)
  if by == :scrutineer and not is_for_scrutineers { return false }

  match action {
    :record(nominee, member, _) =>
      @open_paper_for(by, nominee) is some(it) and it.who_said(none).has(member)
    :take_back(nominee, member) =>
      @open_paper_for(by, nominee) is some(it) and it.answers.has(member)
    :ask(nominee) => @paper_for(by, nominee) is some(it) and @standing(it) == :needs_names
    :miss(member) =>
      Nominee.all.any(nominee => { @paper_for(by, nominee) is some(it) and it.named.has(member) })
    :remove_miss(recent) => @misses.get(recent) is some(it) and it.by == by and not it.is_removed
    :try_again(nominee, member) =>
      @open_paper_for(by, nominee) is some(it) and it.is_not_reached(member)
    :new_phone(member) | :respell_phone(member) =>
      not @papers.any((nominee, it) => it.named.has(member) and @bars(by, nominee))
    :new_name(member) =>
      not @papers.any((nominee, it) => is_named(member, nominee, it) and @bars(by, nominee))
    :require_tries(tries, hours) => (tries, hours) == (@tries, @hours)
      or (@may_decide_all(by) and not @papers.any((_, it) => it.is_declared()))
    :add(nominee, member) => not @closing.is_past()
      and member.number != nominee.number
      and (not @papers.has(nominee) or @open_paper_for(by, nominee) is not none)
    :strike(nominee, member) => @open_paper_for(by, nominee) is some(it)
      and (not it.named.has(member) or (it.waiting().has(member) and not @closing.is_past()))
    :declare_valid(nominee) => @open_paper_for(by, nominee) is some(it) and @qualifies(it)
    :declare_invalid(nominee) =>
      @paper_for(by, nominee) is some(it) and @standing(it) == :cannot_qualify
    :withdraw(nominee) => @paper_for(by, nominee) is some(it) and it.status != :withdrawn
    :reopen(nominee) => @paper_for(by, nominee) is some(it) and it.status != :open
    :move_to(member, branch) => @branch_of[member] == branch
      or not @papers.any(
        (nominee, it) => it.named.has(member) and (it.is_declared() or @bars(by, nominee))
      )
    :link(account, member) => account != by and @may_relink(by, account, member)
    :require_support(heads, branches) => (heads, branches) == (@heads, @branches)
      or (branches <= heads
        and @may_decide_all(by)
        and not @papers.any((_, it) => it.is_declared()))
    :set_closing(closing) => closing == @closing
      or (@may_decide_all(by)
        and (closing.is_past() or @papers.all((_, it) => it.status != :invalid)))
    :rename(_) => true
  }
}

fn Model.may_decide_all(self, by: Caller) -> Bool { not Nominee.all.any(it => @bars(by, it)) }

fn Model.may_relink(self, by: Caller, account: Caller, member: Member?) -> Bool {
  @papers.all((nominee, paper) => {
    if @bars(account, nominee) == is_named(member, nominee, paper) { return true }
    not @bars(by, nominee)
      and (paper.status == :open or paper.answers.all((_, it) => it.0 != account))
  })
}

fn Model.apply(edit self, step: Step) {
  match step.action {
    :record(nominee, member, verdict) => @papers[nominee].answers[member] = (step.by, verdict)
    :take_back(nominee, member) => {
      _ = @papers[nominee].answers.swap_remove(member)
      @start_again(nominee, member)
    }
    :miss(member) => {
      for nominee in Nominee.all {
        if @open_paper_for(step.by, nominee) is some(it) and it.who_said(none).has(member) {
          @papers[nominee].tries.get_or_insert(member, []).push((step.by, @minute))
        }
      }

      @misses.insert(0, Missed { by: step.by, member, minute: @minute })
      @minute += 30
    }
    :remove_miss(recent) => {
      @misses[recent].is_removed = true
      minute = @misses[recent].minute
      for _, edit paper in @papers {
        for _, edit made in paper.tries { made.retain(it => it.1 != minute) }
      }
    }
    :try_again(nominee, member) => @start_again(nominee, member)
    :new_phone(member) => for nominee in @papers.keys() { @start_again(nominee, member) }
    :require_tries(tries, hours) => (@tries, @hours) = (tries, hours)
    :ask(_) | :rename(_) | :respell_phone(_) | :new_name(_) => {}
    :add(nominee, member) => @papers.get_or_insert(nominee, Paper {}).named.add(member)
    :strike(nominee, member) => {
      @papers[nominee].named.swap_remove(member)
      @start_again(nominee, member)
    }
    :declare_valid(nominee) => @papers[nominee].status = :valid
    :declare_invalid(nominee) => @papers[nominee].status = :invalid
    :withdraw(nominee) => @papers[nominee].status = :withdrawn
    :reopen(nominee) => @papers[nominee].status = :open
    :move_to(member, branch) => @branch_of[member] = branch
    :link(account, some(member)) => @links[account] = member
    :link(account, none) => _ = @links.swap_remove(account)
    :require_support(heads, branches) => (@heads, @branches) = (heads, branches)
    :set_closing(closing) => @closing = closing
  }

  for nominee in @papers.keys() {
    barred = Caller.all.filter(it => @bars(it, nominee))
    for member in Member.all {
      if @papers[nominee].answers.get(member) is some((by, _)) and barred.has(by) {
        @start_again(nominee, member)
      }
    }

    @papers[nominee].answers.retain((_, it) => not barred.has(it.0))
    for _, edit made in @papers[nominee].tries { made.retain(it => not barred.has(it.0)) }
    if @papers[nominee].status == :open { @count_tries(nominee) }
  }
}

fn Model.start_again(edit self, nominee: Nominee, member: Member) {
  @papers[nominee].tries[member] = []
}

fn Model.count_tries(edit self, nominee: Nominee) {
  was = copy @papers[nominee]
  edit paper = @papers[nominee]
  paper.progress = Map()
  for member in was.who_said(none) {
    var counted = 0, counts_from = 0
    for (_, minute) in was.tries.get(member) else [] {
      if minute >= counts_from { (counted, counts_from) = (counted + 1, minute + 60 * @hours) }
    }

    paper.progress[member] = (counted, @tries)
    paper.moves += Int(paper.is_not_reached(member) != was.is_not_reached(member))
  }
}

// ## The server

fn row_of(admin: TestClient, nominee: Nominee, member: Member) -> Named? {
  named = admin.send(Server.nominations.detail(nominee.number)).supporters
  copy named.first_where(it => it.number == member.number)
}

// `missed` has each missed call's member and id, with the latest first.
fn send(clients: [TestClient], edit missed: List<(Member, Text)>, step: Step) {
  (admin, client) = (clients[0], clients[Int(step.by)])
  match step.action {
    :record(nominee, member, verdict) =>
      _ = client.send(Server.answers.record(nominee.number, member.number, verdict))
    :take_back(nominee, member) => {
      recorded =
        row_of(admin, nominee, member)?.recorded else fail calls.invalid("There's no answer.")
      client.send(Server.answers.take_back(Seen.of(recorded), "Misheard"))
    }
    :ask(nominee) => client.send(Server.asking.note(seen_by(client, nominee.number)))
    :miss(member) => {
      missed.insert(0, (member, client.send(Server.phoning.miss(member.number, ""))))
      move_clock(30m)
    }
    :remove_miss(recent) => {
      (member, id) = missed.get(recent) else (Member.nia, "made-up")
      client.send(Server.phoning.remove_miss(member.number, id))
    }
    :try_again(nominee, member) => {
      made_up = NotReached {
        candidate: nominee.number,
        member: member.number,
        last_tried: Moment.epoch(),
      }

      not_reached = row_of(admin, nominee, member)?.not_reached else made_up
      client.send(Server.tries.try_again(Seen.of(not_reached), "Home"))
    }
    :new_phone(member) => edit_member(client, member.number, read_by: admin, it => {
      it.phone = if it.phone.contains("111") { "222" } else { "111" }
    })
    :respell_phone(member) => edit_member(client, member.number, read_by: admin, it => {
      it.phone = Phone.of(it.phone.strip_prefix("+") else "+{it.phone}") else panic("it's short")
    })
    :new_name(member) => edit_member(client, member.number, read_by: admin, it => {
      it.name = if it.name == "Val" { "Vic" } else { "Val" }
    })
    :require_tries(tries, hours) => require_tries(client, tries, hours)
    :add(nominee, member) => if summary_of(admin, nominee) is none {
      _ = client.send(Server.names.nominate(nominee.number, [member.number]))
    } else {
      _ = client.send(Server.names.add(nominee.number, [member.number]))
    }
    :strike(nominee, member) => client.send(Server.names.strike(nominee.number, member.number))
    :declare_valid(nominee) =>
      client.send(Server.decisions.declare_valid(seen_by(client, nominee.number)))
    :declare_invalid(nominee) =>
      client.send(Server.decisions.declare_invalid(seen_by(client, nominee.number), "Short"))
    :withdraw(nominee) =>
      client.send(Server.decisions.withdraw(seen_by(client, nominee.number), "Ill"))
    :reopen(nominee) =>
      client.send(Server.decisions.reopen(seen_by(client, nominee.number), "Appeal"))
    :move_to(member, branch) => edit_member(client, member.number, read_by: admin, it => {
      it.branch = Name.of(branch.name) else panic("it's short")
    })
    :link(account, member) => link(client, account.name, member.map(it => Text(it.number)))
    :rename(account) => rename_account(client, account.name, "Rosa")
    :require_support(heads, branches) => require_support(client, heads, branches)
    :set_closing(closing) => change_election(client, it => {
      it.names_close =
        closing.day.map(day => time.parse("{day}T12:00:00Z") else panic("it's a day"))
    })
  }
}

fn summary_of(client: TestClient, nominee: Nominee) -> Summary? {
  everyone = client.send(Server.nominations.overview()).nominations
  copy everyone.first_where(it => it.candidate == nominee.number)
}

fn is_accepted(
  clients: [TestClient],
  edit missed: List<(Member, Text)>,
  step: Step,
  model: Model,
) -> Bool {
  send(clients, edit missed, step) catch refusal {
    // Anything else means that a refusal is missing.
    expect refusal.kind is :invalid | :forbidden
      or (refusal.kind is :not_found and (step.action is :miss(_) or not model.papers.has(:wyn)))
    return false
  }

  true
}

// ## Comparing them

fn compare_nominations(client: TestClient, model: Model) {
  shown = client.send(Server.nominations.overview()).nominations
  expect shown.size == model.papers.size
  for nominee, paper in model.papers {
    found = shown.first_where(it => it.candidate == nominee.number) else panic("it isn't listed")
    (tally, backers) = (found.tally, paper.who_said(:confirmed))
    expect (tally.named, tally.denied()) == (paper.named.size, paper.who_said(:denied).size)
    expect tally.not_reached == Member.all.count(it => paper.is_not_reached(it))
    expect (tally.confirmed.heads, tally.confirmed.branches.size)
      == (backers.size, model.branches_of(backers))
    expect (found.standing, tally.qualifies()) == (model.standing(paper), model.qualifies(paper))
  }
}

fn compare_tries(admin: TestClient, model: Model) {
  for nominee, paper in model.papers {
    shown = admin.send(Server.nominations.detail(nominee.number))
    for member in paper.named {
      row = shown.supporters.first_where(it => it.number == member.number) else panic("it's named")
      expect (row.answer == :not_reached) == paper.is_not_reached(member)
      expect row.tried.map(it => (it.counted, it.needed))
        == if paper.waiting().has(member) { paper.progress.get(member) } else { none }
    }

    moves = shown.history.count(it => {
      it.text.contains(") is not reached") or it.text.contains(") is yet to answer")
    })

    expect moves == paper.moves
  }
}

fn compare_call_lists(client: TestClient, caller: Caller, model: Model) {
  expected = Member.all.filter_map(
    member => model.need(caller, member).map(need => (Text(member.number), need))
  )
  shown = client.send(Server.call_list.all())
  listed = shown.map(it => (it.member, it.need))
  expect listed.sorted_by(it => it.0) == expected
  expect listed.map(it => Int(it.1)).is_sorted()
  for call in shown {
    expect call.missed
      == model.misses.count(it => it.member.number == call.member and not it.is_removed)
  }
}

// The election's history and Wes's, each with its oldest line first.
fn histories(admin: TestClient) -> List<List<Event>> {
  [all_changes(admin).reversed(), admin.send(Server.nominations.detail("W1")).history.reversed()]
}

// Random steps would seldom get this far by themselves.
type Opening =
  | one_nomination
  | two_nominations
  | both_begun
  | one_valid
  | one_invalid
  | some_not_reached

fn taken_by(by: Caller, actions: List<Action>) -> List<Step> {
  actions.map(action => Step { by, action })
}

fn steps_of(opening: Opening) -> List<Step> {
  max_depth 4

  wes_named = [Member.nia, :ned, :sam]
  match opening {
    :one_nomination => taken_by(:admin, [:link(:scrutineer, :sue)])
    :two_nominations => steps_of(:one_nomination)
      + taken_by(:admin, [Member.ned, :sue, :wes, :sam].map(it => Action.add(:wyn, it)))
      + taken_by(:admin, [:link(:deputy, :sue)])
    :both_begun => steps_of(:two_nominations)
      + taken_by(:admin, [:link(:scrutineer, none)])
      + taken_by(:scrutineer, [:record(:wes, :ned, :confirmed), :record(:wyn, :ned, :denied)])
    :one_valid => steps_of(:two_nominations)
      + taken_by(:scrutineer, wes_named.map(it => Action.record(:wes, it, :confirmed)))
      + taken_by(:deputy, [:declare_valid(:wes)])
    :one_invalid => steps_of(:two_nominations)
      + taken_by(:scrutineer, wes_named.map(it => Action.record(:wes, it, :denied)))
      + taken_by(:admin, [:set_closing(:yesterday)])
      + taken_by(:deputy, [:declare_invalid(:wes)])
    :some_not_reached => steps_of(:both_begun)
      + taken_by(:admin, [:require_tries(2, 1)])
      + taken_by(:scrutineer, [:miss(:sam), :miss(:nia), :miss(:sue)])
      + taken_by(:deputy, [:miss(:sam), :miss(:nia)])
  }
}

// It ends with those of `then_refused` that the model forbids.
fn play_both(steps: [Step], then_refused: [Step] = []) {
  play(() => {
    clients = [with_nomination(), linked("deputy", role: :officer), linked("scrutineer")]
    for number in ["N3", "E1"] { clients[0].send(Server.names.strike("W1", number)) }
    var model = Model {}, missed = List<(Member, Text)>()
    model.papers[:wes] = Paper { named: Set.of([Member.nia, :ned, :sam]) }
    model.count_tries(:wes)
    var shown = histories(clients[0])
    for step in steps {
      expect is_accepted(clients, edit missed, step, model) == model.allows(step)
      earlier = replace(edit shown, histories(clients[0]))
      for i, lines in earlier { expect shown[i].first_items(lines.size) == lines }
      if model.allows(step) { model.apply(step) }
      compare_nominations(clients[Int(step.by)], model)
      compare_tries(clients[0], model)
      for caller in Caller.all { compare_call_lists(clients[Int(caller)], caller, model) }
    }

    for step in then_refused.filter(it => not model.allows(it)) {
      expect not is_accepted(clients, edit missed, step, model)
    }
  })
}

test "the server agrees with a plain model of the rules" (opening: Opening, steps: List<Step>)
    with scenarios {
  set_time_limit(3m)
  play_both(steps_of(opening) + steps.first_items(30).list())
}

// Random steps seldom relink someone who has recorded answers.
test "the server agrees with the model on each way of relinking a recorder" with scenarios {
  set_time_limit(3m)
  relinking = Step {
    by: each(Caller.admin, :deputy),
    action: :link(:scrutineer, each(Member.nia, :sue, :wes)),
  }

  play_both(steps_of(each(Opening.both_begun, :one_valid)) + [relinking])
}

// Nor do they often make two changes to a nomination's tries before it's reopened.
test "the server agrees with the model on each way of catching up" with scenarios {
  set_time_limit(3m)
  changes: List<Action> = [
    :new_phone(:sam), :link(:scrutineer, :nia), :link(:scrutineer, none), :require_tries(1, 2),
    :require_tries(3, 0), :miss(:sam),
  ]

  // The last two remove the scrutineer's call to Sam, and the deputy's.
  steps = taken_by(:admin, changes)
    + taken_by(:scrutineer, [:remove_miss(4)])
    + taken_by(:deputy, [:remove_miss(1)])
  play_both(
    steps_of(:some_not_reached)
      + taken_by(:admin, [:withdraw(:wes)])
      + [steps[each(0..8)], steps[each(0..8)]]
      + taken_by(:admin, [:reopen(:wes)])
  )
}

// Nor do they often have the right person remove a missed call.
test "the server agrees with the model on removing missed calls in any order" (order: List<Recent>)
    with scenarios {
  set_time_limit(3m)
  missing = taken_by(:admin, [:miss(:sam), :respell_phone(:sam)])
    + taken_by(:scrutineer, [:miss(:sam), :miss(:sam)])
  removing = order.first_items(4)
    .flat_map(recent => Caller.all.map(by => Step { by, action: :remove_miss(recent) }))
  play_both(steps_of(:some_not_reached) + missing + removing)
}

// Nor do they often have an officer who is named rename a candidate who backs nobody.
test "the server agrees with the model on who may rename whom" with scenarios {
  set_time_limit(3m)
  withdrawing: List<Action> = if each(false, true) { [:withdraw(:wes)] } else { [] }
  play_both(
    taken_by(:admin, [Action.link(:deputy, each(Member.wes, :nia, :sue))] + withdrawing)
      + taken_by(:deputy, Member.all.map(it => Action.new_name(it)))
  )
}

fn every_step() -> List<Step> {
  var actions = Closing.all.map(it => Action.set_closing(it))
  actions += [Action.require_support(1, 1), :require_support(2, 3), :require_tries(1, 0)]
  actions += [Action.rename(:admin), :link(:deputy, none), :link(:scrutineer, none)]
  for nominee in Nominee.all {
    actions += [
      Action.ask(nominee),
      :declare_valid(nominee),
      :declare_invalid(nominee),
      :withdraw(nominee),
      :reopen(nominee),
    ]
    for member in Member.all {
      actions += [
        Action.record(nominee, member, :confirmed),
        :take_back(nominee, member),
        :add(nominee, member),
        :strike(nominee, member),
        :try_again(nominee, member),
      ]
    }
  }

  for member in Member.all {
    actions += [Action.move_to(member, :west), :link(:deputy, member), :link(:scrutineer, member)]
    actions += [Action.miss(member), :new_phone(member), :respell_phone(member), :new_name(member)]
  }

  actions += [Action.remove_miss(0), :remove_miss(4)]
  Caller.all.flat_map(by => taken_by(by, actions))
}

test "from each opening, the server refuses every step that the model does" with scenarios {
  set_time_limit(3m)
  next: List<Action> = match each(0, 1, 2) {
    0 => []
    1 => [:withdraw(:wes)]
    else => [:reopen(:wes), :set_closing(:yesterday)]
  }

  opening = each(Opening.one_nomination, :both_begun, :one_valid, :one_invalid, :some_not_reached)
  play_both(steps_of(opening) + taken_by(:admin, next), then_refused: every_step())
}
