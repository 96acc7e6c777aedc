// Plays random steps on Wes's nomination, against both the server and a plain model of NOTES.md.
// The two have to accept and refuse the same steps, and agree on where the nomination stands.
import calls { Seen }
import server/scenarios { TestClient }
import ./answers
import ./decisions
import ./links { link, linked }
import ./main { play }
import ./names { with_nomination }
import ./nominations { wes }
import ./register { move_member }
import ./rows { Verdict }

table Member | number: Str {
  nia        | "N1"
  ned        | "N2"
  sam        | "S1"
  sue        | "S2"
}

type Caller = officer | scrutineer

type Step =
  | record(Caller, Member, Verdict)
  | take_back(Caller, Member)
  | add(Member)
  | strike(Member)
  | move_north(Member)
  | link_scrutineer(Member)
  | declare_valid
  | reopen

data Model {
  named: Set<Member> = Set.of([Member.nia, :ned, :sam]),
  northern: Set<Member> = Set.of([Member.nia, :ned]),
  answers: Map<Member, (Caller, Verdict)> = Map(),
  scrutineer: Member = :sue,
  is_valid: Bool = false,
}

fn Model.confirmed(self) -> List<Member> {
  @answers.keys().filter(it => @answers[it].1 == :confirmed)
}

fn Model.qualifies(self) -> Bool {
  north = @confirmed().count(it => @northern.has(it))
  @confirmed().size >= 3 and 0 < north < @confirmed().size
}

fn Model.may_check(self, caller: Caller) -> Bool {
  not @is_valid and (caller == :officer or not @named.has(@scrutineer))
}

fn Model.allows(self, step: Step) -> Bool {
  match step {
    :record(caller, member, _) =>
      @may_check(caller) and @named.has(member) and not @answers.has(member)
    :take_back(caller, member) => @may_check(caller) and @answers.has(member)
    :add(_) => not @is_valid
    :strike(member) => not @is_valid and not @answers.has(member)
    :move_north(member) => not @is_valid or not @named.has(member) or @northern.has(member)
    :link_scrutineer(member) =>
      not (@is_valid and @named.has(member) and @answers.any((_, it) => it.0 == :scrutineer))
    :declare_valid => not @is_valid and @qualifies()
    :reopen => @is_valid
  }
}

fn Model.apply(edit self, step: Step) {
  match step {
    :record(caller, member, verdict) => @answers[member] = (caller, verdict)
    :take_back(_, member) => _ = @answers.swap_remove(member)
    :add(member) => @named.add(member)
    :strike(member) => @named.swap_remove(member)
    :move_north(member) => @northern.add(member)
    :link_scrutineer(member) => @scrutineer = member
    :declare_valid => @is_valid = true
    :reopen => @is_valid = false
  }

  if @named.has(@scrutineer) { @answers.retain((_, it) => it.0 == :officer) }
}

fn send(clients: [TestClient], step: Step) {
  officer = clients[0]
  match step {
    :record(caller, member, verdict) =>
      answers.answer(clients[Int(caller)], verdict, [member.number])
    :take_back(caller, member) => {
      named = officer.send(Server.nominations.detail("W1")).supporters
      recorded = named.first_where(it => it.number == member.number)?.recorded
        else fail calls.invalid("There's no answer.")
      clients[Int(caller)].send(Server.answers.take_back(Seen.of(recorded), "Misheard"))
    }
    :add(member) => _ = officer.send(Server.names.add("W1", [member.number]))
    :strike(member) => officer.send(Server.names.strike("W1", member.number))
    :move_north(member) => move_member(officer, member.number, "North")
    :link_scrutineer(member) => link(officer, "ann", member.number)
    :declare_valid => officer.send(Server.decisions.declare_valid(Seen.of(wes(officer))))
    :reopen => officer.send(Server.decisions.reopen(Seen.of(wes(officer)), "Appeal"))
  }
}

fn is_accepted(clients: [TestClient], step: Step) -> Bool {
  send(clients, step) catch refusal {
    expect refusal.kind is :invalid | :forbidden  // Anything else means that a refusal is missing.
    return false
  }

  true
}

test "the server agrees with a plain model of the rules" (
  begins_with_enough: Bool,
  steps: List<Step>,
) with scenarios {
  set_time_limit(3m)
  play(() => {
    clients = [with_nomination(), linked("ann", "S2")]
    for number in ["N3", "E1"] { clients[0].send(Server.names.strike("W1", number)) }

    // Random steps would seldom get as far as a declaration by themselves.
    var model = Model {}
    opening = model.named.map(it => Step.record(:scrutineer, it, :confirmed)) + [Step.declare_valid]
    for step in (if begins_with_enough { opening } else { [] }) + steps.first_items(30).list() {
      expect is_accepted(clients, step) == model.allows(step)
      if model.allows(step) { model.apply(step) }
      seen = wes(clients[0])
      expect (seen.tally.named, seen.tally.confirmed.heads)
        == (model.named.size, model.confirmed().size)
      expect seen.tally.denied() == model.answers.size - model.confirmed().size
      expect (seen.standing == :valid, seen.tally.qualifies())
        == (model.is_valid, model.qualifies())
    }
  })
}
