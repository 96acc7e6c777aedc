// The returning officer's decisions on a nomination.
import calls
import icons { Icon }
import widgets/dialog
import ../../share/wording
import ../../src/decisions
import ../../src/nominations { Summary }
import ../../src/rows { Reason }
import ./reason_dialog { ReasonDialog }

// These are the decisions that take a reason.
table Decision | label: Str          | effect: Str {
  invalid      | "Declare invalid"   | "The candidate won't be on the ballot."
  withdraw     | "Mark as withdrawn" | "Its calls will leave the call list."
  reopen       | "Reopen"            | "Its names and answers can then change, and it will have to be decided again."
}

pub view DecisionButtons(summary: Summary) {
  live decision = calls.deciding_on(summary)
  var asking: Decision? = none

  fn declare_valid() {
    support = wording.support(summary.tally.confirmed)
    is_sure = await dialog.confirm(
      "Declare {summary.name}'s nomination valid?",
      detail: "It's confirmed by {support}. Its names and answers will be locked.",
      accept: "Declare it valid",
    )

    if is_sure { await Server.decisions.declare_valid(@decision.seen) }
  }

  fn decide(chosen: Decision, reason: Reason) {
    match chosen {
      :invalid => await Server.decisions.declare_invalid(@decision.seen, reason)
      :withdraw => await Server.decisions.withdraw(@decision.seen, reason)
      :reopen => await Server.decisions.reopen(@decision.seen, reason)
    }
  }

  for offered in offers(summary) key offered {
    <button
      class={if offered is :invalid { "danger" } else { "ghost" }}
      on.click={@asking = offered}
    >
      {offered.label}
    </button>
  }
  if summary.standing is :ready {
    <button class="primary" on.click={await declare_valid()}>
      <Icon name={icons.stamp}/>"Declare valid"
    </button>
  }
  if @asking is some(asking) {
    <ReasonDialog
      title="{asking.label}: {summary.name}"
      accept="Confirm"
      hint="This goes in the nomination's history."
      on.give={await decide(asking, value)}
      on.close={@asking = none}
    >
      <p class="muted">{asking.effect}</p>
      if asking is :invalid {
        <p class="alert" class.warning={summary.tally.not_reached > 0}>
          {wording.not_reached(summary.tally)}
        </p>
      }
    </ReasonDialog>
  }
}

fn offers(summary: Summary) -> List<Decision> {
  match summary.standing {
    :withdrawn => [:reopen]
    :valid | :invalid => [:withdraw, :reopen]
    :cannot_qualify => [:withdraw, :invalid]
    else => [:withdraw]
  }
}
