// The members who are named on a nomination, and what each has said.
import calls
import extra/data_table
import widgets/dialog
import widgets/relative_time { RelativeTime }
import ../../src/answers { Recorded }
import ../../src/names
import ../../src/nominations { Detail, Named }
import ../../src/tries { NotReached }
import ./reason_dialog { ReasonDialog }
import ./tries_so_far { TriesSoFar }

pub view SupporterTable(detail: Detail) {
  live is_barred = detail.summary.barred is not none
  live columns = [
    data_table.column("name", "Name", cell_class: "card-top"),
    data_table.column("number", "Number"),
    data_table.column("branch", "Branch"),
    data_table.column("answer", "Answer", hidden: @is_barred),
    data_table.column("remark", "Details", hidden: @is_barred, cell_class: "wrap", has_data: false),
    data_table.actions_column("Actions", width: 170),
  ]
  live table = data_table.table(detail.supporters, it => it.number, @columns, default_sort: "name")

  <data_table.Table table={@table} label="Named supporters" empty="Nobody is named.">
    view cell(named, field) {
      match field {
        "answer" => <AnswerBadge named={named}/>
        "remark" => <Remark named={named} detail={detail}/>
        "actions" => <Actions named={named} detail={detail}/>
        else => "{@table.cell_text(named, field)}"
      }
    }
  </data_table.Table>
  if @table.page_count > 1 { <data_table.Footer table={@table}/> }
}

view AnswerBadge(named: Named) {
  match named.answer {
    some(:confirmed) => <span class="status success">"Confirmed"</span>
    some(:denied) => <span class="status danger">"Denied"</span>
    some(:not_reached) => <span class="status warning">"Not reached"</span>
    else => <span class="status">"Yet to answer"</span>
  }
}

view Remark(named: Named, detail: Detail) {
  if named.recorded is some(recorded) {
    <span class="muted">
      "Recorded by {recorded.by} · " <RelativeTime at={recorded.at} is_past={true}/>
    </span>
  } else if named.not_reached is some(not_reached) {
    <span class="muted">
      "Last tried · " <RelativeTime at={not_reached.last_tried} is_past={true}/>
    </span>
  } else if named.stake is some(stake) {
    "{stake.label}"
  } else if detail.summary.standing is :needs_names {
    <span class="muted">"On hold until more names come"</span>
  } else {
    <span class="muted">"No need to call"</span>
  }
  if named.tried is some(tried) { <TriesSoFar tried={tried}/> }
}

view Actions(named: Named, detail: Detail) {
  var is_taking_back = false

  action strike() {
    skip if running

    why = "Do this only for a name that was entered by mistake."
    if await dialog.confirm(
      "Strike {named.name}?",
      detail: why,
      accept: "Strike",
      is_destructive: true,
    ) {
      await Server.names.strike(detail.summary.candidate, named.number)
    }
  }

  if detail.summary.barred is not none or not detail.summary.standing.is_open() { return }
  if named.recorded is some(recorded) {
    <button
      class="ghost small"
      aria-label="Take back {named.name}'s answer"
      on.click={@is_taking_back = true}
    >
      "Take back"
    </button>
    if @is_taking_back {
      <TakeBackDialog name={named.name} recorded={recorded} on.close={@is_taking_back = false}/>
    }
  } else {
    <a class="button small" href="/calls/{named.number}" aria-label="Call {named.name}">"Call"</a>
    if named.not_reached is some(not_reached) {
      <TryAgainButton name={named.name} not_reached={not_reached}/>
    } else if detail.may_manage and detail.takes_names {
      <button class="ghost small" aria-label="Strike {named.name}" on.click={strike()}>
        "Strike"
      </button>
    }
  }
}

view TakeBackDialog(name: Str, recorded: Recorded, on.close) {
  live decision = calls.deciding_on(recorded)

  <ReasonDialog
    title="Take back {name}'s answer?"
    accept="Take it back"
    on.give={await Server.answers.take_back(@decision.seen, value)}
    on.close={on.close()}
  >
    <p class="muted">
      "{recorded.by} recorded that they {recorded.verdict.name} it. That stays in the history, and {name} can then be called again."
    </p>
  </ReasonDialog>
}

// This has its own var, so that the dialog goes for good if a colleague gets there first.
view TryAgainButton(name: Str, not_reached: NotReached) {
  var is_asking = false

  <button class="ghost small" aria-label="Try again for {name}" on.click={@is_asking = true}>
    "Try again"
  </button>
  if @is_asking {
    <TryAgainDialog name={name} not_reached={not_reached} on.close={@is_asking = false}/>
  }
}

view TryAgainDialog(name: Str, not_reached: NotReached, on.close) {
  live decision = calls.deciding_on(not_reached)

  <ReasonDialog
    title="Try {name} again?"
    accept="Try again"
    on.give={await Server.tries.try_again(@decision.seen, value)}
    on.close={on.close()}
  >
    <p class="muted">
      "Their tries on this nomination will start again from none. The reason goes in its history."
    </p>
  </ReasonDialog>
}
