// One nomination: where it stands, who is named on it, and what has happened to it.
import icons { Icon }
import ../../share/tally { Tally }
import ../../share/wording
import ../../src/nominations { Detail }
import ./ask_panel { AskPanel }
import ./decision_buttons { DecisionButtons }
import ./history_list { HistoryList, events_at_a_time }
import ./meters { Legend, Meters, StandingBadge }
import ./name_dialogs { AddNamesDialog }
import ./shell { Shell }
import ./supporter_table { SupporterTable }

view NominationScreen(candidate: Text) at "/nominations/{candidate}" in Shell {
  live detail = await Server.nominations.detail(candidate)
  live summary = @detail.summary
  var is_adding = false
  var history_limit = events_at_a_time

  <title>{@summary.name}</title>
  <main class="flow">
    <header>
      <hgroup>
        <h1>{@summary.name}</h1>
        <p>"Candidate · {@summary.candidate} · {@summary.branch}"</p>
      </hgroup>
      if @detail.may_manage and @summary.standing.is_open() and @detail.takes_names {
        <button on.click={@is_adding = true}><Icon name={icons.plus}/>"Add names"</button>
      }
      if @detail.may_manage { <DecisionButtons summary={@summary}/> }
    </header>
    <Progress detail={@detail}/>
    if @summary.standing is :needs_names { <AskPanel detail={@detail}/> }
    if @summary.barred is some(reason) {
      <p class="alert">"{reason} You can see its totals, but not who said what."</p>
    }
    <section>
      <h2>"Named supporters"</h2>
      <SupporterTable detail={@detail}/>
    </section>
    if @summary.barred is none {
      <section>
        <h2>"History"</h2>
        <HistoryList events={@detail.history} limit={edit @history_limit}/>
      </section>
    }
    if @is_adding {
      <AddNamesDialog candidate={candidate} name={@summary.name} on.close={@is_adding = false}/>
    }
  </main>
}

view Progress(detail: Detail) {
  live tally = detail.summary.tally

  <div class="card progress">
    <div class="verdict">
      <StandingBadge standing={detail.summary.standing}/>
      <p class="outlook">{wording.outlook(detail.summary.standing, @tally)}</p>
      <p class="muted counts">{wording.totals(@tally)}</p>
    </div>
    <div class="stack">
      <Meters tally={@tally}/>
      <ul class="branches" aria-label="Branches">
        for branch in detail.branches { <Branch name={branch} tally={@tally}/> }
      </ul>
      <Legend/>
    </div>
  </div>
}

view Branch(name: Str, tally: Tally) {
  if tally.confirmed.branches.has(name) {
    <li class="badge success">
      <Icon name={icons.check}/>{name}<span class="sr-only">" is confirmed"</span>
    </li>
  } else if tally.possible.branches.has(name) {
    <li class="badge primary">
      <Icon name={icons.phone}/>{name}<span class="sr-only">" could still confirm"</span>
    </li>
  } else {
    <li class="badge absent">{name}<span class="sr-only">" has nobody"</span></li>
  }
}
