// The first screen, which shows where every nomination stands. A candidate sees only their own.
import icons { Icon }
import locale
import ../../share/standing { Standing }
import ../../share/wording
import ../../src/account
import ../../src/election { Settings }
import ../../src/nominations { Summary }
import ./ask_panel { WhetherAsked }
import ./first_steps { FirstSteps, NotLinkedNotice }
import ./meters { Legend, Meters, StandingBadge }
import ./name_dialogs { NominateDialog }
import ./shell { Shell }

view OverviewScreen() at "/" in Shell {
  live me = await Server.account.me()
  live settings = await Server.election.current()
  live overview = await Server.nominations.overview()
  var is_nominating = false

  <title>{@settings.title}</title>
  <main class="flow">
    <header>
      <hgroup>
        <h1>{@settings.title}</h1>
        if not @settings.branches.is_empty() { <p>{terms(@settings, @overview.takes_names)}</p> }
      </hgroup>
      if @me.role is :officer and @overview.takes_names and not @settings.branches.is_empty() {
        <button class="primary" on.click={@is_nominating = true}>
          <Icon name={icons.plus}/>"Enter a nomination"
        </button>
      }
    </header>
    if not @overview.nominations.is_empty() {
      <NotLinkedNotice me={@me}/>
      if @me.role is not :candidate {
        <Totals nominations={@overview.nominations} takes_names={@overview.takes_names}/>
      }
      <ul class="nominations">
        for summary in @overview.nominations { <NominationCard summary={summary}/> }
      </ul>
      <Legend/>
    } else if @me.role is :officer {
      <FirstSteps/>
    } else if @me.role is :candidate {
      <p class="empty">
        "Your nomination will be here once the returning officer has entered it, and linked your account."
      </p>
    } else {
      <p class="empty">"No nominations have been entered yet."</p>
    }
    if @is_nominating { <NominateDialog on.close={@is_nominating = false}/> }
  </main>
}

fn terms(settings: Settings, takes_names: Bool) -> Text {
  needs: Text = "Each candidate needs {wording.required(settings.requirements)}."
  closing = settings.names_close else return needs
  "{needs} Names {if takes_names { "close" } else { "closed" }} on {locale.date_time(closing)}."
}

view Totals(nominations: [Summary], takes_names: Bool) {
  live short: Standing = if takes_names { :needs_names } else { :cannot_qualify }

  <dl class="stats">
    for standing in [Standing.ready, @short, :checking, :valid] key standing {
      <div>
        <dt>{standing.label}</dt><dd>"{nominations.count(it => it.standing == standing)}"</dd>
      </div>
    }
  </dl>
}

view NominationCard(summary: Summary) {
  <li class="card nomination" class.withdrawn={summary.standing is :withdrawn}>
    <div>
      <h2><a href="/nominations/{summary.candidate}">{summary.name}</a></h2>
      <small class="muted">"{summary.candidate} · {summary.branch}"</small>
    </div>
    <Meters tally={summary.tally}/>
    <div class="outlook">
      <div class="row">
        <StandingBadge standing={summary.standing}/>
        if summary.standing is :needs_names and summary.barred is none {
          <WhetherAsked summary={summary}/>
        }
      </div>
      <p>{wording.outlook(summary.standing, summary.tally)}</p>
    </div>
  </li>
}
