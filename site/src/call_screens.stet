// The call list, with the call that's open beside it.
import icons { Icon }
import router
import text_search
import widgets/tabs
import ../../src/account
import ../../src/call_list { Call, Need }
import ../../src/nominations
import ./call_card { CallCard, StakeBadge }
import ./first_steps { NotLinkedNotice }
import ./round { may_ring }
import ./shell { Shell }

table tab_title(need: Need) -> Str {
  :could_matter => "Could matter"
  :on_hold      => "On hold"
  :not_reached  => "Not reached"
  else          => "Not needed"
}

table when_empty(need: Need) -> Str {
  :could_matter => "No call of yours could change an outcome right now."
  :on_hold      => "No calls are waiting for a candidate to give more names."
  :not_reached  => "Nobody has been given up on."
  else          => "No calls have been ruled out."
}

const rows_at_a_time = 100

view CallList(children: view()) in Shell {
  live everyone = await Server.call_list.all()
  live me = await Server.account.me()
  var need = Need.could_matter
  var search = ""
  var limit = rows_at_a_time
  live found = @everyone.filter(it => text_search.contains("{it.name} {it.member}", @search))
  live shown = @found.filter(it => it.need == @need)

  <title>"Calls"</title>
  <main class="split calls">
    <section>
      <div class="stack tools">
        <h1>"Calls"</h1>
        <NotLinkedNotice me={@me}/>
        <CandidatesToAsk/>
        <input
          type="search"
          aria-label="Find a supporter"
          placeholder="Find a supporter"
          value={edit @search}
        />
        <tabs.Tabs
          id="needs"
          aria-label="Calls"
          items={[Need.could_matter, :on_hold, :not_reached, :not_needed]}
          selected={@need}
          on.select={@need = value}
        >
          view label(tab) {
            <span>
              "{tab_title(tab)} " <span class="size">"({@found.count(it => it.need == tab)})"</span>
            </span>
          }
        </tabs.Tabs>
      </div>
      <tabs.Panel id="needs">
        if @shown.is_empty() {
          <p class="muted aside">
            if @search.is_blank() { "{when_empty(@need)}" } else { "Nobody here matches." }
          </p>
        }
        <ul class="queue">
          for call in @shown.first_items(@limit) { <CallRow call={call}/> }
        </ul>
        if @shown.size > @limit {
          <button class="aside" on.click={@limit += rows_at_a_time}>"Show more"</button>
        }
      </tabs.Panel>
      if @me.is_linked { <LeftOut/> }
    </section>
    children()
  </main>
}

view CallRow(call: Call) {
  live asked = call.questions.filter(it => it.need == call.need).map(it => it.name)

  <li>
    <a
      href="/calls/{call.member}"
      aria-current={if router.segments().get(1) == call.member { "page" }}
    >
      <strong>{call.name}</strong>
      match call.line {
        :mine => <span class="badge success"><Icon name={icons.phone_call}/>"You're calling"</span>
        :taken(by) => <span class="badge"><Icon name={icons.phone_call}/>"{by} is calling"</span>
        :free => if call.stake is some(stake) { <StakeBadge stake={stake}/> }
      }
      <small class="muted">
        "{call.branch} · for {@asked.join(", ")}"
        if call.missed > 0 { " · tried {call.missed.with_noun("time", "times")}" }
      </small>
    </a>
  </li>
}

view CandidatesToAsk() {
  live overview = Server.nominations.overview()

  for it in @overview?.nominations else []
      if it.standing is :needs_names and it.asked is none and it.barred is none {
    <a class="alert warning" href="/nominations/{it.candidate}">
      "Ask {it.name} for more names"<Icon name={icons.arrow_right}/>
    </a>
  }
}

// Without this, an empty list could be taken to mean that all the calls have been made.
view LeftOut() {
  live overview = Server.nominations.overview()
  live barred =
    (@overview?.nominations else []).filter(it => it.standing.is_open() and it.barred is not none)

  if not @barred.is_empty() {
    <p class="muted aside left-out">
      "Someone else has to make the calls for {@barred.map(it => it.name).join(", ")}."
    </p>
  }
}

view NoCallOpen() at "/calls" in CallList {
  live everyone = await Server.call_list.all()

  <div class="start">
    <Icon name={icons.phone_outgoing}/>
    if @everyone.first_where(may_ring) is some(next) {
      <p>"The calls that could settle a nomination come first."</p>
      <a class="button primary" href="/calls/{next.member}">"Begin with {next.name}"</a>
    } else {
      <p>"There's nobody for you to ring just now."</p>
    }
  </div>
}

view OpenCall(member: Text) at "/calls/{member}" in CallList {
  live card = await Server.call_list.card(member)
  live everyone = await Server.call_list.all()

  <title>"Call {@card.call.name}"</title>
  <article>
    <a class="back" href="/calls">"← All calls"</a>
    <CallCard key={member} card={@card} everyone={@everyone}/>
  </article>
}
