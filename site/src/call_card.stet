// What a scrutineer has in front of them while they're on the phone.
import icons { Icon }
import locale
import router
import widgets/dialog
import ../../share/tally { Stake }
import ../../src/answers
import ../../src/call_list { Call, Card, MissedCall, Question }
import ../../src/phoning
import ../../src/rows { Verdict }
import ./round { Round }
import ./tries_so_far { TriesSoFar }
import ./undo

pub view StakeBadge(stake: Stake) {
  tone: Literal = match stake {
    :decides | :essential => "warning"
    :completes => "success"
    :new_branch => "primary"
    :one_more => ""
  }

  <span class="badge {tone}">{stake.label}</span>
}

pub view CallCard(card: Card, everyone: [Call]) {
  live call = card.call
  var round = Round(card.call, everyone)

  action move_on() {
    skip if running

    next = @round.next_call(everyone)
    if @call.line == :mine { await Server.phoning.finish(@call.member) }
    go_to(next)
  }

  <div class="call">
    <header class="row">
      <hgroup>
        <h2>{@call.name}</h2>
        <p>"{@call.member} · {@call.branch}"</p>
      </hgroup>
      <button class="end" class.primary={@call.need != :could_matter} on.click={move_on()}>
        if @round.next_call(everyone) is none { "Done" } else { "Next call" }
        <Icon name={icons.arrow_right}/>
      </button>
    </header>
    if @call.need != :settled { <Dialer card={card}/> }
    <ul class="questions">
      for question in @call.questions { <QuestionRow question={question} call={@call}/> }
    </ul>
    if @call.need != :settled {
      <MissForm call={@call} round={@round}/>
    }
    <ul class="misses muted">
      for miss in card.misses { <MissRow miss={miss} call={@call}/> }
    </ul>
  </div>
}

fn go_to(next: Call?) {
  router.push(if next is some(following) { "/calls/{following.member}" } else { "/calls" })
}

view Dialer(card: Card) {
  <div class="dialer">
    if card.phone is some(phone) {
      if phone.is_blank() {
        <p>"The register has no number for them. The returning officer can add one."</p>
      } else {
        <a class="phone" href={Href.tel(phone)}><Icon name={icons.phone}/>{phone}</a>
      }
      <button class="ghost end" on.click={await Server.phoning.finish(card.call.member)}>
        "End the call"
      </button>
    } else if card.call.line is :taken(by) {
      <Icon name={icons.phone_call}/>
      <p>"{by} is calling them right now."</p>
    } else {
      <button class="primary" on.click={await Server.phoning.start(card.call.member)}>
        <Icon name={icons.phone}/>
        "Start the call"
      </button>
      <p class="muted">"This shows their number, and tells the others that you have it."</p>
    }
  </div>
}

view QuestionRow(question: Question, call: Call) {
  action record(verdict: Verdict) {
    skip if running

    text: Text = "{call.name} {verdict.name} backing {question.name}."
    undo.offer(text, :answer(await Server.answers.record(question.candidate, call.member, verdict)))
  }

  <li class="card" tabindex="-1">
    <div>
      <p class="ask">
        "Did you back " <a href="/nominations/{question.candidate}">{question.name}</a> "?"
      </p>
      if question.stake is some(stake) { <StakeBadge stake={stake}/> }
      match question.need {
        :on_hold => <small class="muted">
          "On hold: they need more names, whatever the answer."
        </small>
        :not_reached => <small class="muted">
          "Not reached, but their answer would still count."
        </small>
        :not_needed => <small class="muted">"No need to ask: it can't change the outcome."</small>
        else => {}
      }
      if question.tried is some(tried) { <TriesSoFar tried={tried}/> }
    </div>
    if question.recorded is some(recorded) {
      <p class="answer">
        match recorded.verdict {
          :confirmed => <span class="status success">"Confirmed"</span>
          :denied => <span class="status danger">"Denied"</span>
        }
        <small class="muted">"to {recorded.by}"</small>
      </p>
    } else if question.need == :settled {
      <p class="answer muted">"Already decided"</p>
    } else {
      <div class="row">
        <button
          class="yes"
          aria-label="Confirmed backing {question.name}"
          on.click={record(:confirmed)}
        >
          <Icon name={icons.check}/>
          "Confirmed"
        </button>
        <button class="no" aria-label="Denied backing {question.name}" on.click={record(:denied)}>
          <Icon name={icons.x}/>
          "Denied"
        </button>
      </div>
    }
  </li>
}

// A missed call also ends the call. If a save or a parent's handler came after it, the page would
// count it as unsaved until the list had come.
view MissForm(call: Call, round: Round) {
  <form
    class="row miss"
    on.submit={
      id = await Server.phoning.miss(call.member, form)
      undo.offer("No answer from {call.name}.", :miss(call.member, id))
      form.reset()

      // Giving up on them may have left a candidate short, and then their other calls can't help.
      go_to(round.next_call(await Server.call_list.all()))
    }
  >
    <div>
      <input
        name="note"
        aria-label="Note"
        placeholder="A note that other scrutineers will see"
        autocomplete="off"
      />
    </div>
    <button><Icon name={icons.phone_missed}/>"No answer"</button>
  </form>
}

view MissRow(miss: MissedCall, call: Call) {
  live when = locale.date_time(miss.at)

  action remove() {
    skip if running

    if await dialog.confirm(
      "Remove the missed call to {call.name} on {@when}?",
      detail: "Do this only if it was recorded by mistake. Its note goes too, and it stops counting as a try. On a nomination that has been decided, it counts until that's reopened.",
      accept: "Remove",
      is_destructive: true,
    ) {
      await Server.phoning.remove_miss(call.member, miss.id)
    }
  }

  <li>
    <p>
      "{miss.by} got no answer on {@when}"
      match miss.note {
        some(note) => if not note.is_blank() { ": “{note}”" }
        none => ". Any note is hidden, as it may be about a nomination that names you."
      }
    </p>
    if miss.may_remove {
      <button
        class="ghost small"
        aria-label="Remove the missed call on {@when}"
        on.click={remove()}
      >
        "Remove"
      </button>
    }
  </li>
}
