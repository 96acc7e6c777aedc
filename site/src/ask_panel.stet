// What to tell a candidate who is short of names, and whether anyone has.
import calls
import icons { Icon }
import locale
import widgets/relative_time { RelativeTime }
import widgets/toasts
import ../../share/wording
import ../../src/asking
import ../../src/nominations { Detail, Summary }

pub view AskPanel(detail: Detail) {
  live summary = detail.summary
  live decision = calls.deciding_on(@summary)

  fn copy_request() {
    if await Clipboard.write(request(detail)) {
      toasts.show("Copied.", kind: :success)
    } else {
      toasts.show("The browser wouldn't copy it.", kind: :error)
    }
  }

  <div class="ask">
    <h2>
      if @summary.barred is none {
        "Ask {@summary.name} for more names"
      } else {
        "More names are needed"
      }
    </h2>
    <p class="request">{request(detail)}</p>
    if @summary.barred is none {
      <div class="row">
        if detail.phone is some(phone) and not phone.is_blank() {
          <a class="button" href={Href.tel(phone)}><Icon name={icons.phone}/>{phone}</a>
        }
        <button on.click={await copy_request()}>
          <Icon name={icons.clipboard_copy}/>"Copy this"
        </button>
        if @summary.asked is none {
          <button class="primary" on.click={await Server.asking.note(@decision.seen)}>
            "I've asked them"
          </button>
        }
        <WhetherAsked summary={@summary}/>
      </div>
    }
  </div>
}

pub view WhetherAsked(summary: Summary) {
  if summary.asked is some(asked) {
    <span class="asked muted">
      "Asked by {asked.by} · " <RelativeTime at={asked.at} is_past={true}/>
    </span>
  } else {
    <span class="asked status warning">"Not asked yet"</span>
  }
}

// It's worded so that it can be read out or sent as it is, and so it doesn't say who denied.
fn request(detail: Detail) -> Text {
  tally = detail.summary.tally
  var text: Text = "The nomination can't qualify with the names given so far. It needs at least {wording.more_names(tally.shortfall())}."
  if tally.shortfall().branches > 0 {
    unused = detail.branches.filter(it => not tally.possible.branches.has(it))
    text += " A new branch means {locale.list(unused, :disjunction)}."
  }

  if detail.names_close is some(closing) {
    text += " Names must reach the returning officer before {locale.date_time(closing, time_style: :long)}."
  }

  text
}
