// What has to happen before anyone can make a call.
import icons { Icon }
import ../../src/account { Me }
import ../../src/setup

// The officer sees this until the first nomination has been entered.
pub view FirstSteps() {
  live found = Server.setup.progress()
  progress = @found else return

  <ol class="card steps" aria-label="First steps">
    <Step title="Set the requirements" href="/election" is_done={progress.has_requirements}>
      "How many supporters a candidate needs, from how many of which branches."
    </Step>
    <Step title="Fill the register" href="/register" is_done={progress.members > 0}>
      "Import the members from a spreadsheet, with their branches and phone numbers."
    </Step>
    <Step title="Say who you are" href="/people" is_done={progress.is_linked}>
      "Nobody may check a nomination that names them, so the app has to know."
    </Step>
    <Step title="Invite the scrutineers" href="/people" is_done={progress.has_helpers}>
      "They make the calls. Then enter each nomination here, from its paper."
    </Step>
  </ol>
}

view Step(title: Str, href: Href, is_done: Bool, children: view()) {
  <li class.done={is_done}>
    <Icon name={if is_done { icons.circle_check } else { icons.circle }} class="tick"/>
    <div>
      <a href={href}>{title}</a>
      if is_done { <span class="sr-only">" (done)"</span> }
      <p class="muted">children()</p>
    </div>
  </li>
}

pub view NotLinkedNotice(me: Me) {
  if me.is_linked or me.role is :candidate { return }
  <p class="alert warning">
    if me.role is :officer {
      <span>
        "You can't check or decide a nomination until you "
        <a href="/people">"say who you are"</a> "."
      </span>
    } else {
      "You can't make calls until the returning officer has linked your account to the register."
    }
  </p>
}
