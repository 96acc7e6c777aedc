// The frame around the screens that need an account.
import avatar { Avatar }
import icons { Icon }
import router
import widgets/dialog
import widgets/toasts
import widgets/tooltips
import ../../src/account
import ./layout { Layout }

pub view Shell(children: view()) in Layout {
  live me = await Server.account.me()

  task live { await Server.follow_changes() }

  // Some things change by the clock alone, as when names close, and no change announces those.
  task keep_time {
    loop {
      await sleep(1m)
      Server.refresh()
    }
  }

  <div class="shell">
    <header>
      <a class="brand" href="/" aria-label="Did You Back This Nominee">
        <Icon name={icons.phone_call}/>
        <span class="if-room">"Did You Back This Nominee"</span>
        <span class="narrow-only">"Did You Back…"</span>
      </a>
      <nav>
        <Link href="/" section="nominations">
          <Icon name={icons.clipboard_check}/>"Nominations"
        </Link>
        if @me.role is not :candidate {
          <Link href="/calls" section="calls"><Icon name={icons.phone}/>"Calls"</Link>
        }
        if @me.role is :officer {
          <Link href="/election" section="election"><Icon name={icons.scale}/>"Election"</Link>
          <Link href="/register" section="register"><Icon name={icons.book_user}/>"Register"</Link>
          <Link href="/people" section="people"><Icon name={icons.users}/>"People"</Link>
        }
      </nav>
      <div class="row">
        <a class="me" href="/account" aria-label="Your account">
          <Avatar name={@me.name}/>
          <span class="if-room">{@me.name}</span>
        </a>
        <button class="ghost small" on.click={Server.sign_out("/")}>"Sign out"</button>
      </div>
    </header>
    children()
  </div>
  <dialog.ConfirmDialog/>
  <toasts.ToastList/>
  <tooltips.Tooltips/>
}

// `section` is the first segment of the addresses for which this link is the current one.
view Link(section: Str, children: view(), ...a) {
  <a aria-current={if (router.segments().first() else "nominations") == section { "page" }} ...>
    children()
  </a>
}
