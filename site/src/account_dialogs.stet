// The dialogs in which an officer invites someone, renames them, or says who they are.
import calls
import editing { Draft }
import ../../share/roles { Role }
import ../../src/links
import ../../src/people { Person }
import ./layout { Field, FormButtons, FormDialog }
import ./member_pickers { MemberSelect }

pub view InviteDialog(on.invited: Text, on.close) {
  <FormDialog title="Invite someone" on.close={on.close()}>
    <form on.submit={on.invited(await Server.people.invite(form))}>
      <Field label="Their name" name="name" required autocomplete="off" autofocus/>
      <Field label="Their email" name="email" type="email" required autocomplete="off"/>
      <label>
        "Their role"
        <select name="role" value="scrutineer">
          for role in Role.all key role { <option value={role}>{role.title}</option> }
        </select>
      </label>
      <p class="muted">
        "A candidate can only follow their own nomination. A returning officer can do all that you can, and can demote or disable you."
      </p>
      <FormButtons accept="Send the invitation" on.cancel={on.close()}/>
    </form>
  </FormDialog>
}

pub view RenameDialog(person: Person, on.close) {
  var draft = Draft.of(person.name)

  <FormDialog title="Rename {person.email}" on.close={on.close()}>
    <form
      edits={edit @draft}
      key={person.id}
      on.submit={
        await Server.people.rename(person.id, form)
        on.close()
      }
    >
      <Field label="New name" value={edit @draft} required autofocus/>
      <FormButtons accept="Save" on.cancel={on.close()}/>
    </form>
  </FormDialog>
}

pub view LinkDialog(person: Person, on.close) {
  live decision = calls.deciding_on(person.link)

  <FormDialog
    title={
      if person.is_me {
        "Who are you on the register?"
      } else {
        "Who is {person.name} on the register?"
      }
    }
    on.close={on.close()}
  >
    <p class="muted">
      "Nobody may check a nomination that names them, so an account can't record answers until this is settled."
      if person.is_me { " Afterward, only another returning officer can change it." }
    </p>
    <form
      on.submit={
        await Server.links.to_member(@decision.seen, form)
        on.close()
      }
    >
      <MemberSelect label="Member" name="number"/>
      <footer>
        <button
          type="button"
          class="apart"
          on.click={
            await Server.links.to_outsider(@decision.seen)
            on.close()
          }
        >
          "Not a member"
        </button>
        <button type="button" on.click={on.close()}>"Later"</button>
        <button class="primary">"Link"</button>
      </footer>
    </form>
  </FormDialog>
}
