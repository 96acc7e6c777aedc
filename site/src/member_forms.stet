// The dialogs that add a member to the register and edit one.
import editing { Draft }
import widgets/toasts
import ../../src/register { Details, Listing }
import ../../src/rows { Name }
import ./layout { Field, FormButtons, FormDialog }

pub view NewMemberDialog(branches: [Name], on.close) {
  var draft = Draft<Details>.blank()

  <FormDialog title="Add a member" on.close={on.close()}>
    <form
      edits={edit @draft}
      key={1}
      on.submit={
        await Server.register.add(form)
        toasts.show("They're on the register.", kind: :success)
        on.close()
      }
    >
      <Field label="Membership number" name="number" required autocomplete="off" autofocus/>
      <MemberFields details={edit @draft} branches={branches}/>
      <FormButtons accept="Add" on.cancel={on.close()}/>
    </form>
  </FormDialog>
}

pub view MemberEditor(listing: Listing, branches: [Name], on.close) {
  var draft = Draft.of(listing.details)

  <FormDialog title="Member {listing.number}" on.close={on.close()}>
    <form
      edits={edit @draft}
      key={listing.number}
      on.submit={
        await Server.register.update(listing.number, form)
        on.close()
      }
    >
      <MemberFields details={edit @draft} branches={branches}/>
      <FormButtons accept="Save" on.cancel={on.close()}/>
    </form>
  </FormDialog>
}

view MemberFields(edit details: Draft<Details>, branches: [Name]) {
  <Field label="Full name" value={edit @details.name} required autocomplete="off"/>
  <label>
    "Their branch"
    <select value={edit @details.branch} required>
      <option value="">"Choose…"</option>
      for branch in branches { <option value={branch}>{branch}</option> }
    </select>
  </label>
  <Field label="Phone number" type="tel" value={edit @details.phone} autocomplete="off"/>
}
