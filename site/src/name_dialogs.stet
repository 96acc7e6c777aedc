// The dialogs in which the returning officer copies names from a nomination paper.
import router
import widgets/toasts
import ../../src/names
import ./layout { FormButtons, FormDialog }
import ./member_pickers { MemberSelect, SupportersField }

pub view NominateDialog(on.close) {
  <FormDialog title="Enter a nomination" on.close={on.close()}>
    <form
      on.submit={
        candidate = await Server.names.nominate(form)
        router.push("/nominations/{candidate}")
      }
    >
      <MemberSelect label="Candidate" name="candidate"/>
      <SupportersField/>
      <FormButtons accept="Enter it" on.cancel={on.close()}/>
    </form>
  </FormDialog>
}

pub view AddNamesDialog(candidate: Str, name: Str, on.close) {
  <FormDialog title="Add names for {name}" on.close={on.close()}>
    <form
      on.submit={
        match await Server.names.add(candidate, form) {
          0 => toasts.show("They were all named already, and a member counts once.")
          added => toasts.show("Added {added.with_noun("new name", "new names")}.", kind: :success)
        }

        on.close()
      }
    >
      <SupportersField/>
      <FormButtons accept="Add them" on.cancel={on.close()}/>
    </form>
  </FormDialog>
}
