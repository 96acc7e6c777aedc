// The dialogs in which the returning officer copies names from a nomination paper.
import router
import widgets/toasts
import ../../src/names
import ./layout { FormButtons, FormDialog }
import ./member_pickers { MemberSelect, SupportersField }

pub view NominateDialog(on.close) {
  var supporters: List<Text> = []

  fn enter(candidate: Text) {
    number = await Server.names.nominate(candidate, @supporters)
    router.push("/nominations/{number}")
  }

  <FormDialog title="Enter a nomination" on.close={on.close()}>
    <form on.submit={await enter(form)}>
      <MemberSelect label="Candidate" name="candidate"/>
      <SupportersField numbers={edit @supporters}/>
      <FormButtons accept="Enter it" on.cancel={on.close()}/>
    </form>
  </FormDialog>
}

pub view AddNamesDialog(candidate: Str, name: Str, on.close) {
  var supporters: List<Text> = []

  <FormDialog title="Add names for {name}" on.close={on.close()}>
    <form
      on.submit={
        match await Server.names.add(candidate, @supporters) {
          0 => toasts.show("They were all named already, and a member counts once.")
          added => toasts.show("Added {added.with_noun("new name", "new names")}.", kind: :success)
        }

        on.close()
      }
    >
      <SupportersField numbers={edit @supporters}/>
      <FormButtons accept="Add them" on.cancel={on.close()}/>
    </form>
  </FormDialog>
}
