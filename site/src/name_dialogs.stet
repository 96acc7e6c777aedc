// The dialogs in which the returning officer copies names from a nomination paper.
import ../../src/names
import ./layout { FormButtons, FormDialog }
import ./member_pickers { MemberSelect, SupportersField }

pub view NominateDialog(on.close) {
  <FormDialog title="Enter a nomination" on.close={on.close()}>
    <form
      on.submit={
        _ = await Server.names.nominate(form)
        on.close()
      }
    >
      <MemberSelect label="Candidate" name="candidate"/>
      <SupportersField/>
      <FormButtons accept="Enter it" on.cancel={on.close()}/>
    </form>
  </FormDialog>
}
