import ../../src/rows { Reason }
import ./layout { Field, FormButtons, FormDialog }

// Asks why, and closes once `on.give` has saved that. Its children say what will happen.
pub view ReasonDialog(
  title: Str,
  accept: Str,
  hint: Str = "",
  on.give: Reason,
  on.close,
  children: view(),
) {
  fn give(reason: Reason) {
    await on.give(reason)
    on.close()
  }

  <FormDialog title={title} on.close={on.close()}>
    children()
    <form on.submit={await give(form)}>
      <Field label="Reason" hint={hint} name="reason" required autocomplete="off" autofocus/>
      <FormButtons accept={accept} on.cancel={on.close()}/>
    </form>
  </FormDialog>
}
