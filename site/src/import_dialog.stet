// Fills the register from rows that are pasted, or from a file.
import widgets/tabs
import widgets/toasts
import ../../src/register_import { Imported }
import ./layout { Field, FormButtons, FormDialog }

table Source | label: Str {
  paste      | "Paste rows"
  file       | "Choose a file"
}

const example = "Number, Name, Branch, Phone\n1042, Amara Okafor, North, 020 7946 0042"

pub view ImportDialog(on.close) {
  var source = Source.paste

  fn finish(imported: Imported) {
    added = imported.added.with_noun("member", "members")
    toasts.show("Added {added}, and updated {imported.already_there}.", kind: :success)
    on.close()
  }

  <FormDialog title="Import members" on.close={on.close()}>
    <p class="muted">
      "The first row needs the headings Number, Name, Branch and Phone. Members who are already on the register are updated, and nobody is removed."
    </p>
    <tabs.Tabs
      id="source"
      aria-label="Source"
      items={Source.all}
      selected={@source}
      on.select={@source = value}
    >
      view label(choice) { {choice.label} }
    </tabs.Tabs>
    <tabs.Panel id="source">
      match @source {
        :paste => <form on.submit={finish(await Server.register_import.from_text(form))}>
          <label>
            "Rows from a spreadsheet"
            <textarea
              class="sheet"
              name="sheet"
              placeholder={example}
              required
              data-never-store=""
            ></textarea>
          </label>
          <FormButtons accept="Import" on.cancel={on.close()}/>
        </form>
        :file => <form on.submit={finish(await Server.register_import.from_file(form))}>
          <Field label="CSV file" name="file" type="file" accept=".csv,.tsv,.txt" required/>
          <FormButtons accept="Import" on.cancel={on.close()}/>
        </form>
      }
    </tabs.Panel>
  </FormDialog>
}
