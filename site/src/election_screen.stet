// Where the returning officer sets the requirements, the branches and the closing time.
import calls
import editing { Draft }
import widgets/combobox { MultiSelect, Option }
import widgets/toasts
import ../../src/election { Settings }
import ../../src/rows { Name }
import ./history_list { HistoryList, events_at_a_time }
import ./layout { Field }
import ./shell { Shell }

view ElectionScreen() at "/election" in Shell {
  live current = await Server.election.current()
  live barred = await Server.election.barred()

  <title>"Election"</title>
  <main class="flow">
    <header>
      <hgroup>
        <h1>"Election"</h1>
        <p>"Every nomination is judged by the same requirements."</p>
      </hgroup>
    </header>
    <div class="columns">
      <ElectionForm saved={@current} barred={@barred}/>
      <section>
        <h2>"History"</h2>
        <ElectionHistory/>
      </section>
    </div>
  </main>
}

view ElectionHistory() {
  var limit = events_at_a_time
  live newest = Server.election.changes(@limit + 1)
  live shown = calls.keep_previous(@newest)

  if @shown.value is some(events) { <HistoryList events={events} limit={edit @limit}/> }
  if @newest.failure is some(failure) { <p class="alert danger">{failure.message}</p> }
}

view ElectionForm(saved: Settings, barred: Text?) {
  var draft = Draft.of(saved)
  live branches = @draft.branches.value() else []
  live is_locked = barred is not none

  // What was typed before the fields were locked would get every later save refused.
  task put_back {
    run while @is_locked

    @draft.requirements.set(saved.requirements)
    @draft.names_close.set(saved.names_close)
  }

  <form
    class="card"
    edits={edit @draft}
    key={1}
    on.submit={
      await Server.election.update(form)
      toasts.show("The election has been saved.", kind: :success)
    }
  >
    <Field label="Title" value={edit @draft.title} required/>
    if barred is some(reason) { <p class="alert">{reason}</p> }
    <div class="pair">
      <Field
        label="Head count"
        hint="How many members must confirm that they back a candidate."
        type="number"
        value={edit @draft.requirements.heads}
        disabled={@is_locked}
        required
      />
      <Field
        label="Branch count"
        hint="How many different branches they must come from."
        type="number"
        value={edit @draft.requirements.branches}
        disabled={@is_locked}
        required
      />
    </div>
    <div class="pair">
      <Field
        label="Tries"
        hint="After this many missed calls, a supporter is “Not reached”, and counts as unable to confirm."
        type="number"
        value={edit @draft.requirements.effort.tries}
        disabled={@is_locked}
        required
      />
      <Field
        label="Hours between tries"
        hint="A missed call only counts if it's this long after the last one that did."
        type="number"
        value={edit @draft.requirements.effort.hours_between}
        disabled={@is_locked}
        required
      />
    </div>
    <div class="field">
      <label for="branches">"The society's branches"</label>
      <MultiSelect
        id="branches"
        allows_custom={true}
        options={[]}
        chosen={@branches.map(name => Option { value: name, label: name })}
        on.change={@draft.branches.set(value.filter_map(it => Name.of(it.value)))}
      />
      <small class="muted">"Type or paste their names, with a comma after each."</small>
    </div>
    <Field
      label="Names close"
      hint="After this, no nomination or name can be added, and no name can be struck. Leave it blank to keep taking them."
      type="datetime-local"
      value={edit @draft.names_close}
      disabled={@is_locked}
    />
    <footer><button class="primary">"Save"</button></footer>
  </form>
}
