// The screens where a coordinator lists a pantry and describes it.
import editing { Draft }
import router
import widgets/dialog
import widgets/toasts
import ../../src/neighborhoods { NamedNeighborhood }
import ../../src/pantries
import ./hours_fields { HoursFields }
import ./layout { Field, Layout }

const note_hint =
  "Such as what to bring. Leave out times and addresses, since this note never expires."

view NewPantryScreen() at "/new-pantry" in Layout {
  live choices = await Server.pantries.neighborhood_choices()

  <title>"List a pantry"</title>
  <header>
    <hgroup>
      <h1>"List a pantry"</h1>
      <p>"Visitors will see it once someone has confirmed its hours and address."</p>
    </hgroup>
  </header>
  if @choices.is_empty() {
    <p class="empty">
      <span>
        "Every pantry is in a neighborhood, so "
        <a href="/neighborhoods">"add a neighborhood"</a>
        " first."
      </span>
    </p>
  } else {
    <form
      class="card roomy"
      on.submit={
        id = await Server.pantries.add(form)
        router.push("/pantries/{id}")
      }
    >
      <div class="columns">
        <Field label="Name" name="name" required autocomplete="off"/>
        <div>
          <label>
            "Neighborhood"
            <select name="neighborhood_id" required>
              <option value="">"Choose one"</option>
              <Options choices={@choices}/>
            </select>
          </label>
        </div>
      </div>
      <div class="columns">
        <Field label="Address, with its town" name="address" required autocomplete="off"/>
        <Field label="Phone" name="phone" type="tel" required autocomplete="off"/>
      </div>
      <HoursFields/>
      <NoteField name="visitor_note"/>
      <footer>
        <button class="primary">"List this pantry"</button>
        <button type="button" on.click={router.push("/pantries")}>"Cancel"</button>
      </footer>
    </form>
  }
}

view EditPantryScreen(id: Text) at "/pantries/{id}/edit" in Layout {
  live listed = await Server.pantries.get(id)
  live choices = await Server.pantries.neighborhood_choices()
  var draft = Draft.of(@listed.profile)

  // Someone else may have put it back already, so this goes by how it stands afterward.
  fn restore() {
    await Server.pantries.set_retired(id, false)
    toasts.show(
      if @listed.are_hours_doubtful {
        "{@listed.profile.name} is back. Its hours are marked as doubtful, so visitors won't see it until someone confirms or corrects them."
      } else {
        "{@listed.profile.name} is back."
      }
    )
  }

  <title>"Edit {@listed.profile.name}"</title>
  <header>
    <hgroup>
      <h1>"Edit {@listed.profile.name}"</h1>
      <p>"The hours, address and phone number are changed on its call sheet."</p>
    </hgroup>
  </header>
  <form
    class="card roomy"
    edits={edit @draft}
    key={id}
    on.submit={
      await Server.pantries.set_profile(id, form)
      router.push("/pantries/{id}")
    }
  >
    <div class="columns">
      <Field label="Name" value={edit @draft.name} required autocomplete="off"/>
      <div>
        <label>
          "Neighborhood"
          <select value={edit @draft.neighborhood_id}><Options choices={@choices}/></select>
        </label>
      </div>
    </div>
    <NoteField value={edit @draft.visitor_note}/>
    <footer>
      <button class="primary">"Save"</button>
      <button type="button" on.click={router.push("/pantries/{id}")}>"Cancel"</button>
    </footer>
  </form>
  <Retirement
    id={id}
    name={@listed.profile.name}
    is_retired={@listed.is_retired}
    on.restore={await restore()}
  />
}

view Retirement(id: Str, name: Str, is_retired: Bool, on.restore) {
  fn retire() {
    detail = "It leaves the directory and the call list, and keeps its history."
    if await dialog.confirm(
      "Take {name} off?",
      detail,
      accept: "Take it off",
      is_destructive: true,
    ) {
      await Server.pantries.set_retired(id, true)
    }
  }

  <div class="card roomy row">
    if is_retired {
      <span>
        "This pantry has been taken off. Putting it back marks any confirmed hours as doubtful."
      </span>
      <button class="end" on.click={await on.restore()}>"Put it back"</button>
    } else {
      <span>"Has this pantry closed?"</span>
      <button class="end" on.click={await retire()}>"Take it off the directory"</button>
    }
  </div>
}

view Options(choices: [NamedNeighborhood]) {
  for choice in choices { <option value={choice.id}>{choice.name}</option> }
}

view NoteField(...textarea) {
  <div>
    <label>
      "Note for visitors"
      <textarea aria-label="Note for visitors" ...></textarea> <small>{note_hint}</small>
    </label>
  </div>
}
