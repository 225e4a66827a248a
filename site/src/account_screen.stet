// A user's own account.
import editing { Draft }
import widgets/toasts
import ../../src/account { UserName }
import ./layout { Field, Layout }

view AccountScreen() at "/account" in Layout {
  live profile = await Server.account.profile()
  var is_changed = false

  <title>"Your account"</title>
  <header>
    <hgroup><h1>"Your account"</h1><p>"Your role: {@profile.role.name}"</p></hgroup>
    <button on.click={Server.sign_out("/")}>"Sign out"</button>
  </header>
  <NameForm name={@profile.name}/>
  <form
    class="card compact"
    on.submit={
      @is_changed = false
      await Server.account.change_password(form)
      form.reset()
      @is_changed = true
    }
  >
    <Field
      label="Current password"
      name="old_password"
      type="password"
      required
      autocomplete="current-password"
    />
    <Field
      label="New password"
      name="new_password"
      type="password"
      required
      autocomplete="new-password"
    />
    <button class="primary">"Change password"</button>
    <p role="status">
      if @is_changed { "Your password has been changed." }
    </p>
  </form>
}

view NameForm(name: UserName) {
  var draft = Draft.of(name)

  <form
    class="card compact"
    edits={edit @draft}
    key={1}
    on.submit={
      await Server.account.set_name(form)
      toasts.show("Name saved", kind: :success)
    }
  >
    <Field label="Your name, as the team sees it" value={edit @draft} required autocomplete="name"/>
    <button>"Save name"</button>
  </form>
}
