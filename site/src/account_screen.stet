// A user's own account.
import editing { Draft }
import messages { translate }
import widgets/toasts
import ../../src/account { UserName }
import ./layout { Field, Shell }

view AccountScreen() at "/account" in Shell {
  live me = await Server.account.me()

  <title>{translate("Your account")}</title>
  <h1>{translate("Your account")}</h1>
  <div class="columns">
    <NameForm name={@me.name}/>
    <PasswordForm/>
  </div>
}

view NameForm(name: UserName) {
  var typed = Draft.of(name)

  <form
    class="card"
    edits={edit @typed}
    key={1}
    on.submit={
      await Server.account.rename(form)
      toasts.show(translate("Your name has been changed."), kind: :success)
    }
  >
    <Field label={translate("Your name")} value={edit @typed} required autocomplete="name"/>
    <p class="muted">{translate("The team sees this beside your votes, once they've closed.")}</p>
    <footer><button>{translate("Change name")}</button></footer>
  </form>
}

view PasswordForm() {
  <form
    class="card"
    on.submit={
      await Server.account.change_password(form)
      form.reset()
      toasts.show(translate("Your password has been changed."), kind: :success)
    }
  >
    <Field
      label={translate("Current password")}
      name="old_password"
      type="password"
      required
      autocomplete="current-password"
    />
    <Field
      label={translate("New password")}
      name="new_password"
      type="password"
      required
      autocomplete="new-password"
    />
    <footer><button>{translate("Change password")}</button></footer>
  </form>
}
