// A user's own account.
import ../../src/account
import ../../src/profile
import ./layout { Field, Shell }
import ./profile_form { ProfileForm }

view AccountScreen() at "/account" in Shell {
  live saved = await Server.profile.mine()

  <title>"Your account"</title>
  <h1>"Your account"</h1>
  <div class="columns">
    <ProfileForm saved={@saved}/>
    <PasswordForm/>
  </div>
}

view PasswordForm() {
  var is_changed = false

  <form
    class="card"
    on.submit={
      @is_changed = false
      await Server.account.change_password(form)
      form.reset()
      @is_changed = true
    }
  >
    <h2>"Password"</h2>
    <Field
      label="Current password"
      name="old_password"
      type="password"
      required
      autocomplete="current-password"
    />
    <Field
      label="New password"
      name="new_password"
      type="password"
      required
      autocomplete="new-password"
    />
    <button class="primary">"Change password"</button>
    <p role="status">
      if @is_changed { "Your password has been changed." }
    </p>
  </form>
}
