// A user's own account.
import ./layout { Field, Shell }
import ../../src/account

view AccountScreen() at "/account" in Shell {
  live me = await Server.account.me()
  var is_changed = false

  <title>"Your account"</title>
  <hgroup>
    <h1>"Your account"</h1>
    <p role="status">"Your entries are signed {@me.name}."</p>
  </hgroup>
  if @me.may_give_name { <NameForm/> }
  <form
    class="card short-form"
    on.submit={
      @is_changed = false
      await Server.account.change_password(form)
      form.reset()
      @is_changed = true
    }
  >
    <Field
      label="Current password"
      name="old_password"
      type="password"
      required
      autocomplete="current-password"
    />
    <Field
      label="New password"
      name="new_password"
      type="password"
      required
      autocomplete="new-password"
    />
    <button class="primary">"Change password"</button>
    <p role="status">
      if @is_changed { "Your password has been changed." }
    </p>
  </form>
}

view NameForm() {
  <form class="card short-form" on.submit={await Server.account.give_name(form)}>
    <Field label="Your name" name="name" required autocomplete="name"/>
    <p class="muted">"You can give it only once. Your earlier entries will show it too."</p>
    <button class="primary">"Save name"</button>
  </form>
}

pub view NameReminder() {
  live me = Server.account.me()

  if @me?.may_give_name == true {
    <p class="alert warning">
      <span>
        "Your entries are signed “Manager” until you " <a href="/account">"give your name"</a> "."
      </span>
    </p>
  }
}
