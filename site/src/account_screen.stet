// A user's own account.
import ../../src/account
import ../../src/updates
import ./layout { Field, Shell }

view AccountScreen() at "/account" in Shell {
  live is_mail_on = await Server.updates.is_mail_on()
  var is_changed = false

  <title>"Your account"</title>
  <main class="flow narrow">
    <h1>"Your account"</h1>
    <MailSwitch is_on={@is_mail_on}/>
    <form
      class="card"
      on.submit={
        @is_changed = false
        await Server.account.change_password(form)
        form.reset()
        @is_changed = true
      }
    >
      <Field
        label="Current password"
        name="old_password"
        type="password"
        required
        autocomplete="current-password"
      />
      <Field
        label="New password"
        name="new_password"
        type="password"
        required
        autocomplete="new-password"
      />
      <button class="primary">"Change password"</button>
      <p role="status">
        if @is_changed { "Your password has been changed." }
      </p>
    </form>
  </main>
}

view MailSwitch(is_on: Bool) {
  <div class="card stack">
    <label>
      <input
        type="checkbox"
        role="switch"
        checked={Server.updates.set_mail.pending.last()?.args.is_on else is_on}
        on.change={Server.updates.set_mail(checked)}
      />
      "Email me my updates"
    </label>
    <p class="muted">
      "A mail comes ten minutes after an update, with any that you haven't read. Codes and password links are always sent."
    </p>
  </div>
}
