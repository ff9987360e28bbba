// A user's own account.
import ../../src/account
import ./fields { Field, FormButtons }
import ./layout { Shell }
import ./typed { Typed }

view AccountScreen() at "/account" in Shell {
  var is_changed = false

  <title>"Your account"</title>
  <h1>"Your account"</h1>
  <form
    class="card slim"
    on.submit={
      @is_changed = false
      await Server.account.change_password(form)
      form.reset()
      @is_changed = true
    }
  >
    <Field
      label="Current password"
      name="old_password"
      type="password"
      required
      autocomplete="current-password"
    />
    <Field
      label="New password"
      name="new_password"
      type="password"
      required
      autocomplete="new-password"
    />
    <button class="primary">"Change password"</button>
    <p role="status">
      if @is_changed { "Your password has been changed." }
    </p>
  </form>
  <AddressForm/>
}

// The server first answers by mailing a code. The form is then sent again with that.
view AddressForm() {
  var needs_code = false
  var changed_to: Text? = none

  fn change(email: Text, password: Text, code: Text?) {
    @changed_to = none
    await Server.account.change_email(email, password, code)
    @needs_code = code is none
    if code is not none { @changed_to = email }
  }

  <form
    class="card slim"
    on.submit={
      await change(form)
      if not @needs_code { form.reset() }
    }
  >
    <Field
      label="New email address"
      name="email"
      type="email"
      required
      readonly={@needs_code}
      autocomplete="email"
    />
    <Field
      label="Your password"
      name="password"
      type="password"
      required
      autocomplete="current-password"
    />
    <fieldset name="code">
      if @needs_code {
        <p role="status">
          "We've emailed a code to that address. Nothing changes until you enter it."
        </p>
        <Field label="Code" name="code" required autocomplete="one-time-code" autofocus/>
      }
    </fieldset>
    if @needs_code {
      <FormButtons label="Change address" on.cancel={@needs_code = false}/>
    } else {
      <button class="primary">"Send a code"</button>
    }
    <p role="status">
      if @changed_to is some(email) { "You now sign in as " <Typed text={email}/> "." }
    </p>
  </form>
}
