// Signing in and joining. Either one loads the page afresh, at the same address.
import calls
import ../../share/joining { anyone_may_join }
import ../../src/account
import ../../src/company
import ./layout { Field }

// What a visitor sees.
pub view Welcome() {
  live company = Server.company.details()

  <main class="welcome">
    <div class="welcome-pitch">
      <Rooftops/>
      <h1>{@company?.name else ""}</h1>
      <p>"Choose the work that you want, see what it comes to, and approve every change first."</p>
    </div>
    <SignInForm/>
  </main>
}

view Rooftops() {
  <svg class="rooftops" viewBox="0 0 320 130" aria-hidden="true">
    <circle class="sun" cx="262" cy="30" r="18"/>
    <path class="wall" d="M196 84h100v46H196z"/>
    <path class="far-roof" d="M186 86l26-34h68l26 34z"/>
    <path class="far-roof" d="M138 22h16v40h-16z"/>
    <path class="wall" d="M36 74l70-52 70 52v56H36z"/>
    <path class="roof" d="M14 78L106 8l92 70-9 11-83-63-83 63z"/>
    <path class="far-roof" d="M94 92h24v38H94zM54 92h22v20H54zM136 92h22v20h-22z"/>
    <path class="far-roof" d="M216 98h20v16h-20zM256 98h20v16h-20z"/>
    <circle class="sun" cx="106" cy="60" r="9"/>
  </svg>
}

view SignInForm() {
  var is_joining = false

  <div class="card stack sign-in">
    <h2>"Welcome"</h2>
    if @is_joining {
      <JoinForm/>
    } else {
      <form on.submit={await Server.account.sign_in(form)}>
        <Field label="Email" name="email" type="email" required autocomplete="username"/>
        <Field
          label="Password"
          name="password"
          type="password"
          required
          autocomplete="current-password"
        />
        <button class="primary">"Sign in"</button>
        // This loads a new page, so that SignInAgain doesn't stay over it.
        <a href="/forgot-password" rel="external">"Forgot your password?"</a>
      </form>
    }
    if anyone_may_join {
      <button on.click={@is_joining = not @is_joining}>
        if @is_joining { "Back" } else { "Create an account" }
      </button>
    }
  </div>
}

// The server first answers by mailing a code. The form is then sent again with that.
view JoinForm() {
  var needs_code = false

  action join(name: account.UserName, email: Text, password: Text, code: Text?) {
    skip if running

    await Server.account.join(name, email, password, code) catch error {
      if error.kind is :uncertain and code is not none {
        fail calls.invalid("Your account may have been created. If you can't sign in, try again.")
      }

      fail error
    }

    if code is none { @needs_code = true }
  }

  <form on.submit={join(form)}>
    <Field
      label="Email"
      name="email"
      type="email"
      required
      readonly={@needs_code}
      autocomplete="username"
      autofocus
    />
    <Field label="Name" name="name" required autocomplete="name"/>
    <Field label="Password" name="password" type="password" required autocomplete="new-password"/>
    <fieldset name="code">
      if @needs_code {
        <p role="status">"We've emailed you a code."</p>
        <Field label="Code" name="code" required autocomplete="one-time-code" autofocus/>
      }
    </fieldset>
    <button class="primary">"Join"</button>
  </form>
}

// For a session that ends while a screen is open. The same member signs in with no reload.
pub view SignInAgain() {
  // Escape does nothing, since there's no screen to go back to.
  <dialog aria-label="Sign in again" class="sign-in-again" on.cancel={}>
    <SignInForm/>

    // This follows the form so that it doesn't get the focus, where a typed space would press it.
    <div class="row">
      <p>"Your session has ended."</p>
      <button class="end" on.click={Nav.reload()}>"Continue as a visitor"</button>
    </div>
  </dialog>
}
