// Sign-in slips, to print and hand out.
import browser
import widgets/dialog

pub data Slip { name: Text, key username: Text, code: Text }

// The server keeps only a hash of each code, so a stray click outside mustn't close this.
pub view SlipSheet(slips: List<Slip>, on.close) {
  var address = browser.window.location.host

  <dialog.AlertDialog class="sheet-of-slips" aria-label="Sign-in slips" on.close={on.close()}>
    <header>
      <div>
        <h2>"Sign-in slips"</h2>
        <p class="small-print">
          "Print or copy these now, since they're shown only once. Each works for a week."
        </p>
      </div>
      <button class="primary" on.click={Window.print()}>"Print"</button>
      <button on.click={on.close()}>"Done"</button>
    </header>
    <ul>
      for slip in slips {
        <li>
          <h3>{slip.name}</h3>
          <p>"Go to " <b>{@address}</b> " and choose “I have a sign-in slip”."</p>
          <dl>
            <dt>"Username"</dt>
            <dd class="username">{slip.username}</dd>
            <dt>"Code"</dt>
            <dd class="code">{slip.code}</dd>
          </dl>
        </li>
      }
    </ul>
  </dialog.AlertDialog>
}
