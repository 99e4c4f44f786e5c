import test_tabs { BrowserTab, css, open_tab }
import server/scenarios { TestClient, anonymous, as_user }
import ./colleagues
import ./main { play }

pub fn teacher() -> TestClient { signed_in("teacher@example.com") }

pub fn signed_in(username: Str) -> TestClient {
  as_user(username)
    .with_login(anonymous().post_call(Server.account.sign_in(username, "a-password")))
}

// Chooses a password with a slip's code, and signs in.
pub fn with_slip(username: Str, code: Str) -> TestClient {
  anonymous().send(Server.account.use_slip(username, code, "a-password"))
  signed_in(username)
}

pub fn fill_in_slip(tab: BrowserTab, username: Str, code: Str) {
  tab.type("Username", username)
  tab.type("Code", code)
  tab.type("Choose a password", "a-password")
  tab.click("Set my password")
}

fn sign_in_by_form(tab: BrowserTab, password: Str) {
  tab.type("Username or email", "teacher@example.com")
  tab.type("Password", password)
  tab.click("Sign in")
}

test "signing in takes the right password, which its owner can change" with scenarios, test_tabs {
  play(() => {
    tab = open_tab("/account")
    sign_in_by_form(tab, "a-wrong-one")
    expect tab.is_visible("Those details don't match an account.")
    sign_in_by_form(tab, "a-password")
    tab.type("Current password", "a-password")
    tab.type("New password", "another-password")
    tab.click("Change password")
    expect tab.is_visible("Your password has been changed.")
    tab.click("Sign out")
    sign_in_by_form(tab, "another-password")
    expect tab.is_visible("Sign out")
  })
}

test "a slip signs its owner in, and survives their typing mistakes" with scenarios, test_tabs {
  play(() => {
    code = teacher().send(Server.colleagues.invite("lee", :substitute))
    tab = open_tab("/")
    tab.click("I have a sign-in slip")
    fill_in_slip(tab, "lee", "aaaa-bbbb-cccc-dddd")
    expect tab.has_text(css("form"), "That code is mistyped, used or out of date.")
    fill_in_slip(tab, "lea", code)
    expect tab.has_text(css("form"), "That isn't the username on your slip.")
    fill_in_slip(tab, "Lee ", code.upper_ascii())
    expect tab.is_visible("Sign out")
    expect anonymous().send(Server.account.use_slip("lee", code, "another-password")) fails _
  })
}
