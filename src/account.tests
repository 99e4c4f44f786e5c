import test_tabs { BrowserTab, css, open_tab }
import server/scenarios { anonymous }
import ./colleagues
import ./helpers { fill_in_slip, teacher }
import ./main { play }

fn sign_in_by_form(tab: BrowserTab, password: Str) {
  tab.type("Username or email", "teacher@example.com")
  tab.type("Password", password)
  tab.click("Sign in")
}

test "signing in takes the right password, which its owner can change" with scenarios, test_tabs {
  play(() => {
    tab = open_tab("/account")
    sign_in_by_form(tab, "a-wrong-one")
    expect tab.is_visible("Those details don't match an account.")
    sign_in_by_form(tab, "a-password")
    tab.type("Current password", "a-password")
    tab.type("New password", "another-password")
    tab.click("Change password")
    expect tab.is_visible("Your password has been changed.")
    tab.click("Sign out")
    sign_in_by_form(tab, "another-password")
    expect tab.is_visible("Sign out")
  })
}

test "a slip signs its owner in, and survives their typing mistakes" with scenarios, test_tabs {
  play(() => {
    code = teacher().send(Server.colleagues.invite("lee", :substitute))
    tab = open_tab("/")
    tab.click("I have a sign-in slip")
    fill_in_slip(tab, "lee", "aaaa-bbbb-cccc-dddd")
    expect tab.has_text(css("form"), "That code is mistyped, used or out of date.")
    fill_in_slip(tab, "lea", code)
    expect tab.has_text(css("form"), "That isn't the username on your slip.")
    fill_in_slip(tab, "Lee ", code.upper_ascii())
    expect tab.is_visible("Sign out")
    expect anonymous().send(Server.account.use_slip("lee", code, "another-password")) fails _
  })
}
