import test_tabs { open_tab }
import server/scenarios
import ./helpers { coordinator, invited, sign_in_by_form }
import ./main { play }

test "signing in takes the right password, which its owner can change" with scenarios, test_tabs {
  play(() => {
    (_, tab) = (invited("ann"), open_tab("/"))
    sign_in_by_form(tab, "ann", "a-wrong-one")
    expect tab.is_visible("Those details don't match an account.")
    sign_in_by_form(tab, "ann", "a-password")
    tab.visit("/account")
    tab.type("Current password", "a-password")
    tab.type("New password", "another-password")
    tab.click("Change password")
    expect tab.is_visible("Your password has been changed.")
  })
}

test "signing out clears every tab" with scenarios, test_tabs {
  play(() => {
    tab = open_tab("/account")
    sign_in_by_form(tab, "nadia", "a-password")
    open_tab("/account").click("Sign out")
    expect tab.is_visible("Sign in") and not tab.is_visible("Change password")
  })
}

test "the first coordinator gives their real name" with scenarios, test_tabs {
  play(() => {
    tab = coordinator().open_tab("/account")
    tab.type("Your name", "Nadia Soomro")
    tab.click("Change name")
    expect tab.is_visible("Your account, Nadia Soomro")
  })
}
