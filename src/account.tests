import test_tabs { css, open_tab }
import server/scenarios { anonymous }
import ./helpers {
  address_of, head_buyer, joined, sign_in_by_form, signed_in, take_name, verdict_on, voted_on,
}
import ./main { play }
import ./people

test "signing in takes the right password, which its owner can change" with scenarios, test_tabs {
  play(() => {
    (_, tab) = (joined("ann"), open_tab("/"))
    sign_in_by_form(tab, "ann", "a-wrong-one")
    expect tab.is_visible("Those details don't match an account.")
    sign_in_by_form(tab, "ann", "a-password")
    tab.visit("/account")
    tab.type("Current password", "a-password")
    tab.type("New password", "another-password")
    tab.click("Change password")
    expect tab.is_visible("Your password has been changed.")
  })
}

test "a request to join without an invitation is refused, and makes no account" with scenarios {
  play(() => {
    code = each(none, some(Text("")))
    expect anonymous().send(Server.account.join("bo", address_of("bo"), "a-password", code)) fails e
      and e.kind is :forbidden
      and e.message == "You need an invitation to join."
    expect anonymous().send(Server.account.sign_in(address_of("bo"), "a-password")) fails _
  })
}

test "a visitor is offered a sign-in, and no way to create an account" with scenarios, test_tabs {
  play(() => {
    tab = open_tab("/")
    expect tab.texts(css(".sign-in :is(button, a)")) == ["Sign in", "Forgot your password?"]
  })
}

test "an unknown address says so, and links to the samples" with scenarios, test_tabs {
  play(() => {
    tab = joined("Ali").open_tab("/nowhere")
    expect tab.is_visible("There's nothing at this address.")
    tab.click("Go to the samples")
    expect tab.address() == "/" and tab.is_visible("Will it sell?")
  })
}

test "the first admin can give themselves a real name" with scenarios, test_tabs {
  play(() => {
    admin = signed_in("admin")
    tab = admin.open_tab("/account")
    tab.type("Your name", "Gül Işık")
    tab.click("Change name")
    expect admin.send(Server.account.me()).name == "Gül Işık"
  })
}

test "nobody can pass off their vote or their close as a colleague's" with scenarios {
  play(() => {
    (hale, ali, can) = (head_buyer(), joined("Ali"), joined("Can"))
    coat = voted_on(hale, "Coat", [ali], [can])
    _ = ali.post_call(Server.account.rename(Edit.of("Ali", "Can")))
    _ = hale.post_call(Server.account.rename(Edit.of("Hale", "Admin")))
    verdict = verdict_on(can, coat)
    expect verdict.votes.map(it => "{it.name} {it.choice.name}") == ["Ali yes", "Can no"]
    expect verdict.closed_by == "Hale"
  })
}

test "someone who picks a colleague's name is told so, in Turkish too" with scenarios, test_tabs {
  play(() => {
    (_, tab) = (joined("Can"), joined("Ali").open_tab("/account?lang=tr"))
    tab.type("Adınız", "CAN")
    tab.click("Adı değiştir")
    expect tab.is_visible("Bu adı başkası kullanıyor. Soyadı ya da baş harf ekleyin.")
    expect tab.value("Adınız") == "CAN"
  })
}

test "someone who picks a name that isn't allowed is told what is, in Turkish too"
    with scenarios, test_tabs {
  play(() => {
    tab = joined("Can").open_tab("/account?lang=tr")
    tab.type("Adınız", "Can (siz)")
    tab.click("Adı değiştir")
    expect tab.is_visible(
      "Bir adda yalnızca harf, rakam, boşluk, nokta, kısa çizgi ve kesme işareti olabilir. En az bir harf gerekir."
    )
  })
}

const taken = "Someone else has that name. Add a surname or an initial."
const not_allowed = "A name can only have letters, digits, spaces, full stops, hyphens and apostrophes, and needs at least one letter."

test "a name that could pass for a colleague's is refused, for oneself or in an invitation"
    with scenarios {
  play(() => {
    (hale, ali, ece) = (head_buyer(), joined("Ali"), joined("Ece"))
    take_name(ali, "Ali Kaya")
    refusals: List<(UserName, Text)> = [
      ("AliKaya", taken), ("ali-kaya", taken), ("Ali Kaya.", taken), ("Ali Ka\u{200a}ya", taken),
      ("Ali Kaya\u{2800}", not_allowed), ("Ali Kaya\u{fffc}", not_allowed),
      ("Ali Kaya\u{fff9}", not_allowed), ("\u{202e}ayaK ilA", not_allowed),
      ("\u{3164}", not_allowed), ("Can (now Ali)", not_allowed), ("Can (şimdi Ali)", not_allowed),
      ("Can (you)", not_allowed),
    ]
    for (name, why) in refusals {
      expect take_name(ece, name) fails e and e.message == why
      expect hale.send(Server.people.invite(name, "new@example.com", :member)) fails e
        and e.message == why
    }

    expect hale.send(Server.people.list()).map(it => it.name).sorted()
      == ["Admin", "Ali Kaya", "Ece", "Hale"]
    allowed: List<UserName> = [
      "Ayşe-Nur Öztürk", "Ali K.", "Ali Kaya 2", "O'Neil", "O’Brien", "Мария",
    ]
    for name in allowed { expect take_name(ece, name) succeeds }
    expect take_name(ali, "ALİ KAYA") succeeds
  })
}
