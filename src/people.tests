import tasks
import test_tabs { css, open_tab }
import server/scenarios { TestClient, anonymous, checkpoint, kill, start, wait }
import ./helpers {
  address_of, column, follow_link, head_buyer, id_of, invited, joined, mailed_code, send_invitation,
  signed_in,
}
import ./main { play }
import ./people
import ./reset
import ./roles { Role }

fn forgot_password(name: Str) -> Text {
  wait(11m, jumps: 2)  // An address is mailed at most one link in ten minutes.
  since = checkpoint()
  anonymous().send(Server.reset.send_link(address_of(name)))
  mailed_code(name, since)
}

fn lets_in(code: Text) -> Bool {
  _ = follow_link(code) catch refusal {
    expect refusal.code == "bad-link"
    return false
  }

  true
}

fn names_listed(staff: TestClient) -> List<Text> {
  staff.send(Server.people.list()).map(it => it.name).sorted()
}

test "an admin invites someone as a head buyer, demotes them, and disables them"
    with scenarios, test_tabs {
  play(() => {
    (office, since) = (signed_in("admin").open_tab("/desk"), checkpoint())
    office.click("People")
    office.type("Their name", "ann")
    office.type("Their email", "ann@example.com")
    office.type("Their role", "buyer")
    office.click("Invite")
    anonymous().send(Server.reset.set_password(mailed_code("ann", since), "a-password"))

    ann = signed_in("ann")
    expect ann.send(Server.people.list()).size == 2
    office.click("Manage ann@example.com")
    office.click("Change role to Team member")
    expect ann.send(Server.people.list()) fails e and e.kind is :forbidden
    office.click("Manage ann@example.com")
    office.click("Disable")
    expect column(office, 2) == ["Admin", "Team member"]
      and column(office, 3) == ["Active", "Disabled"]
    expect ann.send(Server.people.list()) fails e and e.kind is :signed_out
  })
}

test "a head buyer withdraws an invitation, and disables and enables a team member"
    with scenarios, test_tabs {
  play(() => {
    (hale, _) = (head_buyer(), joined("Ali"))
    _ = send_invitation(hale, "Nur")
    tab = hale.open_tab("/people")
    tab.click("Manage nur@example.com")
    tab.click("Withdraw the invitation")
    expect tab.texts(css(".person b")) == ["Admin", "Ali", "Hale"]
    expect hale.send(Server.people.invite("Nur", "other@example.com", :member)) succeeds

    for (label, status) in [("Disable", "Disabled"), ("Enable", "Active")] {
      tab.click("Manage ali@example.com")
      tab.click(label)
      expect column(tab, 3)[1] == status
    }

    expect signed_in("Ali").send(Server.account.me()).name == "Ali"
  })
}

test "a head buyer can't give a role, or change their equals or an admin" with scenarios {
  play(() => {
    ((ann, _), _) = (invited("ann", :buyer), invited("bo", :buyer))
    inviting = Server.people.invite("cy", "cy@example.com", :buyer)
    expect ann.send(inviting) fails e and e.kind is :forbidden
    for person in ann.send(Server.people.list()) {
      expect ann.send(Server.people.set_disabled(person.id, true)) fails e and e.kind is :forbidden
    }
  })
}

test "an admin can disable another, even the first, but not themselves" with scenarios {
  play(() => {
    ((ann, ann_id), first) = (invited("ann", :admin), signed_in("admin"))
    ann.send(Server.people.set_disabled(id_of(ann, "admin"), true))
    expect first.send(Server.people.list()) fails e and e.kind is :signed_out
    expect ann.send(Server.people.set_disabled(ann_id, true)) fails e and e.kind is :forbidden
  })
}

test "an invitation needs a name of its own, which it keeps if it's sent again" with scenarios {
  play(() => {
    admin = signed_in("admin")
    for _ in 0..2 {
      admin.send(Server.people.invite("Ayşe", "ayse@example.com", :member))
    }

    namesake = Server.people.invite("AYŞE", "other@example.com", :member)
    expect admin.send(namesake) fails e and e.message.starts_with("Someone else has that name.")
    expect admin.send(Server.people.list()).size == 2

    admin.send(Server.people.withdraw(id_of(admin, "ayse")))
    admin.send(namesake)
  })
}

test "a new ADMIN_EMAIL adds another admin, under another name" with scenarios {
  play(() => {
    start(["ADMIN_EMAIL=second@example.com"])
    expect signed_in("second").send(Server.people.list()).map(it => it.name) == ["Admin", "Admin 2"]
  })
}

test "a team member who follows a link to the People screen is turned away in Turkish"
    with scenarios, test_tabs {
  play(() => {
    tab = invited("Ali").0.open_tab("/people?lang=tr")
    expect tab.texts(css("h1")) == ["Bunu yapma yetkiniz yok."]
  })
}

// ## Invitations that end with their sender

test "a disabled admin can't come back by an invitation that they sent" with scenarios {
  play(() => {
    (admin, (deniz, deniz_id)) = (signed_in("admin"), invited("Deniz", :admin))
    invitation = send_invitation(deniz, "Derya", :admin)
    follow_link(send_invitation(deniz, "Nur"))
    links = [invitation, forgot_password("Derya")]

    for is_disabled in [true, false] {
      admin.send(Server.people.set_disabled(deniz_id, is_disabled))
      for link in links { expect not lets_in(link) }
      expect names_listed(admin) == ["Admin", "Deniz", "Nur"]
      expect signed_in("Nur").send(Server.account.me()).name == "Nur"
    }

    new_link = send_invitation(admin, "Derya", :admin)
    for link in links { expect not lets_in(link) }
    expect lets_in(new_link) and signed_in("Derya").send(Server.account.me()).is_admin
  })
}

test "an invitation belongs to whoever last sent it, and outlasts a promotion but not a demotion"
    with scenarios, test_tabs {
  play(() => {
    (admin, (hale, hale_id)) = (signed_in("admin"), invited("Hale", :buyer))
    (selins_link, _) = (send_invitation(hale, "Selin"), send_invitation(hale, "Nur"))
    nurs_link = send_invitation(admin, "Nur")
    for role in [Role.buyer, :admin] {
      admin.send(Server.people.set_role(hale_id, role))
      expect admin.open_tab("/people").texts(css(".person b, .sender"))
        == ["Admin", "Hale", "Nur", "Invited by Admin", "Selin", "Invited by Hale"]
    }

    admin.send(Server.people.set_role(hale_id, :buyer))
    expect admin.open_tab("/people?lang=tr").texts(css(".person b, .sender"))
      == ["Admin", "Hale", "Nur", "Davet eden: Admin"]
    expect not lets_in(selins_link) and lets_in(nurs_link)
  })
}

test "an invitation that was put on hold ends with its sender too" with scenarios {
  play(() => {
    (admin, (deniz, deniz_id)) = (signed_in("admin"), invited("Deniz", :admin))
    _ = send_invitation(deniz, "Derya", :admin)
    deniz.send(Server.people.set_disabled(id_of(deniz, "Derya"), true))
    admin.send(Server.people.set_disabled(deniz_id, true))
    expect names_listed(admin) == ["Admin", "Deniz"]
  })
}

test "when an invitation and a join race their sender's removal, nothing is left waiting"
    with scenarios {
  play(() => {
    (admin, (deniz, deniz_id)) = (signed_in("admin"), invited("Deniz", :admin))
    link = send_invitation(deniz, "Nur")
    removal =
      each(Server.people.set_disabled(deniz_id, true), Server.people.set_role(deniz_id, :member))
    replies = simulate(only: [], () => {
      tasks.map_index(3, i => match i {
        0 => anonymous().post_call(Server.reset.set_password(link, "a-password"))
        1 => deniz.post_call(Server.people.invite("Derya", address_of("Derya"), :admin))
        else => admin.post_call(removal)
      })
    })

    expect replies[2].status() == 200
    newcomers: List<Text> = if replies[0].status() == 200 { ["Nur"] } else { [] }
    expect names_listed(admin) == ["Admin", "Deniz"] + newcomers
  })
}

type Sender = deniz | hale
type Guest = derya | nur | selin  // Derya is invited as an admin, and the others as team members.

type Step =
  | invite(Sender, Guest)
  | forget_password(Guest)
  | join(Guest)
  | give_role(Sender, Role)
  | disable(Sender)
  | enable(Sender)
  | crash

type Steps = List<Step> where it.size <= 12

data Account { id: Text, role: Role, is_disabled: Bool = false }
data Waiting { sender: Sender, latest_link: Text }

// Takes each step in the server, and in a plain model of NOTES.md's rules for invitations.
data Office {
  admin: TestClient,
  senders: List<Account>,
  waiting: Map<Guest, Waiting> = Map(),
  joined: Set<Guest> = Set(),
  links: List<Text> = [],
}

fn Office.take_step(edit self, step: Step) {
  match step {
    :invite(sender, guest) => {
      (role, needed) = if guest is :derya { (Role.admin, Role.admin) } else { (:member, :buyer) }
      Account { role: held, is_disabled, .. } = @senders[Int(sender)]
      if is_disabled or held.rank() < needed.rank() or @joined.has(guest) { return }
      @note_link(guest, sender, send_invitation(signed_in(sender.name), guest.name, role))
    }
    :forget_password(guest) => {
      sender = @waiting.get(guest)?.sender else return
      @note_link(guest, sender, forgot_password(guest.name))
    }
    :join(guest) => {
      invitation = @waiting.swap_remove(guest) else return
      expect lets_in(invitation.latest_link)
      @joined.add(guest)
    }
    :give_role(sender, role) => {
      @admin.send(Server.people.set_role(@senders[Int(sender)].id, role))
      if role.rank() < @senders[Int(sender)].role.rank() { @end_invitations(sender) }
      @senders[Int(sender)].role = role
    }
    :disable(sender) | :enable(sender) => {
      @admin.send(Server.people.set_disabled(@senders[Int(sender)].id, step is :disable(_)))
      if step is :disable(_) { @end_invitations(sender) }
      @senders[Int(sender)].is_disabled = step is :disable(_)
    }
    :crash => {
      kill()
      start([])
    }
  }
}

fn Office.note_link(edit self, guest: Guest, sender: Sender, link: Text) {
  @waiting[guest] = Waiting { sender, latest_link: link }
  @links.push(link)
}

fn Office.end_invitations(edit self, sender: Sender) {
  @waiting.retain((_, invitation) => invitation.sender != sender)
}

fn Office.check_people(self) {
  everyone = @admin.send(Server.people.list())
  for guest in Guest.all {
    listed = everyone.first_where(it => it.name == guest.name)
    expect (listed?.is_invited == true) == @waiting.has(guest)
    expect (listed?.is_invited == false) == @joined.has(guest)
    expect listed?.invited_by == @waiting.get(guest).map(it => Text(it.sender.name))
  }
}

// Deniz is an admin who has invited Derya, and Hale is a head buyer who has invited Nur.
fn play_out(steps: [Step]) {
  play(() => {
    senders = [(Sender.deniz, Role.admin), (Sender.hale, Role.buyer)].map(
      ((sender, role)) => Account { id: invited(sender.name, role).1, role }
    )

    var office = Office { admin: signed_in("admin"), senders }
    opening: List<Step> = [:invite(:deniz, :derya), :invite(:hale, :nur)]
    for step in opening + steps {
      office.take_step(step)
      office.check_people()
    }

    for link in office.links {
      expect lets_in(link) == office.waiting.any((_, it) => it.latest_link == link)
    }
  })
}

test "a link lets someone in just while its sender has kept their access" (steps: Steps)
    with scenarios {
  set_time_limit(5m)
  play_out(steps)
}

// A scene is only given a few drawn inputs, unless the tests are thorough.
test "after any two steps, a link works just if its sender has kept their access" with scenarios {
  set_time_limit(5m)
  steps: List<Step> = [
    :invite(:hale, :nur), :invite(:deniz, :nur), :forget_password(:nur), :join(:nur),
    :give_role(:hale, :member), :give_role(:hale, :buyer), :give_role(:hale, :admin),
    :disable(:hale), :enable(:hale),
  ]
  play_out([steps[each(0..steps.size)], steps[each(0..steps.size)]])
}
