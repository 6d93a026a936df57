import calls { ExportCall }
import tasks
import test_tabs { open_tab }
import server/scenarios { TestClient, anonymous, checkpoint, kill, start, wait }
import ./account { mailed_code, signed_in }
import ./factory { race, refusal }
import ./main { play }
import ./people
import ./reset
import ./roles { Role }

// Returns someone whom the admin has invited, and their account's id.
pub fn invited(name: Str, role: Role = :operator) -> (TestClient, Text) {
  (admin, since) = (signed_in("admin"), checkpoint())
  admin.send(Server.people.invite(name, "{name}@example.com", role))
  anonymous().send(Server.reset.set_password(mailed_code(name, since), "a-password"))
  (signed_in(name), id_of(admin, name))
}

fn id_of(staff: TestClient, name: Str) -> Text {
  everyone = staff.send(Server.people.list())
  copy (everyone.first_where(it => it.email == "{name}@example.com") else panic("not listed")).id
}

test "an admin invites someone as a manager, demotes them, and disables them"
    with scenarios, test_tabs {
  play(() => {
    (office, since) = (signed_in("admin").open_tab("/account"), checkpoint())
    office.click("People")
    office.type("Their name", "ann")
    office.type("Their email", "ann@example.com")
    office.type("Their role", "Quality manager")
    office.click("Invite")
    anonymous().send(Server.reset.set_password(mailed_code("ann", since), "a-password"))

    ann = signed_in("ann")
    expect ann.send(Server.people.list()).size == 2
    office.click("Change ann@example.com")
    office.click("Make operator")
    expect ann.send(Server.people.list()) fails e and e.kind is :forbidden
    office.click("Change ann@example.com")
    office.click("Disable")
    expect ann.send(Server.people.list()) fails e and e.kind is :signed_out
  })
}

test "a manager can't give a role, or change their equals or an admin" with scenarios {
  play(() => {
    ((ann, _), _) = (invited("ann", :manager), invited("bo", :manager))
    inviting = Server.people.invite("cy", "cy@example.com", :manager)
    expect ann.send(inviting) fails e and e.kind is :forbidden
    for person in ann.send(Server.people.list()) {
      expect ann.send(Server.people.set_disabled(person.id, true)) fails e and e.kind is :forbidden
    }
  })
}

test "an admin can disable another, even the first, but not themselves" with scenarios {
  play(() => {
    ((ann, ann_id), first) = (invited("ann", :admin), signed_in("admin"))
    ann.send(Server.people.set_disabled(id_of(ann, "admin"), true))
    expect first.send(Server.people.list()) fails e and e.kind is :signed_out
    expect ann.send(Server.people.set_disabled(ann_id, true)) fails e and e.kind is :forbidden
  })
}

test "a manager can't take away a role by inviting someone again" with scenarios {
  play(() => {
    (admin, (mia, _)) = (signed_in("admin"), invited("mia", :manager))
    admin.send(Server.people.invite("ivy", "ivy@example.com", :investigator))
    inviting = Server.people.invite("ivy", "ivy@example.com", :operator)
    expect mia.send(inviting) fails e and e.kind is :forbidden
    expect admin.send(Server.people.list()).map(it => it.role) == [:admin, :manager, :investigator]

    admin.send(inviting)
    mia.send(inviting)
    expect admin.send(Server.people.list()).map(it => it.role) == [:admin, :manager, :operator]
  })
}

// ## Whose name a signature is

fn inviting(name: Str, address: Str) -> ExportCall<()> {
  Server.people.invite(name, "{address}@example.com", :operator)
}

test "nobody is invited under a name that another account has" with scenarios {
  play(() => {
    ((mia, _), (_, ian_id)) = (invited("mia", :manager), invited("ian", :investigator))
    for is_disabled in [false, true] {
      mia.send(Server.people.set_disabled(ian_id, is_disabled))
      for name in ["Ian", " ian ", "I\u{200b}an"] {
        expect refusal(mia, inviting(name, "second")).starts_with("Another account is called ian.")
      }
    }

    for _ in 0..2 { mia.send(inviting("Ian B", "second")) }
    expect refusal(mia, inviting("Ian", "second")).starts_with("Another account is called ian.")
    expect refusal(mia, inviting("Ian B", "third")).starts_with("Another account is called Ian B.")
    mia.send(Server.people.withdraw(id_of(mia, "second")))
    mia.send(inviting("Ian B", "third"))
    expect mia.send(Server.people.list()).map(it => it.name) == ["Admin", "mia", "ian", "Ian B"]
  })
}

test "of two managers who invite the same name at once, one is refused at that field"
    with scenarios {
  play(() => {
    (admin, (mia, _)) = (signed_in("admin"), invited("mia", :manager))
    race(admin, inviting("Ian", "ian0"), mia, inviting("Ian", "ian1"), outcome => {
      expect outcome.refusal().field == "name" and admin.send(Server.people.list()).size == 3
    })
  })
}

test "an admin who is added at start-up may share a name, and both accounts work" with scenarios {
  play(() => {
    signed_in("admin").send(inviting("Ian", "ian"))
    start(["ADMIN_EMAIL=rescue@example.com", "ADMIN_NAME=Ian"])
    (rescue, since) = (signed_in("rescue"), checkpoint())
    rescue.send(inviting("Ian", "ian"))
    expect is_accepted(mailed_code("ian", since))
    expect ["rescue", "ian"].all(name => signed_in(name).send(Server.account.me()).name == "Ian")
  })
}

// ## How long an invitation lasts

// Returns the code in their link.
fn invite_by(sender: TestClient, name: Str, role: Role) -> Text {
  since = checkpoint()
  sender.send(Server.people.invite(name, "{name}@example.com", role))
  mailed_code(name, since)
}

fn is_accepted(code: Str) -> Bool {
  anonymous().send(Server.reset.set_password(code, "a-password")) catch e {
    expect e.code == "bad-link"
    return false
  }

  true
}

test "a disabled admin's invitation ends for good, but the person can be invited again"
    with scenarios {
  play(() => {
    (admin, (ada, ada_id)) = (signed_in("admin"), invited("ada", :admin))
    expect is_accepted(invite_by(ada, "early", :admin))
    link = invite_by(ada, "spare", :admin)
    admin.send(Server.people.set_disabled(ada_id, true))
    expect not is_accepted(link)
    kill()
    start([])
    expect not is_accepted(link)
    admin.send(Server.people.set_disabled(ada_id, false))
    expect not is_accepted(link)

    // Someone who has lost a live invitation can ask for another link.
    wait(11m)
    since = checkpoint()
    for name in ["spare", "early"] {
      anonymous().send(Server.reset.send_link("{name}@example.com"))
    }

    _ = mailed_code("early", since)
    wait(20s)
    expect since.outgoing_calls("MAIL").size == 1

    expect is_accepted(invite_by(admin, "spare", :operator))
    expect ["early", "spare"].map(name => signed_in(name).send(Server.account.me()).role)
      == [:admin, :operator]
  })
}

test "an admin who is made a manager keeps only their invitations of operators" with scenarios {
  play(() => {
    (ada, ada_id) = invited("ada", :admin)
    (spare, olga) = (invite_by(ada, "spare", :admin), invite_by(ada, "olga", :operator))
    signed_in("admin").send(Server.people.set_role(ada_id, :manager))
    expect not is_accepted(spare) and is_accepted(olga)
  })
}

test "an invitation that's expired or disabled doesn't keep its sender from being disabled"
    with scenarios {
  play(() => {
    (admin, (ada, ada_id)) = (signed_in("admin"), invited("ada", :admin))
    _ = invite_by(ada, "expired", :admin)
    scenarios.move_clock(scenarios.day * 8)
    _ = invite_by(ada, "disabled", :admin)
    ada.send(Server.people.set_disabled(id_of(ada, "disabled"), true))
    admin.send(Server.people.set_disabled(ada_id, true))
    expect admin.send(Server.people.list()).map(it => it.name) == ["Admin", "ada"]
  })
}

test "an admin who is being disabled can't slip out an invitation, or half accept one"
    with scenarios {
  play(() => {
    (admin, (ada, ada_id)) = (signed_in("admin"), invited("ada", :admin))
    link = invite_by(ada, "spare", :admin)
    simulate(only: [], () => {
      (_, has_joined, _) = tasks.all(
        () => admin.send(Server.people.set_disabled(ada_id, true)),
        () => is_accepted(link),
        () => ada.post_call(Server.people.invite("late", "late@example.com", :admin)),
      )

      others = admin.send(Server.people.list())[2..].map(it => (copy it.name, it.is_invited))
      expect others == if has_joined { [("spare", false)] } else { [] }
    })
  })
}

type Sender = ada | bo
type Invitee = x | y

type Move =
  | invite(Sender, Invitee, Role)
  | set_role(Sender, Role)
  | disable(Sender)
  | enable(Sender)
  | promote(Invitee)
  | accept(Invitee)

type Moves = List<Move> where 6 <= it.size <= 12

data Link { code: Text, sender: Sender, role: Role }

fn could_send(sender: Role, invitee: Role) -> Bool {
  sender is :admin or (sender is :manager and invitee is :operator)
}

test "a link works just while its last sender has always been able to send it" (moves: Moves)
    with scenarios {
  set_time_limit(5m)
  play(() => {
    (admin, ids) = (signed_in("admin"), [invited("ada", :admin).1, invited("bo", :manager).1])
    var ranks = [Role.admin, :manager], disabled = Set<Sender>()
    var live = Map<Invitee, Link>(), joined = Set<Invitee>(), codes = List<Text>()
    first: List<Move> = [:invite(:ada, :x, :admin), :invite(:bo, :y, :operator)]
    for move in first + moves {
      match move {
        :invite(sender, invitee, role) => {
          rank = ranks[Int(sender)]
          if disabled.has(sender) or joined.has(invitee) { continue }
          if not could_send(rank, role) or not could_send(rank, live.get(invitee)?.role else role) {
            continue
          }

          codes.push(invite_by(signed_in(sender.name), invitee.name, role))
          live[invitee] = Link { code: codes[codes.size - 1], sender, role }
        }
        :set_role(sender, role) => {
          admin.send(Server.people.set_role(ids[Int(sender)], role))
          ranks[Int(sender)] = role
          live.retain((_, link) => link.sender != sender or could_send(role, link.role))
        }
        :disable(sender) => {
          admin.send(Server.people.set_disabled(ids[Int(sender)], true))
          disabled.add(sender)
          live.retain((_, link) => link.sender != sender)
        }
        :enable(sender) => {
          admin.send(Server.people.set_disabled(ids[Int(sender)], false))
          _ = disabled.swap_remove(sender)
        }
        :promote(invitee) => if edit live.get(invitee) is some(link) {
          admin.send(Server.people.set_role(id_of(admin, invitee.name), :investigator))
          link.role = :investigator
        }
        :accept(invitee) => if live.swap_remove(invitee) is some(link) {
          expect is_accepted(link.code)
          joined.add(invitee)
        }
      }
    }

    for code in codes {
      expect is_accepted(code) == live.any((_, link) => link.code == code)
    }

    for invitee in joined { _ = signed_in(invitee.name).send(Server.account.me()) }
  })
}
