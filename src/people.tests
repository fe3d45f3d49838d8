import tasks
import test_tabs { css, open_tab }
import server/scenarios { TestClient, anonymous, checkpoint }
import ./helpers {
  account_in, id_of, invite_as, invited, joined, mailed_code, make_secretary, signed_in, use_link,
}
import ./main { play }
import ./reset
import ./roles { Role }

test "an admin invites a secretary, demotes them, and disables them" with scenarios, test_tabs {
  play(() => {
    (office, since) = (signed_in("admin").open_tab("/office/people"), checkpoint())
    office.type("Their name", "ann")
    office.type("Their email", "ann@example.com")
    office.type("Their role", "secretary")
    office.click("Invite")
    anonymous().send(Server.reset.set_password(mailed_code("ann", since), "a-password"))

    ann = signed_in("ann")
    expect ann.send(Server.people.list()).size == 2
    office.click("Change ann@example.com")
    office.click("Make resident")
    expect ann.send(Server.people.list()) fails e and e.kind is :forbidden
    office.click("Change ann@example.com")
    office.click("Disable")
    office.click("Disable the account")
    expect ann.send(Server.people.list()) fails e and e.kind is :signed_out
  })
}

test "staff can't give a role, or change their equals or an admin" with scenarios {
  play(() => {
    ((ann, _), _) = (invited("ann", :secretary), invited("bo", :secretary))
    inviting = Server.people.invite("cy", "cy@example.com", :secretary)
    expect ann.send(inviting) fails e and e.kind is :forbidden
    for person in ann.send(Server.people.list()) {
      expect ann.send(Server.people.set_disabled(person.id, true)) fails e and e.kind is :forbidden
    }
  })
}

test "an admin can disable another, even the first, but not themselves" with scenarios {
  play(() => {
    ((ann, ann_id), first) = (invited("ann", :admin), signed_in("admin"))
    ann.send(Server.people.set_disabled(id_of(ann, "admin"), true))
    expect first.send(Server.people.list()) fails e and e.kind is :signed_out
    expect ann.send(Server.people.set_disabled(ann_id, true)) fails e and e.kind is :forbidden
  })
}

test "a withdrawn invitation leaves no account, link or role behind" with scenarios, test_tabs {
  play(() => {
    admin = signed_in("admin")
    code = invite_as(admin, "uma", :secretary)
    office = admin.open_tab("/office/people")
    office.click("Change uma@example.com")
    office.click("Withdraw the invitation")
    expect not office.has_text(css("table"), "uma")
    expect admin.send(Server.people.list()).map(person => person.email) == ["admin@example.com"]
    expect use_link("uma", code) fails e and e.message == "This link has been used or has expired."
    expect role_of(joined("uma")) is :resident
  })
}

// ## Dismissing an admin

fn role_of(person: TestClient) -> Role {
  if person.send(Server.account.is_admin()) { return :admin }
  if person.send(Server.account.is_staff()) { :secretary } else { :resident }
}

// Each one's name and role.
fn still_invited(staff: TestClient) -> List<Text> {
  staff.send(Server.people.list()).filter(it => it.is_invited).map(it => "{it.name} {it.role.name}")
}

test "disabling an admin makes every unused invitation a resident's, even once he's enabled"
    with scenarios, test_tabs {
  play(() => {
    ((bala, bala_id), first) = (invited("bala", :admin), signed_in("admin"))
    (umas, vikrams) = (invite_as(bala, "uma", :admin), invite_as(first, "vikram", :secretary))
    for is_disabled in [true, false] {
      first.send(Server.people.set_disabled(bala_id, is_disabled))
    }

    expect still_invited(first) == ["uma resident", "vikram resident"]
    expect first.open_tab("/office/people").texts(css("td .row:has(.badge)"))
      == ["resident Invited", "resident Invited"]

    uma = use_link("uma", umas)
    expect uma.send(Server.people.list()) fails e and e.kind is :forbidden
    expect uma.open_tab("/office").is_visible("You don't have permission to do that.")
    make_secretary("vikram")
    vikram = use_link("vikram", vikrams)
    expect role_of(vikram) is :secretary and vikram.open_tab("/office").is_visible("The bays")
  })
}

test "demoting an admin does the same, unless they're only invited" with scenarios {
  play(() => {
    ((bala, _), first) = (invited("bala", :admin), signed_in("admin"))
    umas = invite_as(bala, "uma", :resident)
    bala.send(Server.people.set_role(id_of(bala, "uma"), :admin))
    make_secretary("bala")
    expect role_of(use_link("uma", umas)) is :resident

    for name in ["vikram", "zoya"] { _ = invite_as(first, name, :admin) }
    make_secretary("vikram")
    expect still_invited(first) == ["vikram secretary", "zoya admin"]
  })
}

test "the Accounts screen tells admins what a dismissal does to invitations"
    with scenarios, test_tabs {
  play(() => {
    rule = "When an admin is disabled or demoted, every unused invitation as a secretary or an admin becomes one as a resident"
    expect signed_in("admin").open_tab("/office/people").has_text(css("main"), rule)
  })
}

type Who = admin | bala | sec | uma | vikram
type Deed = invite(Role) | set_role(Role) | disable | enable | use_link

// The first admin or Bala does the deed, or tries to, except that people use their own links.
data Step { is_by_bala: Bool, to: Who, deed: Deed }
type Steps = List<Step> where 8 <= it.size <= 14

// This goes by what became of the accounts, and not by which call was made.
fn has_lost_an_admin(earlier: [Person], later: [Person]) -> Bool {
  earlier.filter(was => was.role is :admin and not was.is_invited).any(was => {
    now = later.first_where(it => it.id == was.id) else return true
    now.role is not :admin or (now.is_disabled and not was.is_disabled)
  })
}

test "an unused invitation loses its role just when an admin is dismissed, and gives no other" (
  steps: Steps,
) with scenarios {
  set_time_limit(2m)
  play(() => {
    (first, (bala, _), (watcher, _)) =
      (signed_in("admin"), invited("bala", :admin), invited("watcher", :secretary))
    _ = invited("sec", :secretary)
    var codes = Map<Text, Text>()
    for (name, role) in [("uma", Role.admin), ("vikram", Role.secretary)] {
      codes[name] = invite_as(bala, name, role)
    }

    for step in steps {
      (staff, name) = (copy if step.is_by_bala { bala } else { first }, step.to.name)
      earlier = watcher.send(Server.people.list())
      target = account_in(earlier, name)
      match step.deed {
        :invite(role) => codes[name] = invite_as(staff, name, role) catch _ { continue }
        :set_role(role) => _ = staff.post_call(Server.people.set_role(target.id, role))
        :disable => if staff.post_call(Server.people.set_disabled(target.id, true)).status() < 400 {
          _ = codes.swap_remove(name)  // Disabling someone ends their own link.
        }
        :enable => _ = staff.post_call(Server.people.set_disabled(target.id, false))
        :use_link => {
          code = codes.swap_remove(name) else continue
          expect role_of(use_link(name, code)) == target.role
        }
      }

      later = watcher.send(Server.people.list())
      is_dismissal = has_lost_an_admin(earlier, later)
      for was in earlier.filter(it => it.id != target.id) {
        role = if is_dismissal and was.is_invited { Role.resident } else { was.role }
        expect later.first_where(it => it.id == was.id)?.role == role
      }
    }
  })
}

test "an admin who is giving out roles as he's dismissed leaves none behind" with scenarios {
  play(() => {
    ((bala, bala_id), first) = (invited("bala", :admin), signed_in("admin"))
    _ = invite_as(bala, "uma", :resident)
    (uma_id, is_disabled) = (id_of(first, "uma"), each(true, false))
    _ = simulate(
      only: [],
      () => tasks.all(
        () => bala.post_call(Server.people.invite("zoya", "zoya@example.com", :admin)),
        () => bala.post_call(Server.people.set_role(uma_id, :admin)),
        () => if is_disabled {
          first.send(Server.people.set_disabled(bala_id, true))
        } else {
          first.send(Server.people.set_role(bala_id, :secretary))
        },
      ),
    )

    expect still_invited(first).all(listed => listed.ends_with(" resident"))
  })
}
