import test_tabs { css, open_tab }
import server/scenarios { TestClient, anonymous, checkpoint }
import ./account { mailed_code, signed_in }
import ./main { play }
import ./people
import ./reset
import ./roles { Role }

// Returns someone whom the admin has invited, and their account's id.
pub fn invited(name: Str, role: Role = :resident) -> (TestClient, Text) {
  admin = signed_in("admin")
  (use_link(name, invite_as(admin, name, role)), id_of(admin, name))
}

// Returns the code in the link that they're mailed.
fn invite_as(staff: TestClient, name: Str, role: Role) -> Text {
  since = checkpoint()
  staff.send(Server.people.invite(name, "{name}@example.com", role))
  mailed_code(name, since)
}

fn use_link(name: Str, code: Str) -> TestClient {
  anonymous().send(Server.reset.set_password(code, "a-password"))
  signed_in(name)
}

pub fn make_secretary(name: Str) {
  admin = signed_in("admin")
  admin.send(Server.people.set_role(id_of(admin, name), :secretary))
}

pub fn id_of(staff: TestClient, name: Str) -> Text {
  everyone = staff.send(Server.people.list())
  copy (everyone.first_where(it => it.email == "{name}@example.com") else panic("not listed")).id
}

test "an admin invites a secretary, demotes them, and disables them" with scenarios, test_tabs {
  play(() => {
    (office, since) = (signed_in("admin").open_tab("/office/people"), checkpoint())
    office.type("Their name", "ann")
    office.type("Their email", "ann@example.com")
    office.type("Their role", "secretary")
    office.click("Invite")
    anonymous().send(Server.reset.set_password(mailed_code("ann", since), "a-password"))

    ann = signed_in("ann")
    expect ann.send(Server.people.list()).size == 2
    office.click("Change ann@example.com")
    office.click("Make resident")
    expect ann.send(Server.people.list()) fails e and e.kind is :forbidden
    office.click("Change ann@example.com")
    office.click("Disable")
    office.click("Disable the account")
    expect ann.send(Server.people.list()) fails e and e.kind is :signed_out
  })
}

test "staff can't give a role, or change their equals or an admin" with scenarios {
  play(() => {
    ((ann, _), _) = (invited("ann", :secretary), invited("bo", :secretary))
    inviting = Server.people.invite("cy", "cy@example.com", :secretary)
    expect ann.send(inviting) fails e and e.kind is :forbidden
    for person in ann.send(Server.people.list()) {
      expect ann.send(Server.people.set_disabled(person.id, true)) fails e and e.kind is :forbidden
    }
  })
}

test "an admin can disable another, even the first, but not themselves" with scenarios {
  play(() => {
    ((ann, ann_id), first) = (invited("ann", :admin), signed_in("admin"))
    ann.send(Server.people.set_disabled(id_of(ann, "admin"), true))
    expect first.send(Server.people.list()) fails e and e.kind is :signed_out
    expect ann.send(Server.people.set_disabled(ann_id, true)) fails e and e.kind is :forbidden
  })
}

// ## Dismissing an admin

fn role_of(person: TestClient) -> Role {
  if person.send(Server.account.is_admin()) { return :admin }
  if person.send(Server.account.is_staff()) { :secretary } else { :resident }
}

// Each one's name and role.
fn still_invited(staff: TestClient) -> List<Text> {
  staff.send(Server.people.list()).filter(it => it.is_invited).map(it => "{it.name} {it.role.name}")
}

test "disabling an admin makes every unused invitation a resident's, even once he's enabled"
    with scenarios, test_tabs {
  play(() => {
    ((bala, bala_id), first) = (invited("bala", :admin), signed_in("admin"))
    (umas, vikrams) = (invite_as(bala, "uma", :admin), invite_as(first, "vikram", :secretary))
    for is_disabled in [true, false] {
      first.send(Server.people.set_disabled(bala_id, is_disabled))
    }

    expect still_invited(first) == ["uma resident", "vikram resident"]
    expect first.open_tab("/office/people").texts(css("td .row:has(.badge)"))
      == ["resident Invited", "resident Invited"]

    uma = use_link("uma", umas)
    expect uma.send(Server.people.list()) fails e and e.kind is :forbidden
    expect not uma.open_tab("/office").is_visible("Secretary's office")
    make_secretary("vikram")
    vikram = use_link("vikram", vikrams)
    expect role_of(vikram) is :secretary
      and vikram.open_tab("/office").is_visible("Secretary's office")
  })
}

test "demoting an admin does the same, unless they're only invited" with scenarios {
  play(() => {
    ((bala, _), first) = (invited("bala", :admin), signed_in("admin"))
    umas = invite_as(bala, "uma", :resident)
    bala.send(Server.people.set_role(id_of(bala, "uma"), :admin))
    make_secretary("bala")
    expect role_of(use_link("uma", umas)) is :resident

    for name in ["vikram", "zoya"] { _ = invite_as(first, name, :admin) }
    make_secretary("vikram")
    expect still_invited(first) == ["vikram secretary", "zoya admin"]
  })
}
