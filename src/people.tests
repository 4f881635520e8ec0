import test_tabs { css, open_tab }
import server/scenarios { TestClient, anonymous, checkpoint, stored_rows }
import ./account { mailed_code, signed_in }
import ./main { play }
import ./people
import ./reset
import ./roles { Role }

// Returns someone whom the chief has invited, and their account's id.
pub fn invited(name: Str, role: Role = :observer) -> (TestClient, Text) {
  (code, id) = invitation(signed_in("chief"), name, role)
  anonymous().send(Server.reset.set_password(code, "a-password"))
  (signed_in(name), id)
}

// Returns the code in the link that they're mailed, and their account's id.
pub fn invitation(chief: TestClient, name: Str, role: Role = :observer) -> (Text, Text) {
  since = checkpoint()
  chief.send(Server.people.invite(name, "{name}@example.com", role))
  (mailed_code(name, since), id_of(chief, name))
}

fn id_of(chief: TestClient, name: Str) -> Text {
  everyone = chief.send(Server.people.list())
  copy (everyone.first_where(it => it.email == "{name}@example.com") else panic("not listed")).id
}

test "the chief invites a second chief, demotes them, and disables them" with scenarios, test_tabs {
  play(() => {
    (office, since) = (signed_in("chief").open_tab("/account"), checkpoint())
    office.click("People")
    office.type("Their name", "ann")
    office.type("Their email", "ann@example.com")
    office.type("Their role", "chief")
    office.click("Invite")
    anonymous().send(Server.reset.set_password(mailed_code("ann", since), "a-password"))

    ann = signed_in("ann")
    expect ann.send(Server.people.list()).size == 2
    office.click("Change ann@example.com")
    office.click("Make observer")
    expect ann.send(Server.people.list()) fails e and e.kind is :forbidden
    office.click("Change ann@example.com")
    office.click("Disable")
    expect office.texts(css("tbody .status")) == ["Disabled", "Active"]
    expect ann.send(Server.people.list()) fails e and e.kind is :signed_out
  })
}

test "an observer can't list, invite, promote or disable anyone" with scenarios {
  play(() => {
    ((ann, ann_id), (_, bo_id)) = (invited("ann"), invited("bo"))
    inviting = Server.people.invite("cy", "cy@example.com", each(:observer, :chief))
    expect ann.send(inviting) fails e and e.kind is :forbidden
    expect ann.send(Server.people.list()) fails e and e.kind is :forbidden
    expect ann.send(Server.people.set_role(ann_id, :chief)) fails e and e.kind is :forbidden
    expect ann.send(Server.people.set_disabled(bo_id, true)) fails e and e.kind is :forbidden
  })
}

test "a chief can disable another, even the first, but not themselves" with scenarios {
  play(() => {
    ((ann, ann_id), first) = (invited("ann", :chief), signed_in("chief"))
    ann.send(Server.people.set_disabled(id_of(ann, "chief"), true))
    expect first.send(Server.people.list()) fails e and e.kind is :signed_out
    expect ann.send(Server.people.set_disabled(ann_id, true)) fails e and e.kind is :forbidden
  })
}

test "withdrawing an invitation ends its link, and frees its address" with scenarios, test_tabs {
  play(() => {
    (chief, _) = (signed_in("chief"), invited("bo"))
    (code, _) = invitation(chief, "ann", :chief)
    office = chief.open_tab("/people")
    office.click("Change bo@example.com")
    expect office.is_visible("Disable") and not office.is_visible("Withdraw the invitation")
    office.press("escape")
    office.click("Change ann@example.com")
    office.click("Withdraw the invitation")
    expect office.texts(css(".person small")) == ["bo@example.com", "chief@example.com"]
    expect stored_rows("names").size == 2

    accepting = Server.reset.set_password(code, "a-password")
    expect anonymous().send(accepting) fails e and e.kind is :invalid
    expect not invited("ann").0.send(Server.account.me()).is_chief
  })
}

test "only a chief withdraws an invitation, and only until it's accepted" with scenarios {
  play(() => {
    (chief, (bo, _)) = (signed_in("chief"), invited("bo"))
    (code, id) = invitation(chief, "ann")
    expect bo.send(Server.people.withdraw(id)) fails e and e.kind is :forbidden

    anonymous().send(Server.reset.set_password(code, "a-password"))
    expect chief.send(Server.people.withdraw(id)) fails e and e.code == "in_use"
    expect signed_in("ann").send(Server.account.me()).name == "ann"
  })
}

test "a chief who has been disabled can't come back by a link that they sent themselves"
    with scenarios {
  play(() => {
    (chief, (bo, bo_id)) = (signed_in("chief"), invited("bo", :chief))
    (code, _) = invitation(bo, "bo-at-home", :chief)
    chief.send(Server.people.set_disabled(bo_id, true))
    expect anonymous().send(Server.reset.set_password(code, "a-password")) fails e
      and e.kind is :invalid
  })
}

type Deed = invite | demote | promote | disable | enable
type Deeds = List<Deed> where it.size <= 6

// Bo sends invitations whenever he can, and the first chief does the rest.
test "an invitation works just if its sender has been a chief ever since" (deeds: Deeds)
    with scenarios {
  play(() => {
    (chief, (_, bo_id)) = (signed_in("chief"), invited("bo", :chief))
    var is_chief = true, is_enabled = true
    var working: List<Text> = [invitation(chief, "ann", :chief).0], ended = List<Text>()
    var from_bo = List<Text>()
    for i, deed in [Deed.invite] + deeds {
      match deed {
        :invite => if is_chief and is_enabled {
          from_bo.push(invitation(signed_in("bo"), "guest{i}", Role.all[i % 2]).0)
        }
        :demote | :promote => {
          is_chief = deed is :promote
          chief.send(Server.people.set_role(bo_id, if is_chief { :chief } else { :observer }))
        }
        :disable | :enable => {
          is_enabled = deed is :enable
          chief.send(Server.people.set_disabled(bo_id, not is_enabled))
        }
      }

      if not (is_chief and is_enabled) { ended.append(replace(edit from_bo, [])) }
    }

    for code in working + from_bo { expect accepts(code) }
    for code in ended { expect not accepts(code) }
  })
}

fn accepts(code: Str) -> Bool {
  anonymous().post_call(Server.reset.set_password(code, "a-password")).status() == 200
}

test "removing a chief leaves those who have accepted, and ends even a disabled invitation"
    with scenarios {
  play(() => {
    (chief, (bo, bo_id)) = (signed_in("chief"), invited("bo", :chief))
    expect accepts(invitation(bo, "ann", :chief).0)
    bo.send(Server.people.set_disabled(invitation(bo, "cy", :chief).1, true))
    chief.send(Server.people.set_disabled(bo_id, true))
    expect chief.send(Server.people.list()).map(it => it.name) == ["Station chief", "bo", "ann"]
    expect signed_in("ann").send(Server.account.me()).is_chief
  })
}
