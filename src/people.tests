import test_tabs { open_tab }
import server/scenarios { checkpoint }
import ./account_helpers { id_of, invited, joins_by, mailed_code, signed_in }
import ./helpers { deliver, open_kitchen }
import ./history
import ./main { play }
import ./people

test "a manager invites someone as a chef, demotes them, and disables them"
    with scenarios, test_tabs {
  play(() => {
    (office, since) = (signed_in("manager").open_tab("/people"), checkpoint())
    office.type("Their name", "ann")
    office.type("Their email", "ann@example.com")
    office.type("Their role", "chef")
    office.click("Invite")
    expect joins_by(mailed_code("ann", since))

    ann = signed_in("ann")
    expect ann.send(Server.people.list()).size == 2
    office.click("Make ann@example.com a cook")
    expect ann.send(Server.people.list()) fails e and e.kind is :forbidden
    office.click("Disable ann@example.com")
    expect ann.send(Server.people.list()) fails e and e.kind is :signed_out
  })
}

test "a chef can't give a role, or change their equals or a manager" with scenarios {
  play(() => {
    ((ann, _), _) = (invited("ann", :chef), invited("bo", :chef))
    inviting = Server.people.invite("cy", "cy@example.com", :chef)
    expect ann.send(inviting) fails e and e.kind is :forbidden
    for person in ann.send(Server.people.list()) {
      expect ann.send(Server.people.set_disabled(person.id, true)) fails e and e.kind is :forbidden
    }
  })
}

test "a manager can disable another, even the first, but not themselves" with scenarios {
  play(() => {
    ((ann, ann_id), first) = (invited("ann", :manager), signed_in("manager"))
    ann.send(Server.people.set_disabled(id_of(ann, "manager"), true))
    expect first.send(Server.people.list()) fails e and e.kind is :signed_out
    expect ann.send(Server.people.set_disabled(ann_id, true)) fails e and e.kind is :forbidden
  })
}

test "a cook's name stays on their entries, whatever is done to their account" with scenarios {
  play(() => {
    (ann, manager) = (open_kitchen(), signed_in("manager"))
    (cream, ann_id) = (deliver(ann, "Cream", 1000), id_of(manager, "ann"))
    if each(false, true) { manager.send(Server.people.set_disabled(ann_id, true)) }
    expect manager.send(Server.people.withdraw(ann_id)) fails _
    expect manager.send(Server.people.invite("Not Ann", "ann@example.com", :cook)) fails _
    expect manager.send(Server.history.entries(cream)).map(it => it.by.name) == ["Ann"]
  })
}

test "a chef disables a cook, but can't change a manager's open invitation" with scenarios {
  play(() => {
    ((ines, _), (bo, bo_id), manager) =
      (invited("ines", :chef), invited("bo"), signed_in("manager"))
    ines.send(Server.people.set_disabled(bo_id, true))
    expect bo.send(Server.account.me()) fails e and e.kind is :signed_out

    manager.send(Server.people.invite("Cy", "cy@example.com", :manager))
    expect ines.send(Server.people.invite("Cook", "cy@example.com", :cook)) fails e
      and e.kind is :forbidden
    expect ines.send(Server.people.withdraw(id_of(ines, "cy"))) fails e and e.kind is :forbidden
    expect manager.send(Server.people.list()).any(it => it.name == "Cy" and it.role is :manager)
  })
}
