// What becomes of open invitations when they're deleted, or their sender is disabled or demoted.
import tasks
import test_tabs
import server/scenarios { TestClient, anonymous, checkpoint, kill, start, wait }
import ./account
import ./account_helpers {
  id_of, invited, joins_by, mailed_code, new_chef, new_cook, send_invitation, signed_in,
}
import ./main { play }
import ./people
import ./reset

with scenarios

fn listed(staff: TestClient) -> List<Text> {
  staff.send(Server.people.list()).map(it => it.name).sorted()
}

test "disabling someone ends the invitations that they sent last, for good" with test_tabs {
  play(() => {
    ((mo, _), (pat, _)) = (invited("Mo", :manager), invited("Pat", :manager))
    expect joins_by(send_invitation(mo, "Bo", :cook))
    cy_link = send_invitation(mo, "Cy", :manager)
    _ = send_invitation(mo, "Di", :cook)
    di_link = send_invitation(pat, "Di", :cook)
    if each(false, true) {
      kill()
      start([])
    }

    tab = pat.open_tab("/people")
    tab.click("Disable mo@example.com")
    expect not joins_by(cy_link)
    expect not tab.screen().contains("cy@example.com")
    expect listed(pat) == ["Bo", "Di", "Manager", "Mo", "Pat"]
    expect joins_by(di_link) and signed_in("bo").send(Server.account.me()).name == "Bo"

    tab.click("Enable mo@example.com")
    expect not joins_by(cy_link)
    expect joins_by(send_invitation(pat, "Cy", :manager))
  })
}

test "demoting someone ends the invitations that they could no longer give" {
  play(() => {
    ((mo, mo_id), (pat, _)) = (invited("Mo", :manager), invited("Pat", :manager))
    ed_link = send_invitation(mo, "Ed", :chef)
    (flo_link, gus_link) = (send_invitation(mo, "Flo", :cook), send_invitation(mo, "Gus", :cook))
    pat.send(Server.people.set_role(mo_id, :chef))
    expect not joins_by(ed_link) and joins_by(flo_link)
    pat.send(Server.people.set_role(mo_id, :cook))
    expect not joins_by(gus_link)

    pat.send(Server.people.set_role(mo_id, :manager))
    expect not joins_by(ed_link) and not joins_by(gus_link)
    expect listed(pat) == ["Flo", "Manager", "Mo", "Pat"]
  })
}

test "it's an invitation's present role that counts" {
  play(() => {
    ((mo, mo_id), (pat, _)) = (invited("Mo", :manager), invited("Pat", :manager))
    (ed_link, flo_link) = (send_invitation(mo, "Ed", :chef), send_invitation(mo, "Flo", :cook))
    pat.send(Server.people.set_role(id_of(pat, "Ed"), :cook))
    pat.send(Server.people.set_role(id_of(pat, "Flo"), :chef))
    pat.send(Server.people.set_role(mo_id, :chef))
    expect joins_by(ed_link) and not joins_by(flo_link)
  })
}

test "a manager who raises a chef's invitation sends it again, as their own" {
  play(() => {
    ((ines, _), (mo, mo_id)) = (invited("Ines", :chef), invited("Mo", :manager))
    (chefs_link, is_mo_disabled) = (send_invitation(ines, "Cy", :cook), each(false, true))
    since = checkpoint()
    mo.send(Server.people.set_role(id_of(mo, "Cy"), :manager))
    expect not joins_by(chefs_link)

    managers_link = mailed_code("Cy", since)
    signed_in("manager").send(Server.people.set_disabled(mo_id, is_mo_disabled))
    expect joins_by(managers_link) != is_mo_disabled
  })
}

test "an ended invitation can't be had again by asking for a new link" {
  play(() => {
    (mo, mo_id) = invited("Mo", :manager)
    _ = send_invitation(mo, "Cy", :manager)
    signed_in("manager").send(Server.people.set_disabled(mo_id, true))
    wait(1h)
    since = checkpoint()
    anonymous().send(Server.reset.send_link("cy@example.com"))
    wait(1m)
    expect since.outgoing_calls("MAIL cy@example.com").is_empty()
  })
}

test "no invitation stays open if it's sent or accepted just as its sender is removed" {
  play(() => {
    ((mo, mo_id), (pat, _)) = (invited("Mo", :manager), invited("Pat", :manager))
    accepting = Server.reset.set_password(send_invitation(mo, "Cy", :manager), "a-password")
    removing = each(Server.people.set_disabled(mo_id, true), Server.people.set_role(mo_id, :chef))
    inviting = Server.people.invite("Di", "di@example.com", :manager)
    simulate(only: [], () => {
      calls = [(copy pat, removing), (copy mo, inviting), (anonymous(), accepting)]
      are_done = tasks.map_index(3, i => calls[i].0.post_call(calls[i].1).status() == 200)
      expect are_done[0] and listed(pat).has("Cy") == are_done[2]
      expect pat.send(Server.people.list()).all(it => not it.is_invited)
    })
  })
}

test "a chef deletes an open invitation, which ends its link and frees its address" with test_tabs {
  play(() => {
    (_, ines) = (new_cook("Ann"), new_chef("Ines"))
    first_link = send_invitation(ines, "Cy", :cook)
    tab = ines.open_tab("/people")
    expect tab.is_visible("Disable ann@example.com")
      and not tab.is_visible("Delete ann@example.com")
    tab.click("Delete cy@example.com")
    expect not tab.screen().contains("cy@example.com") and not joins_by(first_link)
    expect joins_by(send_invitation(ines, "Cy", :cook))
  })
}
