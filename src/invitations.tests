// What becomes of open invitations when their sender is disabled or demoted.
import test_tabs
import server/scenarios { TestClient, anonymous, checkpoint, kill, start }
import ./account { mailed_code, signed_in }
import ./main { play }
import ./people { id_of, invited }
import ./reset
import ./roles { Role }

with scenarios

// Returns the code in their link.
pub fn send_invitation(sender: TestClient, name: Str, role: Role) -> Text {
  since = checkpoint()
  sender.send(Server.people.invite(name, "{name.lower_ascii()}@example.com", role))
  mailed_code(name, since)
}

pub fn joins_by(code: Str) -> Bool {
  anonymous().send(Server.reset.set_password(code, "a-password")) catch refusal {
    expect refusal.code == "bad-link"
    return false
  }

  true
}

fn listed(staff: TestClient) -> List<Text> {
  staff.send(Server.people.list()).map(it => it.name).sorted()
}

test "disabling someone ends the invitations that they sent last, for good" with test_tabs {
  play(() => {
    ((mo, _), (pat, _)) = (invited("Mo", :manager), invited("Pat", :manager))
    expect joins_by(send_invitation(mo, "Bo", :cook))
    cy_link = send_invitation(mo, "Cy", :manager)
    _ = send_invitation(mo, "Di", :cook)
    di_link = send_invitation(pat, "Di", :cook)
    if each(false, true) {
      kill()
      start([])
    }

    tab = pat.open_tab("/people")
    tab.click("Disable mo@example.com")
    expect not joins_by(cy_link)
    expect not tab.screen().contains("cy@example.com")
    expect listed(pat) == ["Bo", "Di", "Manager", "Mo", "Pat"]
    expect joins_by(di_link) and signed_in("bo").send(Server.account.me()).name == "Bo"

    tab.click("Enable mo@example.com")
    expect not joins_by(cy_link)
    expect joins_by(send_invitation(pat, "Cy", :manager))
  })
}

test "demoting someone ends the invitations that they could no longer give" {
  play(() => {
    ((mo, mo_id), (pat, _)) = (invited("Mo", :manager), invited("Pat", :manager))
    ed_link = send_invitation(mo, "Ed", :chef)
    (flo_link, gus_link) = (send_invitation(mo, "Flo", :cook), send_invitation(mo, "Gus", :cook))
    pat.send(Server.people.set_role(mo_id, :chef))
    expect not joins_by(ed_link) and joins_by(flo_link)
    pat.send(Server.people.set_role(mo_id, :cook))
    expect not joins_by(gus_link)

    pat.send(Server.people.set_role(mo_id, :manager))
    expect not joins_by(ed_link) and not joins_by(gus_link)
    expect listed(pat) == ["Flo", "Manager", "Mo", "Pat"]
  })
}

test "it's an invitation's present role that counts" {
  play(() => {
    ((mo, mo_id), (pat, _)) = (invited("Mo", :manager), invited("Pat", :manager))
    (ed_link, flo_link) = (send_invitation(mo, "Ed", :chef), send_invitation(mo, "Flo", :cook))
    pat.send(Server.people.set_role(id_of(pat, "Ed"), :cook))
    pat.send(Server.people.set_role(id_of(pat, "Flo"), :chef))
    pat.send(Server.people.set_role(mo_id, :chef))
    expect joins_by(ed_link) and not joins_by(flo_link)
  })
}
