import tasks
import test_tabs { css, open_tab }
import server/scenarios { TestClient, checkpoint, kill, start }
import ./account_helpers { joins_by, mailed_code, new_cook, sign_in_by_form, signed_in }
import ./helpers { deliver, open_kitchen }
import ./main { play }
import ./people
import ./roles { Role }

test "signing in takes the right password, which its owner can change" with scenarios, test_tabs {
  play(() => {
    (_, tab) = (new_cook("ann"), open_tab("/"))
    sign_in_by_form(tab, "ann", "a-wrong-one")
    expect tab.is_visible("Those details don't match an account.")
    sign_in_by_form(tab, "ann", "a-password")
    tab.visit("/account")
    tab.type("Current password", "a-password")
    tab.type("New password", "another-password")
    tab.click("Change password")
    expect tab.is_visible("Your password has been changed.")
  })
}

// Who made each of a container's entries.
fn signers(client: TestClient, number: Int) -> List<Text> {
  client.open_tab("/containers/{number}")
    .texts(css(".history small"))
    .map(it => Text(it.cut(',').0))
}

test "the first manager is reminded to give their name, which their earlier entries then show"
    with scenarios, test_tabs {
  play(() => {
    (ann, manager) = (open_kitchen(), signed_in("manager"))
    cream = deliver(manager, "Cream", 1000)
    expect signers(ann, cream) == ["Manager"]

    tab = manager.open_tab("/")
    tab.click("give your name")
    tab.type("Your name", "   ")
    tab.click("Save name")
    expect tab.is_visible("Enter a name of up to 100 characters.")
    tab.type("Your name", "Rosa Marin")
    tab.click("Save name")
    expect tab.is_visible("Your entries are signed Rosa Marin.") and not tab.is_visible("Your name")
    expect signers(ann, cream) == ["Rosa Marin"]
    tab.click("Today")
    expect not tab.is_visible("give your name")

    kill()
    start([])
    tab.reload()
    expect tab.is_visible("Use first") and not tab.is_visible("give your name")
    for client in [manager, ann] {
      expect client.send(Server.account.give_name("Someone Else")) fails e and e.kind is :forbidden
    }

    expect signers(ann, cream) == ["Rosa Marin"]
  })
}

fn is_accepted(client: TestClient, name: UserName) -> Bool {
  client.send(Server.account.give_name(name)) catch refusal {
    expect refusal.kind is :forbidden
    return false
  }

  true
}

test "whatever its role, an account can give its name just when it's called Manager"
    with scenarios, test_tabs {
  set_time_limit(3m)
  (name, role) = (each("Manager", "manager", "Manager Bo", "Bo"), each(Role.cook, :chef, :manager))
  play(() => {
    (manager, since) = (signed_in("manager"), checkpoint())
    manager.send(Server.people.invite(name, "bo@example.com", role))
    expect joins_by(mailed_code("bo", since))
    tab = signed_in("bo").open_tab("/")
    expect tab.is_visible("give your name") == (name == "Manager")
    tab.visit("/account")
    expect tab.is_visible("Your name") == (name == "Manager")
    expect is_accepted(signed_in("bo"), "Bo Lind") == (name == "Manager")
  })
}

test "a name that still reads as Manager doesn't use up their one change" with scenarios {
  play(() => {
    manager = signed_in("manager")
    expect manager.send(Server.account.give_name(each("Manager", "Manager ", "manager"))) fails e
      and e.message == "Enter your own name."
    expect is_accepted(manager, "Rosa Marin")
  })
}

test "of two names that are given at once, just one is kept" with scenarios {
  play(() => {
    manager = signed_in("manager")
    typed: List<UserName> = ["Rosa", "Rosa Marin"]
    simulate(only: [], () => {
      accepted = tasks.map_index(2, i => is_accepted(manager, typed[i]))
      kept = manager.send(Server.account.me()).name
      expect accepted == typed.map(name => name == kept) and accepted.has(true)
    })
  })
}
