// Has chefs and managers invite, promote, demote, disable and enable each other at random, while
// people try their links, and compares the server with a plain model.
import random
import server/scenarios { TestClient, checkpoint }
import ./account_helpers { id_of, joins_by, mailed_code, send_invitation, signed_in }
import ./main { play }
import ./people
import ./roles { Role }

data Link { name: Text, sender: Text, code: Text }

// `sender` is none once they've joined. `code` is the one link of theirs that should work.
data Account { role: Role, is_disabled: Bool = false, sender: Text? = none, code: Text? = none }

data Office {
  accounts: Map<Text, Account> = Map(),
  clients: Map<Text, TestClient> = Map(),
  links: List<Link> = [],  // all that were ever mailed
  ended: Int = 0,
}

fn Office.could_give(self, name: Str, role: Role) -> Bool {
  Account { role: own_role, is_disabled, .. } = @accounts.get(name) else never
  not is_disabled and (own_role is :manager or (own_role is :chef and role is :cook))
}

fn Office.mailed(edit self, name: Str, sender: Str, role: Role, code: Str) {
  @accounts[name] = Account { role, sender: Text(sender), code: Text(code) }
  @links.push(Link { name, sender, code })
}

fn Office.try_link(edit self, link: Link) {
  has_joined = joins_by(link.code)
  if has_joined {
    expect @could_give(link.sender, @accounts.get(link.name)?.role else never)
  }

  expect has_joined == (@accounts.get(link.name)?.code == link.code)
  if has_joined {
    @accounts[link.name] = Account { role: @accounts.get(link.name)?.role else never }
    @clients[link.name] = signed_in(link.name)
  }
}

// Other tests see to who may change whom, so a step that's refused is left out.
fn Office.act(edit self, edit rng: random.Rng, actor: Str) {
  (client, since) = (copy @clients.get(actor) else never, checkpoint())
  role = Role.all[rng.below(3)]
  names = @accounts.keys()
  name = copy names[rng.below(names.size)]
  (account, id) = (copy @accounts.get(name) else never, id_of(client, name))
  match rng.below(8) {
    0..=2 => {
      invitee: Text = if account.sender is none { "person{@links.size}" } else { name }
      @mailed(invitee, actor, role, send_invitation(client, invitee, role))
    }
    3..=5 => {
      client.send(Server.people.set_role(id, role))
      @accounts[name] = Account { ..account, role }

      // Whoever gives an invitation a role that its sender couldn't has to send it again.
      if account.sender is some(sender) and not @could_give(sender, role) {
        if account.is_disabled {
          @accounts[name] = Account { ..account, role, sender: Text(actor) }
        } else {
          @mailed(name, actor, role, mailed_code(name, since))
        }
      }
    }
    else => {
      client.send(Server.people.set_disabled(id, not account.is_disabled))
      @accounts[name] = Account { ..account, is_disabled: not account.is_disabled, code: none }
      if account.is_disabled and account.sender is none { @clients[name] = signed_in(name) }
    }
  }
}

fn Office.end_what_could_not_be_given(edit self) {
  before = copy self
  @accounts.retain((_, it) => it.sender.map(sender => before.could_give(sender, it.role)) else true)
  @ended += before.accounts.size - @accounts.size
}

fn Office.staff(self) -> List<Text> { @clients.keys().filter(name => @could_give(name, :cook)) }

fn Office.compare(self) {
  listed = (@clients.get(@staff()[0]) else never).send(Server.people.list())
  expect listed.map(it => (it.email, it.role.name, it.is_invited, it.is_disabled)).sorted()
    == @accounts
      .map(
        (name, it) => (
          Text("{name}@example.com"),
          it.role.name,
          it.sender is not none,
          it.is_disabled,
        )
      )
      .sorted()
}

test "nobody joins by an invitation that its sender couldn't give, and no other is ended"
    with scenarios {
  set_time_limit(3m)
  var rng = random.new(each(1..=6)), office = Office {}
  play(() => {
    office.accounts["manager"] = Account { role: :manager }
    office.clients["manager"] = signed_in("manager")
    for (name, role) in [("mo", Role.manager), ("pat", Role.manager), ("ines", Role.chef)] {
      office.mailed(name, "manager", role, send_invitation(signed_in("manager"), name, role))
      office.try_link(copy office.links.last() else never)
    }

    while office.ended < 6 {
      staff = office.staff()
      office.act(edit rng, staff[rng.below(staff.size)]) catch refusal {
        expect refusal.kind is :forbidden or refusal.code == "taken"
      }

      office.end_what_could_not_be_given()
      if rng.below(2) == 0 {
        office.try_link(copy office.links[rng.below(office.links.size)])
      }

      office.compare()
    }

    for link in copy office.links { office.try_link(link) }
  })
}
