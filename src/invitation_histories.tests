// Drawn histories of inviting people and changing their accounts, on the real server and on a plain
// model. A link has to work just while its sender has kept the standing that they sent it with.
import tasks
import server/scenarios { anonymous, checkpoint, kill, start, wait }
import ./helpers/accounts { id_of, invite_as, invited, is_let_in, mailed_code, signed_in }
import ./main { play }
import ./people
import ./reset
import ./roles { Role }

with scenarios

// The first two begin as admins, and the others have to be invited.
type Who = xia | yan | pat | quin

type Event =
  | invite(sender: Who, guest: Who, role: Role)
  | accept(Who)
  | ask_for_link(Who)
  | set_role(Who, Role)
  | disable(Who)
  | disable_and_enable(Who)
  | delete(Who)
  | restart

type Events = List<Event> where it.size <= 12

// `sender` is none once they've accepted. `code` is from the newest link that they were sent.
data Account { role: Role, is_disabled: Bool = false, sender: Who? = none, code: Text? = none }

// `codes` has every link that was ever sent.
data Model { accounts: Map<Who, Account>, codes: List<Text> = [] }

fn Model.invite(edit self, sender: Who, guest: Who, role: Role) {
  from = @accounts.get(sender) else return
  if from.is_disabled or from.sender is not none { return }
  was = @accounts.get(guest)
  is_free = was is none or (was?.sender is not none and was?.is_disabled == false)
  is_allowed = from.role is :admin
    or (from.role is :staff and role is :member and (was?.role else :member) is :member)
  if not (is_free and is_allowed) {
    expect invite_as(signed_in(sender.name), guest.name, role) fails _
    return
  }

  code = invite_as(signed_in(sender.name), guest.name, role)
  @accounts[guest] = Account { role, sender, code }
  @codes.push(code)
}

fn Model.try_link(edit self, code: Text) {
  holder = Who.all.first_where(who => @accounts.get(who)?.code == code)
  expect is_let_in(code) == (holder is not none)
  if holder is some(who) { @accounts[who] = Account { role: @accounts[who].role } }
}

fn Model.ask_for_link(edit self, who: Who) {
  account = @accounts.get(who)
  if account is not none and account?.code is none { return }
  wait(1h)
  since = checkpoint()
  anonymous().send(Server.reset.send_link("{who.name}@example.com"))
  wait(1m)
  expect since.outgoing_calls("MAIL").is_empty() == (account is none)
  if account is none { return }
  code = mailed_code(who.name, since)
  @accounts[who].code = code
  @codes.push(code)
}

fn Model.drop_invitations(edit self, sender: Who) {
  @accounts.retain((_, account) => account.sender != sender)
}

// The first admin makes these changes, and so is never refused.
fn Model.change(edit self, who: Who, event: Event) {
  was = copy (@accounts.get(who) else return)
  admin = signed_in("admin")
  id = id_of(admin, who.name)
  match event {
    :set_role(_, role) => {
      admin.send(Server.people.set_role(id, role))
      @accounts[who].role = role
      if role.rank() < was.role.rank() { @drop_invitations(who) }
    }
    :delete(_) => if was.sender is not none {
      admin.send(Server.people.withdraw(id))
      _ = @accounts.swap_remove(who)
    }
    else => {
      admin.send(Server.people.set_disabled(id, true))
      is_disabled = event is :disable(_)
      if not is_disabled { admin.send(Server.people.set_disabled(id, false)) }
      @accounts[who] = Account { ..was, is_disabled, code: none }
      @drop_invitations(who)
    }
  }
}

fn Model.expect_listed(self) {
  listed = signed_in("admin").send(Server.people.list())
  for who in Who.all {
    person = listed.first_where(it => it.email == "{who.name}@example.com")
    expect person.map(it => (it.role, it.is_disabled, it.is_invited))
      == @accounts.get(who).map(it => (it.role, it.is_disabled, it.sender is not none))
  }
}

test "nobody gets in by an invitation whose sender has since been disabled or demoted" (
  events: Events,
) {
  set_time_limit(5m)
  play(() => {
    var model = Model { accounts: Map() }
    for who in [Who.xia, :yan] {
      _ = invited(who.name, :admin)
      model.accounts[who] = Account { role: :admin }
    }

    model.invite(:xia, :pat, :admin)
    for event in events {
      match event {
        :invite(sender, guest, role) => model.invite(sender, guest, role)
        :accept(who) => if model.accounts.get(who)?.code is some(code) { model.try_link(code) }
        :ask_for_link(who) => model.ask_for_link(who)
        :set_role(who, _) | :disable(who) | :disable_and_enable(who) | :delete(who) => {
          model.change(who, event)
        }
        :restart => {
          kill()
          start([])
        }
      }

      model.expect_listed()
    }

    for code in copy model.codes { model.try_link(code) }
    model.expect_listed()
  })
}

test "inviting or accepting at the moment that the sender is removed leaves no invitation" {
  set_time_limit(120s)
  play(() => {
    ((xia, xia_id), admin) = (invited("xia", :admin), signed_in("admin"))
    accepting = Server.reset.set_password(invite_as(xia, "pat", :admin), "a-password")
    removing =
      each(Server.people.set_disabled(xia_id, true), Server.people.set_role(xia_id, :staff))
    racers = [
      (xia, Server.people.invite("quin", "quin@example.com", :admin)),
      (anonymous(), accepting),
      (copy admin, removing),
    ]

    replies = simulate(only: [], () => tasks.map_index(3, i => racers[i].0.post_call(racers[i].1)))
    expect replies[2].status() == 200
    listed = admin.send(Server.people.list())
    expect not listed.any(person => person.is_invited)
    expect listed.any(person => person.name == "pat") == (replies[1].status() == 200)
  })
}
