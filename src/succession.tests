// Runs any sequence of starts on the real server and on a plain model of who the administrators
// are, which is written from README.md and NOTES.md. After each step, they have to agree on what
// everyone may do.
import server/members
import server/saved_state
import server/scenarios {
  TestClient, anonymous, as_user, checkpoint, kill, power_loss, set_disk_fault, start,
}
import ./main as service
import ./person { administrator_rank }
import ./scenes { log_in, sign_up }
import ./state { database }

with scenarios

// Runs the service, after doing with EARLIER_NAME what earlier versions did with ADMIN_NAME. That's
// the only way to get several administrators.
fn main() -> u8 {
  with saved_state.Store = database.open() {
    members.add_admin_from_env("EARLIER_NAME", "ADMIN_PASSWORD", database, administrator_rank)
  }

  service.main()
}

fn start_with(name: Str, password: Str = "", earlier_name: Str = "") {
  start(["ADMIN_NAME={name}", "ADMIN_PASSWORD={password}", "EARLIER_NAME={earlier_name}"])
}

type Who = root | ruth | rex
type Password = valid | refused | missing

type Step =
  | name(Who, Password)
  | name_in_capitals(Who)
  | name_nobody
  | name_in_earlier_version(Who)
  | join(Who)
  | cut_power

// `client` has the token of their first login.
data Account { client: TestClient, is_administrator: Bool }
type Model { accounts: Map<Who, Account> = Map() }

fn Who.password(self) -> Text { "{@name} passphrase" }

// A name that has an account is never added again.
fn Model.add_administrator(edit self, who: Who) {
  if not @accounts.has(who) {
    @accounts[who] = Account { client: log_in(who.name), is_administrator: true }
  }
}

fn Model.name(edit self, named: Who, password: Password) {
  if password is :valid { @add_administrator(named) }
  if @accounts.get(named)?.is_administrator == true {
    for who, edit account in @accounts { account.is_administrator = who == named }
  }
}

fn Model.follow(edit self, step: Step) {
  match step {
    :name(who, password) => {
      start_with(who.name, match password {
        :valid => who.password()
        :refused => "x"
        :missing => ""
      })

      @name(who, password)
    }
    :name_in_capitals(who) => {
      start_with(who.name.upper_ascii(), who.password())
      @name(who, :valid)
    }
    :name_nobody => start_with("")
    :name_in_earlier_version(who) => {
      start_with("", who.password(), earlier_name: who.name)
      @add_administrator(who)
    }
    :join(who) => if not @accounts.has(who) {
      @accounts[who] = Account { client: sign_up(who.name), is_administrator: false }
    }
    :cut_power => {
      power_loss()
      start_with("")
    }
  }
}

fn Model.compare(self) {
  for _, Account { client, is_administrator } in @accounts {
    statuses = [
      client.get("/people").status(),
      client.put("/people/cora", `{"role":"counsel"}`).status(),
      client.delete("/people/cora").status(),
    ]

    expect statuses == if is_administrator { [200, 200, 204] } else { [403, 403, 403] }
  }
}

// Cora is there to be given a role.
fn play(steps: [Step]) {
  scenarios.run(main, () => {
    _ = sign_up("cora")
    var model = Model {}
    for step in steps {
      model.follow(step)
      model.compare()
    }
  })
}

type Steps = List<Step> where it.size <= 12

test "only those whom the model calls administrators give or take a role" (steps: Steps) {
  set_time_limit(2m)
  play(steps)
}

// Random steps seldom begin with several administrators.
test "any of several administrators is the only one once they're named" {
  earlier = Who.all.map(who => Step.name_in_earlier_version(who))
  named = Step.name(each(Who.all), each(Password.all))
  play(earlier + [:name_nobody, named, :cut_power] + Who.all.map(who => Step.name(who, :valid)))
}

// Those whose logins let them list people.
fn administrators() -> List<Who> {
  Who.all.filter(who => {
    login = anonymous().post("/login", "name={who.name}&password={who.name}+passphrase", :form)
    login.status() == 200 and as_user(who.name).with_login(login).get("/people").status() == 200
  })
}

test "whatever fails during a start, it replaces all of the others or none" {
  set_time_limit(2m)
  scenarios.run(main, () => {
    for who in [Who.root, :ruth] { start_with("", who.password(), earlier_name: who.name) }
    named = each(Who.ruth, :rex)
    kill()

    // The second start names nobody, so it can't finish what the first one left undone.
    simulate(() => {
      start_with(named.name, named.password())
      start_with("")
    })

    found = administrators()
    expect found == [:root, :ruth] or found == [named]

    start_with(named.name, named.password())
    expect administrators() == [named]
  })
}

test "the service starts on a full disk when there's nobody to replace" {
  scenarios.run(main, () => {
    start_with("root", "root passphrase")
    root = log_in("root")
    kill()
    set_disk_fault(:full)
    start_with(each("root", "ruth", ""))
    expect root.get("/people").status() == 200
  })
}

test "the service doesn't start if it can't save that someone is replaced" {
  scenarios.run(main, () => {
    for who in [Who.root, :ruth] { start_with("", who.password(), earlier_name: who.name) }
    kill()
    set_disk_fault(each(:full, :error))
    since = checkpoint()
    start_with("ruth")
    expect since.exit_codes() == [1]
  })
}
