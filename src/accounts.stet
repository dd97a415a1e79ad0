// People log in with a name and a password. Admins add their accounts, and shut them out.
import error
import json { Json }
import server/account
import server/db { Tx }
import server/http { Anyone, NoLimit, Request, Response, SignedIn }
import server/members
import server/members_sql
import server/verbs { Verbs }
import ./access { Admin, Role, people }
import ./station_keys

pub fn add_routes(edit router: http.Router<Text>) {
  // These hash a password, which may have to wait its turn.
  router.with(members.slow, group => {
    group.write("POST /login", log_in)
    group.write("POST /password", change_password)
    group.change_after("POST /accounts", hash_password, add_account)
  })

  router.write("POST /logout", log_out)
  router.read("GET /accounts", list_accounts)
  router.change("POST /accounts/:id/disable", disable_account)
}

// The library slows down anyone who guesses.
fn log_in(_: Anyone<NoLimit>, request: Request) -> Response {
  members.log_in(request, members.login_in(request, "name"), people, (_, member) => {
    http.json(200, json.encode(Account.of(member)))
  })
}

fn log_out(caller: SignedIn<Text>, request: Request) -> Response {
  members.log_out(request, caller, people)
}

data PasswordChange is Json { password: account.Password, new_password: account.Password }

// Ends all of the caller's sessions, and replies with the token of a new one.
fn change_password(caller: SignedIn<Text>, request: Request, form: PasswordChange) -> Response {
  members.new_password(request, caller, form.password, form.new_password, people, (_, member) => {
    http.json(200, json.encode(Account.of(member)))
  })
}

data Account is Json { id: Text, name: Text, role: Role, is_disabled: Bool }

fn Account.of(member: members.Member) -> Account {
  role = Role.all.get(member.role) else panic("an account's role is one of Role's")
  Account { id: member.id, name: member.name, role, is_disabled: member.disabled }
}

data Accounts is Json { items: List<Account> }

fn list_accounts(_: Admin) -> Accounts {
  Accounts { items: members_sql.list().items.map(member => Account.of(member)) }
}

data NewAccount is Json { name: Text, password: Text, role: Role }
data HashedAccount { name: Text, password: members.PasswordHash, role: Role }

fn hash_password(_: Admin, take _key: http.CallKey, new: NewAccount) -> HashedAccount {
  password = members.hash_password(new.password, people)
  HashedAccount { name: new.name, password, role: new.role }
}

// An admin can give any role up to their own.
fn add_account(admin: Admin, edit tx: Tx, new: HashedAccount) -> Response {
  member = members.add_account(edit tx, new.name, new.password, people).to_member()
  members.set_role(edit tx, member.id, Int(new.role), members.as_staff(admin), people)
  http.json(201, json.encode(Account { ..Account.of(member), role: new.role }))
}

// What becomes of the working keys that an account made. Revoking them cuts their stations off, and
// keeping them lets their maker act as those stations, so neither is the default.
type KeyChoice = revoke | keep

data Disabling { keys: KeyChoice? = none }
Disabling is Json { null_is_none = false }

fn disable_account(
  admin: Admin,
  edit tx: Tx,
  id: Str,
  body: http.Body,
  form: http.Later<Disabling>,
) {
  disable(admin, edit tx, id, if body.bytes.is_empty() { none } else { form.read().keys })
}

// An owner may disable anyone else, and an admin only someone of a lower role. The library holds a
// caller's own account until their change commits, so an owner who disables another always remains.
fn permission_to_disable(admin: Admin, id: Str) -> members.Permission {
  if admin.role == Int(Role.owner) and id != admin.id {
    members.allowed_by_app()
  } else {
    members.as_staff(admin)
  }
}

fn disable(admin: Admin, edit tx: Tx, id: Str, choice: KeyChoice?) {
  // Only an owner gets past the library's rule about ranks, and never to disable themselves.
  claim before members.allowed_by_app() { admin.role == Int(Role.owner) and id != admin.id }
  claim before members.disable(_, disabled, _, _) { disabled == id }

  // Disabling waits for the account's writes and refuses any more, so it has to come first, or a
  // key that's being made would be missed. A failure afterward rolls it back.
  claim before station_keys.keys_made_by(_, _, maker) {
    maker == id and members.disable(id: id) returned _
  }

  // No key is left working unless the caller chose that.
  claim if succeeds and choice != :keep {
    last station_keys.keys_made_by returned keys
      and every key in keys { station_keys.revoke_made_key(key: key) returned _ }
  }

  // No key is revoked unless the caller chose that, and it's one of this account's.
  claim before station_keys.revoke_made_key(_, _, key) {
    choice == :revoke and last station_keys.keys_made_by returned keys and keys.has(key)
  }

  members.disable(edit tx, id, permission_to_disable(admin, id), people)
  keys = station_keys.keys_made_by(admin, edit tx, id)
  match choice {
    some(:revoke) => for key in keys { station_keys.revoke_made_key(admin, edit tx, key) }
    some(:keep) => {}
    none => if not keys.is_empty() {
      fail error.conflict(
        "The account made keys that still work. Set `keys` to revoke or keep.",
        code: "has_keys",
      )
    }
  }
}
