// Accounts. Nobody signs up: the head teacher's comes from the settings, and they add the markers.
import error
import json { Json }
import settings
import server/account { Password }
import server/http { Anyone, Created, NoLimit, Reply, Request, Response, SignedIn, Staff }
import server/members { Member }
import server/rules
import server/saved_state { Tx }
import server/verbs { Verbs }
import ./state { database, head_role }

pub fn add_routes(edit router: http.Router<Text>) {
  router.write("POST /logout", log_out)
  router.read("GET /markers", list_markers)
  router.write("DELETE /markers/:id", dismiss_marker)

  // Hashing a password needs a longer time limit.
  router.with(members.slow, group => {
    group.write("POST /login", log_in)
    group.write("PUT /password", change_password)
    group.write("POST /markers", add_marker)
    group.write("POST /markers/:id/restore", restore_marker)
  })
}

// Leaves the head teacher whom HEAD_NAME names, new or not, as the only one with access.
pub fn appoint_head() {
  named = database.members().by_name(settings.text("HEAD_NAME") else "")
  if named is some(head) and not is_marker(head) {
    return database.change(rules.no_caller(), (_, tx) => admit_only(edit tx, head.id))
  }

  // The others are shut out in the same change, so that a crash can't leave two with access.
  members.add_admin_from_env_with(
    "HEAD_NAME",
    "HEAD_PASSWORD",
    database,
    role: head_role,
    (draft, added) => admit_only(edit draft.tx, added.id),
  )
}

fn admit_only(edit tx: Tx, head_id: Str) {
  // No head teacher outranks another, but whoever starts the server decides between them.
  permission = members.allowed_by_app()
  tx.allow_when_full()
  for member in tx.members.list().items {
    if member.id == head_id {
      if member.disabled { members.enable(edit tx, member.id, permission, database) }
    } else if not is_marker(member) and not member.disabled {
      members.disable(edit tx, member.id, permission, database)
    }
  }
}

// server/members limits guessing itself.
fn log_in(_: Anyone<NoLimit>, request: Request) -> Response {
  members.log_in_by_name(request, database)
}

fn log_out(caller: SignedIn<Text>, request: Request) -> Response {
  members.log_out(request, caller, database)
}

data PasswordChange is Json { old_password: Password, new_password: Password }

fn change_password(caller: SignedIn<Text>, request: Request, form: PasswordChange) -> Response {
  members.new_password(
    request,
    caller,
    form.old_password,
    form.new_password,
    database,
    (_, member) => member.to_response(),
  )
}

data NewMarker is Json { name: Text, password: Text }
data Marker is Json { id: Text, name: Text, is_dismissed: Bool }
data Markers is Json { markers: List<Marker> }

// One who has been dismissed is still a marker, since their marks count. A head teacher who has
// been shut out isn't.
fn is_marker(member: Member) -> Bool { member.role < head_role }

pub fn has_marker(tx: Tx, id: Str) -> Bool {
  tx.members.get(id) is some(member) and is_marker(member)
}

// Fails with 404 if the id is nobody's, or a head teacher's.
fn check_has_marker(tx: Tx, id: Str) {
  if not has_marker(tx, id) { fail error.not_found() }
}

fn add_marker(head: Staff<Text>, request: Request, new: NewMarker) -> Response {
  hash = members.hash_password(new.password, database)
  database.write(request, head, (_, tx) => {
    added = members.add_account(edit tx, new.name, hash, database)
    Created(Marker { id: added.id, name: added.name, is_dismissed: false }).respond()
  })
}

fn list_markers(_: Staff<Text>) -> Markers {
  accounts = database.members().list().items.filter(member => is_marker(member))
  Markers {
    markers: accounts.map(it => Marker { id: it.id, name: it.name, is_dismissed: it.disabled }),
  }
}

// The account is disabled and not removed, since its marks still count.
fn dismiss_marker(head: Staff<Text>, request: Request, id: Str) -> Response {
  database.write(request, head, (state, tx) => {
    check_has_marker(tx, id)
    members.disable(edit tx, id, members.as_staff(head), database)
    if tx.members.get(id)?.disabled != true { panic("a dismissed marker's account is disabled") }
    state.claims.remove(id)
    http.empty(204)
  })
}

data Restoration is Json { password: Text }

// A new account would be handed this marker's own first markings, so they get the old one back.
fn restore_marker(head: Staff<Text>, request: Request, id: Str, new: Restoration) -> Response {
  hash = members.hash_password(new.password, database)
  database.write(request, head, (_, tx) => {
    check_has_marker(tx, id)
    members.set_password(edit tx, id, hash, members.as_staff(head), database)
    members.enable(edit tx, id, members.as_staff(head), database)
    http.empty(204)
  })
}
