// Signing up, logging in and leaving, and appointing moderators.
import error
import server/account
import server/http { Anyone, NoLimit, Request, Response, SignedIn, Staff }
import server/members
import server/verbs { Verbs }
import ./state { admin_role, database, has_admin, moderator_role, State }

pub fn add_routes(edit router: http.Router<Text>) {
  router.write("POST /logout", log_out)
  router.write("PUT /moderators/:name", appoint)
  router.write("DELETE /moderators/:name", dismiss)

  // These hash a password, so they get a longer time limit.
  router.with(members.slow, group => {
    group.write("POST /join", join)
    group.write("POST /login", log_in)

    // This may also delete 10,000 drafts.
    group.with(http.Options { cpu: 10s }, inner => inner.write("DELETE /me", leave))
  })

  members.on_removed(edit router, database, State.remove_member)
}

// server/members limits the rate of these two itself.
fn join(_: Anyone<NoLimit>, request: Request) -> Response {
  members.sign_up_by_name(request, database)
}

fn log_in(_: Anyone<NoLimit>, request: Request) -> Response {
  members.log_in_by_name(request, database)
}

fn log_out(caller: SignedIn<Text>, request: Request) -> Response {
  members.log_out(request, caller, database)
}

// Ten minutes after logging in, a member has to send their password to do this.
fn leave(caller: SignedIn<Text>, request: Request) -> Response {
  password = account.password_if_sent(request)
  members.confirm_caller(request, caller, password, database, grace: 600s)
  database.write(request, caller, (state, tx) => {
    members.remove_account(edit tx, caller.id, members.as_self(), database)
    if tx.role >= admin_role and not has_admin(tx) {
      fail error.conflict("the last admin can't leave", code: "last_admin")
    }

    // `State.remove_member` deletes their other uploads a moment later.
    state.remove_drafts_of(tx.user_id)
    http.empty(204)
  })
}

fn appoint(caller: Staff<Text>, request: Request, name: Str) -> Response {
  set_role(caller, request, name, moderator_role)
}

fn dismiss(caller: Staff<Text>, request: Request, name: Str) -> Response {
  set_role(caller, request, name, 0)
}

// A moderator sees every nest, so only an admin decides who is one.
fn set_role(caller: Staff<Text>, request: Request, name: Str, role: Int) -> Response {
  if caller.role < admin_role { fail error.forbidden("only an admin chooses the moderators") }
  database.write(request, caller, (_, tx) => {
    // `by_name` skips a name that looks like an email address until that's been confirmed. Here a
    // name is only a name, and nothing confirms one.
    member = error.found(tx.members.any_by_name(name))
    members.set_role(edit tx, member.id, role, members.as_staff(caller), database)
    http.empty(204)
  })
}
