// Signing up, logging in and out, and appointing staff.
import error
import json { Json }
import settings
import server/http { Anyone, NoLimit, Request, Response, SignedIn, Staff }
import server/members
import server/verbs { Verbs }
import ./access { NamedAdmin, Role }
import ./state { database }

pub fn add_routes(edit router: http.Router<Text>) {
  router.write("POST /logout", log_out)
  router.write("PUT /members/:name/role", appoint)

  // These hash a password, so they get a longer time limit.
  router.with(members.slow, group => {
    group.write("POST /join", join)
    group.write("POST /login", log_in)
  })
}

// Adds the admin whom the settings name, unless that name has been used.
pub fn set_up_admin() -> NamedAdmin {
  members.add_admin_from_env("ADMIN_NAME", "ADMIN_PASSWORD", database, role: Role.admin.rank)
  name = settings.text("ADMIN_NAME") else return NamedAdmin { id: none }
  NamedAdmin { id: database.members().any_by_name(name)?.id }
}

// server/members limits the rate of these two itself.
fn join(_: Anyone<NoLimit>, request: Request) -> Response {
  members.sign_up_by_name(request, database)
}

fn log_in(_: Anyone<NoLimit>, request: Request) -> Response {
  members.log_in_by_name(request, database)
}

fn log_out(caller: SignedIn<Text>, request: Request) -> Response {
  members.log_out(request, caller, database)
}

data Appointment is Json { role: Role }

fn appoint(caller: Staff<Text>, request: Request, name: Str, appointment: Appointment) -> Response {
  database.write(request, caller, (_, tx) => {
    admin = access.writer(tx)
    admin.require_right(:appoint)
    error.check(appointment.role is not :admin, "an admin is added by the server's settings")

    // No address is ever confirmed here, so `by_name` would miss every account that's named by one.
    member = error.found(tx.members.any_by_name(name))

    // `as_staff` refuses any admin's account as `outranked`, even the caller's own.
    permission = if admin.overrules(member.id, settings.Given<NamedAdmin>.get()) {
      members.allowed_by_app()
    } else {
      members.as_staff(caller)
    }

    members.set_role(edit tx, member.id, appointment.role.rank, permission, database)
    http.empty(204)
  })
}
