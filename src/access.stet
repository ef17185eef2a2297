// Who is calling, and which rows they may reach. A statement takes each table from one of these
// functions, and a table can only be written with a `Writer`.

import error
import json { Json }
import keys
import sql { Row }
import server/auth
import server/http { Staff }
import server/tables
import server/verbs
import ./core/names { Group, Name, Plan, UserId }
import ./core/segments { Segment }

// In order of rank, since the library knows a role by its number.
pub type Role = app | developer

pub type Developer = Staff<Text>

// The developer, in a request that has no condition. No route checks one, so it would be ignored.
pub check Writer { developer: Developer }

pub Writer is verbs.Caller<Text> {
  checks = ["unconditional"]

  fn enter(_by: Developer, request: http.Request) {
    error.check(
      request.header_bytes("if-match") is none and request.header_bytes("if-none-match") is none,
      "a write can't have If-Match or If-None-Match",
      code: "unsupported_condition",
    )
  }

  fn admit(take by: Developer, _given: (), edit _tx: verbs.NoDatabase) -> Writer {
    Writer { developer: by }
  }
}

pub data Tokens { app: keys.Key, admin: keys.Key }

// The app's token is tried first, so it stays read-only even if both settings have the same value.
pub fn sign_in(request: http.SignInRequest, tokens: Tokens) -> auth.SignIn<Text> {
  // Only a caller who sent one of the tokens is known, and only the developer's outranks the app.
  claim if result is :known(caller) {
    if caller.role == Int(Role.app) {
      auth.verify_key(given: request.bearer(), k: tokens.app) returned some(_)
    } else {
      auth.verify_key(given: request.bearer(), k: tokens.app) returned none
        and auth.verify_key(given: request.bearer(), k: tokens.admin) returned some(_)
    }
  }

  app = auth.verify_key("APP_TOKEN", request.bearer(), tokens.app) catch e {
    return auth.key_unavailable(e)
  }

  if app is not none { return auth.by_proof(app, Int(Role.app)) }

  admin = auth.verify_key("ADMIN_TOKEN", request.bearer(), tokens.admin) catch e {
    return auth.key_unavailable(e)
  }

  auth.by_proof(admin, Int(Role.developer))
}

pub type Plans {}
pub data PlanRow is Row { name: Plan }

Plans is tables.Unowned {
  name = "plan"
  Public = PlanRow
}

pub fn plans() -> sql.Rows<PlanRow> { Plans.readable() }

pub fn writable_plans(writer: Writer) -> sql.Writable<Plans, sql.Everyone> {
  Plans.whole().for_staff(writer.developer)
}

pub type Groups {}
pub data GroupRow is Row { number: Group }

Groups is tables.Unowned {
  name = "user_group"
  Public = GroupRow
}

pub fn groups() -> sql.Rows<GroupRow> { Groups.readable() }

pub fn writable_groups(writer: Writer) -> sql.Writable<Groups, sql.Everyone> {
  Groups.whole().for_staff(writer.developer)
}

pub type Users {}
pub data User is Json { id: UserId, plan: Plan, group: Group }
pub User is Row { group as "group_number" }

Users is tables.Unowned {
  name = "app_user"
  Public = User
}

pub fn User.segment(self) -> Segment {
  claim result.plan == @plan and result.group == @group and result.user == some(@id)

  Segment { plan: @plan, group: @group, user: @id }
}

pub fn users() -> sql.Rows<User> { Users.readable() }

pub fn writable_users(writer: Writer) -> sql.Writable<Users, sql.Everyone> {
  Users.whole().for_staff(writer.developer)
}

pub type Switches {}

// A list that's none covers all.
pub data SwitchRow is Row { name: Name, plans: List<Plan>?, groups: List<Group>?, is_kept: Bool }

Switches is tables.Unowned {
  name = "switch"
  Public = SwitchRow
}

pub fn switches() -> sql.Rows<SwitchRow> { Switches.readable() }

pub fn writable_switches(writer: Writer) -> sql.Writable<Switches, sql.Everyone> {
  Switches.whole().for_staff(writer.developer)
}

pub type Prerequisites {}
pub data PrerequisiteRow is Row { dependent: Name, required: Name, must_be_on: Bool }

Prerequisites is tables.Unowned {
  name = "prerequisite"
  Public = PrerequisiteRow
}

pub fn prerequisites() -> sql.Rows<PrerequisiteRow> { Prerequisites.readable() }

pub fn writable_prerequisites(writer: Writer) -> sql.Writable<Prerequisites, sql.Everyone> {
  Prerequisites.whole().for_staff(writer.developer)
}

pub type NamedUsers {}
pub data NamedUserRow is Row { switch_name: Name, user_id: UserId, is_included: Bool }

NamedUsers is tables.Unowned {
  name = "named_user"
  Public = NamedUserRow
}

pub fn named_users() -> sql.Rows<NamedUserRow> { NamedUsers.readable() }

pub fn writable_named_users(writer: Writer) -> sql.Writable<NamedUsers, sql.Everyone> {
  NamedUsers.whole().for_staff(writer.developer)
}
