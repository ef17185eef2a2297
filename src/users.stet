// The routes by which the developer says who the app's users are.
import error
import json { Json }
import sql { Row }
import server/db { Page, PageRequest, Tx }
import server/http
import server/owned
import server/verbs { Verbs }
import ./access { Developer, User, Writer }
import ./catalog
import ./core/names { Group, Plan, UserId }
import ./core/segments { Headcount, Segment, set_apart }
import ./refusals { refuse_any }
import ./rows

pub fn add_routes(edit router: http.Router<Text>) {
  router.query("GET /users", list_users)
  router.query("GET /users/:id", show_user)
  router.change("PUT /users/:id", put_user)
  router.change("DELETE /users/:id", delete_user)
  router.with(http.Options { max_body: 1 << 20 }, large => large.change("POST /users", put_users))
}

// Reads a list's `after` and `limit` from the query string.
pub type Paging = owned.Wanted<1_000>

fn list_users(_: Developer, edit tx: Tx, paging: Paging) -> Page<User> {
  tx.page<User>(access.users(), "id", paging.page())
}

// Returns a page of the users who are in any of the segments. Each of the `named` users is only in
// their own.
pub fn page_in(
  edit tx: Tx,
  segments: [Segment],
  named: Set<UserId>,
  wanted: PageRequest,
) -> Page<User> {
  ids = segments.filter_map(each => each.user)
  shared = segments.filter(each => each.user is none)
  (plans, groups) = (shared.map(each => each.plan), shared.map(each => each.group))

  // Inside a `case` or before `is true`, `in` has Postgres look each user up in a hash table.
  // Otherwise it's a join, which may compare every user with every item.
  members = access.users().where("""
    case when app_user.id in (select unnest({named}::text[]))
      then app_user.id in (select unnest({ids}::text[]))
      else (app_user.plan, app_user.group_number)
        in (select * from unnest({plans}::text[], {groups}::bigint[]))
    end
    """)
  tx.page<User>(members, "id", wanted)
}

data Tally is Row { plan: Plan, group_number: Group, users: Size }

fn totals(edit tx: Tx) -> List<Headcount> {
  tallies = tx.all<Tally>("""
    select plan, group_number, count(*) as users from {access.users()} group by plan, group_number
    """)
  tallies.map(tally => {
    Headcount {
      segment: Segment { plan: tally.plan, group: tally.group_number },
      users: tally.users,
    }
  })
}

// Each of the `named` users is counted in a segment of their own, and not with the others.
pub fn headcounts(edit tx: Tx, named: Set<UserId>) -> List<Headcount> {
  set_apart(totals(edit tx), find_all(edit tx, named).map(user => user.segment()))
}

fn find_all(edit tx: Tx, ids: Set<UserId>) -> List<User> {
  if ids.is_empty() { return [] }

  tx.all<User>(
    "select * from {access.users()} where (id in (select unnest({ids}::text[]))) is true"
  )
}

// Returns every listed plan with every listed group, and each of the `named` users where they are.
pub fn all_segments(edit tx: Tx, named: Set<UserId>) -> List<Segment> {
  claim if succeeds {
    any catalog.load returned listed {
      any find_all(_, ids) returned found {
        ids == named and every segment: Segment {
          result.has(segment)
            == (listed.allows(segment) or any user in found { user.segment() == segment })
        }
      }
    }
  }

  catalog.load(edit tx).segments() + find_all(edit tx, named).map(user => user.segment())
}

pub fn find(edit tx: Tx, id: UserId) -> User {
  tx.find<User>(access.users(), id) else fail error.new(404, "no such user", code: "unknown_user")
}

// The router never passes this id on, so the app couldn't ask about its user. `UserId` allows it so
// that a row which already has it can be read.
pub fn require_reachable(ids: Set<UserId>) {
  error.check(ids.all(id => id != "\u{fffd}"), "an id can't be just U+FFFD", code: "bad_request")
}

pub fn require_known(edit tx: Tx, ids: Set<UserId>) {
  if ids.is_empty() { return }

  known = tx.all<UserId>("select id from {access.users()} where id = any({ids})")
  refuse_any(
    "users",
    ids.difference(Set.of(known)).keys().sorted(),
    error.new(422, "these aren't users", code: "unknown_user"),
  )
}

fn show_user(_: Developer, edit tx: Tx, id: UserId) -> User { find(edit tx, id) }

fn save(writer: Writer, edit tx: Tx, users: [User]) {
  catalog.require_listed(edit tx, users.map(user => user.plan), users.map(user => user.group))
  rows.upsert(
    edit tx,
    access.writable_users(writer),
    users,
    key: user => user.id,
    on_conflict: "(id) do update set plan = excluded.plan, group_number = excluded.group_number",
  )
}

data Placement is Json { plan: Plan, group: Group }

fn put_user(writer: Writer, edit tx: Tx, id: UserId, placement: Placement) -> User {
  user = User { id, plan: placement.plan, group: placement.group }
  save(writer, edit tx, [user])
  user
}

const max_batch = 1_000

type UserList = List<User> where it.size <= max_batch
data Batch is Json { users: UserList }

// Adds or moves all of the users, or none of them.
fn put_users(writer: Writer, edit tx: Tx, batch: Batch) {
  ids = Set.of(batch.users.map(user => user.id))
  error.check(ids.size == batch.users.size, "a user is listed twice", code: "repeated_user")
  require_reachable(ids)
  save(writer, edit tx, batch.users)
}

// A foreign key takes them off every list that names them.
fn delete_user(writer: Writer, edit tx: Tx, id: UserId) {
  tx.delete(access.writable_users(writer), find(edit tx, id))
}
