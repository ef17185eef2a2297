// The route that shows who would gain or lose from an edit, without making it.
import json { Json }
import server/db { Page, Tx }
import server/http
import server/owned
import server/verbs { Verbs }
import ./access { Developer, User }
import ./core/board { Board }
import ./core/comparison {
  Change, Comparison, Impact, are_affected, are_impacts, turns_on, users_gaining,
}
import ./core/names { Group, Name, Plan, UserId }
import ./core/segments { Headcount }
import ./core/switch { WrittenSwitch }
import ./stored_board
import ./switches
import ./users

pub fn add_routes(edit router: http.Router<Text>) {
  router.with(
    http.Options { max_body: switches.max_edit_size },
    large => large.query("POST /switches/:name/preview", preview),
  )
}

// A page is short, since each user on it may list every feature.
type Paging = owned.Wanted<100>

data FeatureImpact is Json { name: Name, gains: Int, losses: Int }

data UserImpact is Json {
  id: UserId,
  plan: Plan,
  group: Group,
  gains: List<Name>,
  loses: List<Name>,
}

data Preview is Json { features: List<FeatureImpact>, users: Page<UserImpact> }

// The features that anyone would gain or lose are listed, each with its totals.
spec fn has_totals(
  features: [FeatureImpact],
  before: Board,
  after: Board,
  headcounts: [Headcount],
) -> Bool {
  every shown in features {
    shown.gains == users_gaining(before, after, shown.name, headcounts)
      and shown.losses == users_gaining(after, before, shown.name, headcounts)
  }
    and every name, _ in after.switches {
      if users_gaining(before, after, name, headcounts) > 0
          or users_gaining(after, before, name, headcounts) > 0 {
        any shown in features { shown.name == name }
      }
    }
}

// Each of the users is shown with just the features that they would gain, and would lose.
spec fn describes(items: [UserImpact], listed: [User], before: Board, after: Board) -> Bool {
  items.size == listed.size and every at, user in listed {
    items[at].id == user.id and every name: Name {
      items[at].gains.has(name) == turns_on(before, after, name, user.segment())
        and items[at].loses.has(name) == turns_on(after, before, name, user.segment())
    }
  }
}

// A user is told apart from their plan and group if they're named before the edit, or after it.
spec fn are_named(ids: Set<UserId>, before: Board, after: Board) -> Bool {
  every id: UserId { ids.has(id) == (before.names(id) or after.names(id)) }
}

fn preview(
  _: Developer,
  edit tx: Tx,
  request: http.Request,
  name: Name,
  sent: WrittenSwitch,
  paging: Paging,
) -> Preview {
  // The reply is the difference that this edit makes to the switches that were loaded.
  claim if succeeds {
    any stored_board.load returned was {
      any switches.edited returned will_be {
        will_be.is_edit_of(was, name, sent.switch())
          and any users.headcounts(_, ids) returned counted {
            are_named(ids, was, will_be)
              and has_totals(result.features, was, will_be, counted)
              and any users.page_in(_, segments, apart, _) returned listed {
                are_named(apart, was, will_be)
                  and are_affected(segments, was, will_be, counted)
                  and describes(result.users.items, listed.items, was, will_be)
              }
          }
      }
    }
  }

  before = stored_board.load(edit tx)
  after = switches.edited(edit tx, before, name, sent.switch())
  named = named_on_either(before, after)
  headcounts = users.headcounts(edit tx, named)
  compared = compare(request, before, after, headcounts)
  page = users.page_in(edit tx, compared.affected, named, paging.page())
  items = impacts_on(request, page.items, before, after)
  features = changed_features(compared.impacts)
  prove after.is_edit_of(before, name, sent.switch())
  prove has_totals(features, before, after, headcounts)
  prove any users.headcounts(_, ids) returned counted {
    are_named(ids, before, after) and identical(counted, headcounts)
  }

  prove any users.page_in(_, segments, apart, _) returned listed {
    are_named(apart, before, after)
      and are_affected(segments, before, after, headcounts)
      and describes(items, listed.items, before, after)
  }

  Preview { features, users: Page { items, next: page.next } }
}

fn named_on_either(before: Board, after: Board) -> Set<UserId> {
  claim are_named(result, before, after)

  before.named_users().union(after.named_users())
}

fn compare(
  request: http.Request,
  before: Board,
  after: Board,
  headcounts: [Headcount],
) -> Comparison {
  claim if succeeds { are_impacts(result.impacts, before, after, headcounts) }
  claim if succeeds { are_affected(result.affected, before, after, headcounts) }

  request.compute(() => comparison.compare(before, after, headcounts))
}

// Returns the features that anyone would gain or lose, in order of their names.
fn changed_features(impacts: Map<Name, Impact>) -> List<FeatureImpact> {
  claim every shown in result {
    impacts.get(shown.name) is some(impact)
      and impact.gains == shown.gains
      and impact.losses == shown.losses
  }

  claim every name, impact in impacts {
    if impact.gains > 0 or impact.losses > 0 {
      any shown in result { shown.name == name }
    }
  }

  impacts
    .filter((_, impact) => impact.gains > 0 or impact.losses > 0)
    .map((name, impact) => FeatureImpact { name, gains: impact.gains, losses: impact.losses })
    .sorted_by(each => each.name[..])
}

fn impacts_on(
  request: http.Request,
  listed: [User],
  before: Board,
  after: Board,
) -> List<UserImpact> {
  claim if succeeds { describes(result, listed, before, after) }

  request.compute(() => listed.map(user => impact_on(user, before, after)))
}

fn impact_on(user: User, before: Board, after: Board) -> UserImpact {
  Change { gains, loses } = comparison.change_for(before, after, user.segment())
  UserImpact { id: user.id, plan: user.plan, group: user.group, gains, loses }
}
