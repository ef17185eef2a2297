// The route that shows who would gain or lose from an edit, without making it.
import json { Json }
import server/db { Page, Tx }
import server/http
import server/owned
import server/verbs { Verbs }
import ./access { Developer, User }
import ./core/board { Board }
import ./core/comparison { Change }
import ./core/names { Group, Name, Plan, UserId }
import ./core/switch { Switch }
import ./stored_board
import ./switches
import ./users

pub fn add_routes(edit router: http.Router<Text>) {
  router.query("POST /switches/:name/preview", preview)
}

// A page is short, since each user on it may list every feature.
type Paging = owned.Wanted<100>

data FeatureImpact is Json { name: Name, gains: Int, losses: Int }

data UserImpact is Json {
  id: UserId,
  plan: Plan,
  group: Group,
  gains: List<Name>,
  loses: List<Name>,
}

data Preview is Json { features: List<FeatureImpact>, users: Page<UserImpact> }

fn preview(
  _: Developer,
  edit tx: Tx,
  request: http.Request,
  name: Name,
  switch: Switch,
  paging: Paging,
) -> Preview {
  before = stored_board.load(edit tx)
  after = switches.edited(edit tx, before, name, switch)
  headcounts = users.headcounts(edit tx)
  compared = request.compute(() => comparison.compare(before, after, headcounts))
  features = compared.impacts
    .filter((_, impact) => impact.gains > 0 or impact.losses > 0)
    .map((feature, impact) => FeatureImpact {
      name: feature,
      gains: impact.gains,
      losses: impact.losses,
    })

  page = users.page_in(edit tx, compared.affected, paging.page())
  items = request.compute(() => page.items.map(user => impact_on(user, before, after)))
  Preview {
    features: features.sorted_by(each => each.name[..]),
    users: Page { items, next: page.next },
  }
}

fn impact_on(user: User, before: Board, after: Board) -> UserImpact {
  Change { gains, loses } = comparison.change_for(before, after, user.segment())
  UserImpact { id: user.id, plan: user.plan, group: user.group, gains, loses }
}
