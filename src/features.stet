// The routes that tell the app what a user gets. They're the only ones that its token may call.
import json { Json }
import server/db { Tx }
import server/http { SignedIn }
import server/verbs { Verbs }
import ./core/audience { is_on }
import ./core/names { Name, UserId }
import ./stored_board
import ./switches
import ./users

pub fn add_routes(edit router: http.Router<Text>) {
  router.query("GET /users/:id/features", list_features)
  router.query("GET /users/:id/features/:name", show_feature)
}

data Features is Json { features: Map<Name, Bool> }

fn list_features(_: SignedIn<Text>, edit tx: Tx, id: UserId) -> Features {
  // The reply has every switch that was loaded, each as the rule says for this user.
  claim if succeeds {
    any users.find(id: asked) returned found {
      asked == id and any stored_board.load_for(id: named) returned board {
        named == id and every name: Name {
          result.features.get(name)
            == if board.switches.has(name) {
              some(is_on(board, name, found.segment()))
            } else {
              none
            }
        }
      }
    }
  }

  user = users.find(edit tx, id)
  Features { features: audience.features(stored_board.load_for(edit tx, id), user.segment()) }
}

data Feature is Json { on: Bool }

fn show_feature(caller: SignedIn<Text>, edit tx: Tx, id: UserId, name: Name) -> Feature {
  claim if succeeds {
    any users.find(id: asked) returned found {
      asked == id and any stored_board.load_for(id: named) returned board {
        named == id and result.on == is_on(board, name, found.segment())
      }
    }
  }

  told = list_features(caller, edit tx, id).features
  Feature { on: told.get(name) else fail switches.unknown() }
}
