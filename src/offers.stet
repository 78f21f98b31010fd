// The routes for asking for work, and for what becomes of an offer.
import json { Json }
import server/http { Request, Response, SignedIn }
import server/verbs { Verbs }
import ./access
import ./assigning
import ./board { TaskView }
import ./matching { Kind }
import ./ratings
import ./state { database, Offer, OfferStatus, State }

pub fn add_routes(edit router: http.Router<Text>) { router.write("POST /offers", ask) }

data OfferView {
  id: Text,
  status: OfferStatus,
  kind: Kind,
  reason: Text,
  junior: Text,
  mentor: Text?,
  level: Int,
  difficulty: Int,
  chance_percent: Int,
  made_at: Moment,
  task: TaskView,
}

OfferView is Json { writes_null = true }

fn view_of(state: State, id: Str, offer: Offer, now: Moment) -> OfferView {
  OfferView {
    id,
    status: offer.status,
    kind: offer.kind,
    reason: offer.reason,
    junior: offer.junior,
    mentor: offer.mentor,
    level: offer.level,
    difficulty: offer.difficulty,
    chance_percent: ratings.chance_of_success(offer.level, offer.difficulty),
    made_at: offer.made_at,
    task: board.view_of(state, offer.task, state.task_of(offer), now),
  }
}

// A junior who has a task already is shown that one, so it's safe to ask twice.
fn ask(caller: SignedIn<Text>, request: Request) -> Response {
  database.write(request, caller, (state, tx) => {
    access.permit(state, tx.user_id, :ask_for_work)
    if state.offers.find(it => it.active_junior, tx.user_id) is some((held_id, held)) {
      return http.json_of(200, view_of(state, held_id, held, tx.now))
    }

    id = tx.new_id()
    offer = assigning.offer_next(edit state, tx.user_id, id, tx.now)
    http.json_of(201, view_of(state, id, offer, tx.now))
  })
}
