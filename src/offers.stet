// How an offer is shown, and the routes for listing offers and giving a task back.
import error
import json { Json }
import server/http { Request, Response, SignedIn }
import server/verbs { Verbs }
import ./access
import ./assigning
import ./board { TaskView }
import ./paging { Page, Wanted }
import ./ratings
import ./state { database, Kind, Offer, OfferStatus, RatingChange, State }

pub fn add_routes(edit router: http.Router<Text>) {
  router.read("GET /offers", list_active)
  router.read("GET /people/:id/offers", list_history)
  router.write("POST /offers/:id/decline", decline)
  router.write("POST /offers/:id/withdraw", withdraw)
}

pub data OfferView {
  id: Text,
  status: OfferStatus,
  kind: Kind,
  reason: Text,
  junior: Text?,
  senior: Text?,
  mentor: Text?,
  handed_by: Text?,
  level: Int,
  difficulty: Int,
  chance_percent: Int,
  made_at: Moment,
  rating_changes: List<RatingChange>,
  task: TaskView,
}

OfferView is Json { writes_null = true }

pub fn view_of(state: State, id: Str, offer: Offer, now: Moment) -> OfferView {
  OfferView {
    id,
    status: offer.status,
    kind: offer.kind,
    reason: offer.reason,
    junior: if offer.kind is :cover { none } else { offer.holder },
    senior: if offer.kind is :cover { offer.holder } else { none },
    mentor: offer.mentor,
    handed_by: offer.handed_by,
    level: offer.level,
    difficulty: offer.difficulty,
    chance_percent: ratings.chance_of_success(offer.level, offer.difficulty),
    made_at: offer.made_at,
    rating_changes: offer.changes,
    task: board.view_of(state, offer.task, state.task_of(offer), now),
  }
}

fn list_active(caller: SignedIn<Text>, request: Request, wanted: Wanted) -> Page<OfferView> {
  now = Clock.now()
  database.read(request, state => active_page(state, caller.id, wanted, now))
}

pub fn active_page(state: State, viewer: Str, wanted: Wanted, now: Moment) -> Page<OfferView> {
  access.permit(state, viewer, :oversee)
  rows = state.offers.all_by(it => it.active_task)
  paging.reply(rows.page(wanted.from, wanted.limit, (id, offer) => view_of(state, id, offer, now)))
}

// The offers that someone has had or has mentored, newest first.
fn list_history(
  caller: SignedIn<Text>,
  request: Request,
  id: Str,
  wanted: Wanted,
) -> Page<OfferView> {
  now = Clock.now()
  database.read(request, state => history_page(state, caller.id, id, wanted, now))
}

pub fn history_page(
  state: State,
  viewer: Str,
  id: Str,
  wanted: Wanted,
  now: Moment,
) -> Page<OfferView> {
  access.permit_self_or_lead(state, viewer, id)
  _ = error.found(state.people.get(id))
  rows = state.offers.all_with_key(it => it.person, id).reversed()
  paging.reply(rows.page(wanted.from, wanted.limit, (offer_id, offer) => {
    if not access.may_see_offer(state, viewer, offer) { return none }
    some(view_of(state, offer_id, offer, now))
  }))
}

// With no limit, a junior could sit on a task, and hand it back just before it counted as a
// failure.
const time_to_decline = 1h

fn decline(caller: SignedIn<Text>, request: Request, id: Str) -> Response {
  database.write(request, caller, (state, tx) => {
    offer = access.own_offer(state, tx.user_id, id)
    if offer.status is :active and offer.handed_by is not none {
      fail error.conflict("a lead handed you this, so ask one to withdraw it", code: "handed_over")
    }

    if offer.status is :active and tx.now > offer.made_at + time_to_decline {
      fail error.conflict(
        "it's too late to decline, so ask a lead to withdraw it",
        code: "too_late",
      )
    }

    declined = assigning.end_offer(edit state, id, :declined)
    http.json_of(200, view_of(state, id, declined, tx.now))
  })
}

fn withdraw(caller: SignedIn<Text>, request: Request, id: Str) -> Response {
  database.write(request, caller, (state, tx) => {
    access.permit(state, tx.user_id, :manage_tasks)
    withdrawn = assigning.end_offer(edit state, id, :withdrawn)
    http.json_of(200, view_of(state, id, withdrawn, tx.now))
  })
}
