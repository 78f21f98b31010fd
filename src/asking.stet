// The route by which a junior asks for their next task.
import error
import server/http { Request, Response, SignedIn }
import server/saved_state { Tx }
import server/verbs { Verbs }
import ./access
import ./assigning { Terms }
import ./candidates { candidates_for, mentors_in }
import ./deadlines
import ./eligibility { has_a_stretch, has_urgent_work, has_work_in_reach, is_open_to, is_waiting }
import ./matching
import ./offers
import ./reasons
import ./roster { Roster }
import ./state { database, Offer, State }

pub fn add_routes(edit router: http.Router<Text>) { router.write("POST /offers", ask) }

fn ask(caller: SignedIn<Text>, request: Request) -> Response {
  database.write(request, caller, (state, tx) => give_work(edit state, edit tx))
}

// A junior who has a task already is shown that one, so it's safe to ask twice.
fn give_work(edit state: State, edit tx: Tx) -> Response {
  spec waits = is_waiting(old state, old tx.user_id)
  spec could_stretch = has_a_stretch(old state, old tx.user_id, old tx.now)
  spec is_needed = has_urgent_work(old state, old tx.user_id, old tx.now)

  // A junior who is waiting is only refused if nothing on the board suits them.
  claim if waits {
    succeeds == (could_stretch or has_work_in_reach(old state, old tx.user_id))
  }

  // They get a stretch whenever time and mentoring allow one, unless urgent work needs them.
  claim if waits and succeeds {
    result.status == 201 and any id: Text {
      state.offers.row(id) is some(offer)
        and offer.holder == old tx.user_id
        and offer.status is :active
        and (offer.kind is :urgent) == is_needed
        and (offer.kind is :stretch) == (could_stretch and not is_needed)
    }
  }

  access.permit(state, tx.user_id, :ask_for_work)
  if state.offers.find(it => it.active_junior, tx.user_id) is some((held_id, held)) {
    return http.json_of(200, offers.view_of(state, held_id, held, tx.now))
  }

  id = tx.new_id()
  offer = offer_next(edit state, tx.user_id, id, tx.now)
  http.json_of(201, offers.view_of(state, id, offer, tx.now))
}

// Fails with 409 and the reason, if nothing suits the junior.
fn offer_next(edit state: State, junior: Str, offer_id: Str, now: Moment) -> Offer {
  claim succeeds == (has_work_in_reach(old state, junior) or has_a_stretch(old state, junior, now))
  claim if succeeds {
    (result.kind is :urgent) == has_urgent_work(old state, junior, now)
  }

  claim if succeeds and result.kind is not :urgent {
    (result.kind is :stretch) == has_a_stretch(old state, junior, now)
  }

  claim if succeeds {
    is_open_to(old state, junior, result.task) and result.difficulty <= result.level + 150
  }

  claim if succeeds { (old state).bears_out(result, now) }
  claim if succeeds { state.offers.row(offer_id) == result }

  (levels, today) = (state.ledger.levels_of(junior), deadlines.today(now))
  (tasks, roster) = (candidates_for(state, junior), Roster(mentors_in(state, :now(freed: none))))
  choice = matching.choose(tasks, levels, roster, today) else {
    obstacle = matching.nearest_obstacle(tasks, levels, roster, today)
    fail error.conflict(
      "No open task suits you right now. {reasons.no_stretch(obstacle)}",
      code: "nothing_suits",
    )
  }

  prove (choice.kind is :urgent) == has_urgent_work(state, junior, now)
  prove if choice.kind is not :urgent {
    (choice.kind is :stretch) == has_a_stretch(state, junior, now)
  }

  reason = match choice.kind {
    :urgent => reasons.for_urgent(choice, levels)
    :stretch => {
      mentor = choice.mentor else panic("a stretch has a mentor")
      reasons.for_stretch(choice, levels, state.name_of(mentor), today)
    }
    :routine =>
      reasons.for_routine(choice, levels, matching.nearest_obstacle(tasks, levels, roster, today))
  }

  assigning.assign(edit state, offer_id, Terms.for_junior(choice), junior, levels, reason, now)
}
