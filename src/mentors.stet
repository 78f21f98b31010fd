// The routes for who can mentor in what, and for how many juniors at once.
import error
import json { Json }
import server/http { Request, Response, SignedIn }
import server/verbs { Verbs }
import ./access
import ./paging { Page, Wanted }
import ./ratings { Levels }
import ./state { database, Mentor, Places, State }

pub fn add_routes(edit router: http.Router<Text>) {
  router.read("GET /mentors", list)
  router.write("PUT /mentors/:id", appoint)
  router.write("PUT /mentors/:id/places", set_places)
}

pub data MentorView is Json { id: Text, ratings: Levels, places: Int, places_taken: Int? }

fn view_for_all(id: Str, mentor: Mentor) -> MentorView {
  MentorView { id, ratings: mentor.levels, places: mentor.places, places_taken: none }
}

fn view_with_count(state: State, id: Str, mentor: Mentor) -> MentorView {
  MentorView { ..view_for_all(id, mentor), places_taken: state.places_taken(id) }
}

fn list(caller: SignedIn<Text>, request: Request, wanted: Wanted) -> Page<MentorView> {
  database.read(request, state => page(state, caller.id, wanted))
}

pub fn page(state: State, viewer: Str, wanted: Wanted) -> Page<MentorView> {
  access.permit(state, viewer, :see_board)
  rows = state.mentors.all()

  // These two calls are kept apart so that a junior's closure doesn't hold the state. If it did,
  // privacy.stet couldn't prove that their page doesn't depend on others' offers.
  if not access.may_see_places_taken(state, viewer) {
    return paging.reply(
      rows.page(wanted.from, wanted.limit, (id, mentor) => view_for_all(id, mentor))
    )
  }

  paging.reply(
    rows.page(wanted.from, wanted.limit, (id, mentor) => view_with_count(state, id, mentor))
  )
}

type Skills = Levels where it.size <= 100, "must have at most 100 topics"
data Appointment is Json { ratings: Skills, places: Places }

fn appoint(
  caller: SignedIn<Text>,
  request: Request,
  id: Str,
  appointment: Appointment,
) -> Response {
  database.write(request, caller, (state, tx) => {
    access.permit(state, tx.user_id, :rate_mentors)
    if not error.found(state.role_of(id)).can_mentor() {
      fail error.conflict("their role has to be mentor or lead", code: "cannot_mentor")
    }

    mentor = Mentor { levels: appointment.ratings, places: appointment.places }
    state.mentors.put(id, mentor)
    http.json_of(200, view_with_count(state, id, mentor))
  })
}

data NewPlaces is Json { places: Places }

// Fewer places only stops new juniors from coming. Those that the mentor has, they keep.
fn set_places(caller: SignedIn<Text>, request: Request, id: Str, new: NewPlaces) -> Response {
  database.write(request, caller, (state, tx) => {
    access.permit_self_or_lead(state, tx.user_id, id)
    mentor = Mentor { ..error.found(state.mentors.get(id)), places: new.places }
    state.mentors.put(id, mentor)
    http.json_of(200, view_with_count(state, id, mentor))
  })
}
