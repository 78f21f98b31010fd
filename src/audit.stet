// The routes that let a lead check the ratings against what was recorded.
import json { Json }
import server/http { Request, SignedIn }
import server/verbs { Verbs }
import ./access
import ./ledger { Outcome }
import ./paging { Page, Wanted }
import ./ratings { Bias, Levels }
import ./state { State, database }

pub fn add_routes(edit router: http.Router<Text>) {
  router.read("GET /outcomes", list_outcomes)
  router.read("GET /settings", list_settings)
  router.read("GET /replay", replay)
}

// They come in the order that they were recorded, which is the order to replay them in.
fn list_outcomes(caller: SignedIn<Text>, request: Request, wanted: Wanted) -> Page<Outcome> {
  database.read(request, state => outcomes_page(state, caller.id, wanted))
}

pub fn outcomes_page(state: State, viewer: Str, wanted: Wanted) -> Page<Outcome> {
  access.permit(state, viewer, :oversee)
  paging.reply(state.ledger.outcomes.all().page(wanted.from, wanted.limit, (_, outcome) => outcome))
}

pub data SettingView is Json { junior: Text, lead: Text, ratings: Levels, outcomes_before: Int }

// The oldest comes first. Each is replayed once `outcomes_before` outcomes have been.
fn list_settings(caller: SignedIn<Text>, request: Request, wanted: Wanted) -> Page<SettingView> {
  database.read(request, state => settings_page(state, caller.id, wanted))
}

pub fn settings_page(state: State, viewer: Str, wanted: Wanted) -> Page<SettingView> {
  access.permit(state, viewer, :oversee)
  paging.reply(state.ledger.settings.all().page(wanted.from, wanted.limit, (_, it) => {
    SettingView {
      junior: it.junior,
      lead: it.lead,
      ratings: it.levels,
      outcomes_before: it.outcomes_before,
    }
  }))
}

pub data Replay is Json {
  matches: Bool,
  outcomes: Int,
  ratings: Map<Text, Levels>,
  biases: Map<Text, Bias>,
}

fn replay(caller: SignedIn<Text>, request: Request) -> Replay {
  database.read(request, state => replay_report(state, caller.id))
}

pub fn replay_report(state: State, viewer: Str) -> Replay {
  access.permit(state, viewer, :oversee)
  replayed = ledger.replay(state.ledger.outcomes, state.ledger.settings)
  Replay {
    matches: replayed == state.ledger.standings(),
    outcomes: state.ledger.outcomes.size(),
    ratings: replayed.levels,
    biases: replayed.biases,
  }
}
