// The routes for posting tasks and looking at them.
import error
import json { Json }
import time { Date }
import server/http { Request, Response, SignedIn }
import server/verbs { Verbs }
import ./access
import ./deadlines
import ./paging { Page, PageSize }
import ./ratings { Guess, Topics }
import ./state { database, Details, State, Task, TaskStatus, Title }

pub fn add_routes(edit router: http.Router<Text>) {
  router.write("POST /tasks", post)
  router.read("GET /tasks", list)
  router.read("GET /tasks/:id", show)
  router.write("PUT /tasks/:id", revise)
  router.write("POST /tasks/:id/cancel", cancel)
}

pub data TaskView is Json {
  id: Text,
  title: Text,
  details: Text,
  topics: List<Text>,
  lead: Text,
  guess: Int,
  difficulty: Int,
  due: Date,
  is_close_to_deadline: Bool,
  status: TaskStatus,
}

pub fn view_of(state: State, id: Str, task: Task, now: Moment) -> TaskView {
  TaskView {
    id,
    title: task.title,
    details: task.details,
    topics: task.topics,
    lead: task.lead,
    guess: task.guess,
    difficulty: state.difficulty_of(task),
    due: task.due,
    is_close_to_deadline: deadlines.is_close(task.due, deadlines.today(now)),
    status: task.status,
  }
}

data Draft is Json { title: Title, details: Details = "", topics: Topics, guess: Guess, due: Date }

fn Draft.to_task(self, lead: Str) -> Task {
  Task {
    title: @title,
    details: @details,
    topics: @topics,
    lead,
    guess: @guess,
    due: @due,
    status: :open,
  }
}

fn post(caller: SignedIn<Text>, request: Request, draft: Draft) -> Response {
  database.write(request, caller, (state, tx) => {
    access.permit(state, tx.user_id, :manage_tasks)
    (id, task) = (tx.new_id(), draft.to_task(tx.user_id))
    state.tasks.insert(id, task)
    http.json_of(201, view_of(state, id, task, tx.now))
  })
}

pub data Search is http.Query { status: TaskStatus = :open, from: Text = "", limit: PageSize = 50 }

// The earliest deadline comes first.
fn list(caller: SignedIn<Text>, request: Request, search: Search) -> Page<TaskView> {
  now = Clock.now()
  database.read(request, state => page(state, caller.id, search, now))
}

pub fn page(state: State, viewer: Str, search: Search, now: Moment) -> Page<TaskView> {
  access.permit(state, viewer, :see_board)
  rows = state.tasks.all_by(it => it.status_and_due).under(search.status.name)
  paging.reply(rows.page(search.from, search.limit, (id, task) => view_of(state, id, task, now)))
}

fn show(caller: SignedIn<Text>, request: Request, id: Str) -> TaskView {
  now = Clock.now()
  database.read(request, state => one_task(state, caller.id, id, now))
}

pub fn one_task(state: State, viewer: Str, id: Str, now: Moment) -> TaskView {
  access.permit(state, viewer, :see_board)
  view_of(state, id, error.found(state.tasks.get(id)), now)
}

fn open_task(state: State, id: Str) -> Task {
  task = error.found(state.tasks.get(id))
  if task.status is not :open {
    fail error.conflict("only an open task can be changed", code: "not_open")
  }

  task
}

fn revise(caller: SignedIn<Text>, request: Request, id: Str, draft: Draft) -> Response {
  database.write(request, caller, (state, tx) => {
    access.permit(state, tx.user_id, :manage_tasks)
    task = draft.to_task(open_task(state, id).lead)
    state.tasks.put(id, task)
    http.json_of(200, view_of(state, id, task, tx.now))
  })
}

fn cancel(caller: SignedIn<Text>, request: Request, id: Str) -> Response {
  database.write(request, caller, (state, tx) => {
    access.permit(state, tx.user_id, :manage_tasks)
    task = Task { ..open_task(state, id), status: :canceled }
    state.tasks.put(id, task)
    http.json_of(200, view_of(state, id, task, tx.now))
  })
}
