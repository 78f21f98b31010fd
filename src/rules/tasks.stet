// The rules on posting and changing tasks. The one that ties a task's status to its offers is in
// rules/offers.stet.
part of state

fn check_tasks(before: State, after: State, is_lead: Bool, edit tx: Tx) {
  tasks_by_leads = after.tasks.all_changes(before.tasks, (_, old_task, new_task) => {
    is_lead or is_taken_or_given_back(old_task, new_task)
  })

  kept_tasks_by_leads = tx.keeps_rule(
    "only a lead posts or changes a task, beyond taking it or giving it back",
    tasks_by_leads,
  )
  proved require kept_tasks_by_leads

  frozen = after.tasks.all_changes(before.tasks, (_, old_task, new_task) => {
    if old_task is some(was) { is_revised_or_moved_on(was, new_task) } else { true }
  })

  kept_frozen = tx.keeps_rule("only an open task is revised or canceled", frozen)
  proved require kept_frozen

  no_easier = after.tasks.all_changes(before.tasks, (_, old_task, new_task) => {
    if old_task is some(was) and new_task is some(task) and task.guess > was.guess {
      task.guess + after.ledger.bias_of(task.lead) > was.guess + before.ledger.bias_of(was.lead)
    } else {
      true
    }
  })

  kept_no_easier = tx.keeps_rule("raising a guess makes a task harder", no_easier)
  proved require kept_no_easier

  same_lead = after.tasks.all_changes(
    before.tasks,
    (_, old_task, new_task) => old_task is none or new_task?.lead == old_task?.lead,
  )
  kept_same_lead = tx.keeps_rule("a task's lead never changes", same_lead)
  proved require kept_same_lead

  // Each request for work looks through the open tasks, while other writers wait.
  open_count = after.tasks.count_by(it => it.status, "open")
  within_limit = open_count <= 10_000 or after.tasks.size() <= before.tasks.size()
  tx.guard_rule("the board has room", within_limit, message: "There are 10,000 open tasks already.")
}

// A junior's request can move a task between open and assigned, but changes nothing else of it.
fn is_taken_or_given_back(old_task: Task?, new_task: Task?) -> Bool {
  old_task is some(was)
    and new_task is some(task)
    and was.status is :open | :assigned
    and task.status is :open | :assigned
    and task == Task { ..was, status: task.status }
}

// A task's terms only change while it stays open, so it can't be made harder or sooner once it has
// passed the rules on offers. Done and canceled are final.
fn is_revised_or_moved_on(was: Task, new_task: Task?) -> Bool {
  task = new_task else return false
  match (was.status, task.status) {
    (:open, :open) => true
    (:open, :assigned | :canceled) | (:assigned, :open | :done) => task
      == Task { ..was, status: task.status }
    else => task == was
  }
}
