# Stretch Tasks for Juniors

An HTTP task board that rates junior developers by topic, and offers them work slightly above their level whenever a mentor has room to help. Leads post tasks, juniors ask for their next one, and each outcome adjusts the junior's ratings and the lead's difficulty bias. Leads see the deadlines at risk, and can hand a task to someone of their choice. They can also set a junior's ratings.

## Running it

    stet build
    ADMIN_NAME=lubna ADMIN_PASSWORD='a long password' tmp/main

It listens on 127.0.0.1:8080 and saves to data/. `HOST`, `PORT` and `DATA` change those, and `HOSTS` lists the names that it answers to. The admin's account is made at the first start, and is also a lead. Anyone can join, but sees nothing until the admin gives their id a role.

To replace an admin, restart with a new `ADMIN_NAME` and `ADMIN_PASSWORD`, which adds another, and have them give the old one any role but `lead`. An admin can only give out roles while they're a lead.

A board that an earlier release saved opens as it is. Once it has an outcome of formula 2, a release from before that formula won't start on it. Nor will one from before handovers, once it has a handed offer, or one from before set ratings, once a lead has set one.

In another shell:

```sh
call() { curl -s -X "$2" "127.0.0.1:8080$3" ${1:+-H "Authorization: Bearer $1"} ${4:+--json "$4"}; }
get() { python3 -c 'import json, sys; print(json.loads(sys.argv[2])[sys.argv[1]])' "$@"; }

lead=$(get token "$(call '' POST /login '{"name":"lubna","password":"a long password"}')")
maha=$(call '' POST /join '{"name":"maha","password":"another password"}')
ali=$(call '' POST /join '{"name":"ali","password":"a third password"}')
call $lead PUT /people/$(get id "$maha") '{"role":"mentor"}'
call $lead PUT /people/$(get id "$ali") '{"role":"junior"}'
call $lead PUT /mentors/$(get id "$maha") '{"places":1,"ratings":{"sql":1800}}'
call $lead POST /tasks '{"title":"Speed up invoices","topics":["sql"],"guess":1100,"due":"2099-01-31"}'

offer=$(call $(get token "$ali") POST /offers)
get reason "$offer"    # This is a stretch. It's rated 1100 and you're rated 1000 in sql, so …
call $lead POST /offers/$(get id "$offer")/outcome '{"verdict":"succeeded"}'
call $(get token "$ali") GET /people/$(get id "$ali")/progress    # sql is now 1026
```

## Routes

| Route | Who | What |
|-|-|-|
| `POST /join`, `/login` | anyone | Takes `name` and `password`, and returns `id` and `token` |
| `POST /logout`, `/password` | signed in | The second takes `old_password` and `new_password` |
| `PUT /people/:id` | an admin who is a lead | Sets `role` to `junior`, `mentor`, `lead` or `former`. They can't change their own. `former` withdraws the offers that they hold |
| `GET /people`, `/mentors`, `/tasks`, `/tasks/:id` | the team | Tasks come by deadline. `?status=` is `open` (the default), `assigned`, `done` or `canceled`. Juniors aren't sent a mentor's `places_taken` |
| `PUT /mentors/:id` | leads | Sets the `ratings` by topic and the `places` of a mentor or a lead |
| `PUT /mentors/:id/places` | that mentor, leads | Sets `places` |
| `POST /tasks`, `PUT /tasks/:id` | leads | Takes `title`, `topics`, `guess` (400 to 2600), `due` and perhaps `details` |
| `POST /tasks/:id/cancel` | leads | Like `PUT`, it needs an open task |
| `POST /offers` | juniors | Assigns their next task and says why (201), shows the one they have (200), or says why there's none (409) |
| `POST /offers/:id/decline` | its holder | Gives the task back, within an hour. One that was handed to them is 409 `handed_over` |
| `POST /offers/:id/withdraw` | leads | Takes the task back. Neither of these changes a rating |
| `POST /offers/:id/outcome` | leads | Takes a `verdict`, `succeeded` or `failed`. A failed task is open again |
| `PUT /offers/:id/mentor` | leads | Makes `person`, an id, the mentor of a stretch, and returns the offer |
| `GET /risks` | leads | The open and assigned tasks at risk, by deadline and then by age. Each has its `task`, its active `offer`'s id or null, and its `risk` |
| `POST /tasks/:id/handover` | leads | Gives the task to `person`, an id, and returns the new offer (201). Whoever held it has their offer withdrawn |
| `GET /tasks/:id/takers` | leads | Everyone to whom a handover would succeed now, in the order of `/people`, with their `id`, `name` and the `kind` that they'd get |
| `GET /offers` | leads | The active offers |
| `GET /people/:id/progress`, `/people/:id/offers` | that person, leads | Their ratings, and the offers that they had or mentored, with reasons and rating changes |
| `PUT /people/:id/ratings` | leads | Sets a junior's `ratings` in 1 to 100 topics, and returns their progress |
| `GET /outcomes`, `/replay` | leads | The outcomes in order, each with its `formula`, and the ratings and biases that they give along with the ratings that leads set, with whether those match the saved ones |
| `GET /settings` | leads | Every setting of a junior's ratings, oldest first |
| `GET /healthz` | anyone | Whether the server is ready |

A list has `items` and `next`. Pass `next` as `?from=` for the following page, and `?limit=` for up to 200 at once.

## How it decides

- **Ratings** go from 0 to 3000, and a junior starts at 1000 in every topic. Their *level* for a task is their weakest of its topics.
- **A task's difficulty** is its guess plus its lead's *bias*, which starts at 0 and stays within ±400. A task keeps its `lead` whoever revises it.
- **The chance of success** is Elo's curve in whole percents, taken every 50 points and joined by straight lines, which are rounded toward 50%. It's 50% at the junior's level, 36% at 100 above it, and never beyond 1% or 99%.
- **The next task** is *urgent* work if there's any: at or below their level, and due within three days. Otherwise it's a *stretch*: 1 to 150 above their level, due later than that, and with a mentor who has a free place and is rated at or above it in every topic. Otherwise it's *routine* work, at or below their level. Within a kind, the earliest deadline wins, then the hardest task, then the oldest. The mentor with the most free places gets the stretch. Nobody is offered a task that they've declined or failed.
- **An outcome** goes by the ratings and the bias as they are when it's recorded. Below, C is the chance of success at the junior's level, and T the chance at one topic's own rating, both in whole percents. Each step is rounded once, to the nearest whole number, with halves going up, and stops at the end of its scale.
- **A success** raises each topic by 40 × (100 − T) / 100, and lowers the bias by 16 × (100 − C) / 100.
- **A failure** raises the bias by 16 × C / 100, and lowers each topic by the outcome's `formula`:
  - **2** is 40 × C × (100 − T) / (100 × (100 − C)), so a strong topic loses little, just as it earns little. Every new outcome has this one, whatever its verdict and whenever its offer was made.
  - **1** is 40 × C / 100, the same in every topic. Outcomes that were recorded before there was a formula 2 keep this one in every replay.

## Setting a rating

A lead may set a junior's ratings, up or down, at any time, as in `{"ratings": {"sql": 1400, "go": 900}}`. Each is a whole number from 0 to 3000, and from then on counts as an earned one does. Their other topics, their offers and every bias stay as they are. Someone who isn't on the team is 404, a mentor or a lead is 409 `not_a_junior`, and a bad topic, rating or count of topics is 400.

Progress lists each topic that they've tried or that was set. Beside its `rating`, `gained` is the total of what outcomes have moved it, and `set_by` is the id of the lead who last set it, or null.

Each *setting* is recorded in its place among the outcomes, and `/replay` applies it there. It isn't an outcome, so `/outcomes` doesn't list it and `/replay` doesn't count it. `/settings` lists each with its `junior`, its `lead`, the `ratings` that were given, and `outcomes_before`, the number of outcomes recorded before it. To check a rating or a bias by hand, work through `/outcomes`, and apply each setting after that many of them.

## Risks and handovers

A task is close to its deadline when it's due within three days in Lahore. Its **risk** is the first of these that applies:
- `overdue`: it was due before today.
- `stretch_close`: it's close, and its active offer is a stretch.
- `unclaimed`: it's close, and open.
- `out_of_reach`: it's open, and no junior could get it by asking, even if none were busy and no mentor's place were taken.
- `unsupported`: it's assigned, and one of these holds by the ratings as they are now. They go by the offer's own `difficulty`, so a moving bias raises no alarm, and the offer stays active.
  - Its junior has no mentor, and a level below that difficulty.
  - It's a stretch, and its junior's level is more than 150 below it.
  - Its mentor, or its cover's holder, isn't rated at or above it in every topic.

**A junior** is handed a task as urgent, stretch or routine work, as if they'd asked and it were the only one, even if they've declined or failed it. The place that its current offer takes counts as free. Its outcome counts as any other does.

**A mentor or a lead** is handed it as a `cover`, if their ratings as a mentor are at or above its difficulty in every topic. The weakest of those is its `level`. They may hold any number, which take no places, but can't be made a junior meanwhile. A lead withdraws a cover or records its verdict as for any offer. That moves no rating or bias, and isn't in `/outcomes`, `/replay` or progress.

An offer's `handed_by` is the lead who handed it over, or null. A cover has its holder in `senior` and a null `junior`, and any other offer has a null `senior`.

A handover of an unknown task, or to someone who isn't on the team, is 404. Any other refusal is 409, with the first of these:
- `finished`: the task is done or canceled.
- `busy`: they hold it already, or are a junior who holds another.
- `too_hard`: a mentor or a lead isn't rated for it. Or it's above the junior's level, and is either close or more than 150 above.
- `no_mentor`: it would be a stretch, but no qualified mentor has a free place.

## Replacing a mentor

A lead may give an active stretch another mentor, even when its task is close or overdue. The offer moves from the old mentor's places and list of offers to the new one's, and its `reason` names the new one. Nothing else about it changes.

An unknown offer, or someone who isn't on the team, is 404. Any other refusal is 409, with the first of these:
- `ended`: the offer isn't active.
- `not_a_stretch`: it's of another kind.
- `busy`: they mentor it already.
- `no_mentor`: they have no free place, or aren't rated as a mentor at or above the offer's `difficulty` in every topic.

## Removing someone

Making someone `former` withdraws every active offer that they hold, covers included, in the same step. It's 409 `busy` while they mentor a stretch, so that no junior loses their work by accident.

To remove a mentor, first rate them with `{"places": 0, "ratings": {}}`, so that no junior gets the places that you free. If they're a lead, make them a `mentor` before that, or they could undo it. Then replace them on each stretch, and make them `former`.

A removal is one change, so it has the store's limits on size and time. Those allow about 3,000 covers of the longest tasks, or 10,000 of short ones. Beyond that it may be 413 or 422 and change nothing, and some have to be withdrawn first.

## What one junior can tell of another

A junior is never sent another's ratings or offers. But they share a board, so three things show through. None of them names anyone, though on a small team it's easy to guess who.
- **A task's difficulty.** Each outcome moves the difficulty of all its lead's tasks, by a step that depends on the junior's level. Someone who sees 1100 become 1106 can work out that a junior failed, and if it was at that task, that their level was between 984 and 1028.
- **A task's status,** which shows when somebody takes it, finishes it or gives it back.
- **Their own offers.** Being told that no mentor has a free place, or being given the mentor who has the most, says something about how many stretches the others have.

## What's proved, and what isn't

The proofs trust the store's tables and indexes, and the library's word for who is signed in. They don't rule out a panic or a time limit, which fails the request and saves nothing. Those about changes start from an empty board, and don't cover data that was edited in some other way.

### Proved of every change, whichever route makes it

The first three hold at the moment that a task is given out. An offer stays as it is if its deadline then comes close, or a lead lowers its holder's or its mentor's ratings.
- A task above a junior's rating is only assigned with a mentor or a lead who is rated for it and has a free place. A place that the same handover frees counts as free.
- A task that's close to its deadline is only assigned to someone rated at or above it in every topic.
- A cover only goes to a mentor or a lead who is rated for it as a mentor, and any other offer to a junior.
- Only a lead replaces a mentor, and only on an active stretch. The new one has a free place, and is rated at or above the offer's `difficulty` in every topic.
- Only an open task is revised or canceled. Only an open one is offered, unless a handover takes it from somebody else.
- A task's `lead` never changes, and raising its guess raises its difficulty.
- An assigned task has exactly one active offer, a done one has exactly one that succeeded, and no other task has either. No junior has two active offers.
- A new offer goes to the junior who asked, or is handed over by the lead whom it names. A handed one is never declined.
- An offer's saved `kind`, `level`, `difficulty` and time are true when it's made, and never change.
- The saved ratings and biases are exactly those that replaying the outcomes and settings in order gives, each outcome by its own formula above. The proof has its own copy of the formulas, in src/formulas.stet. If both copies are changed, the saved ratings have to be rebuilt, and nothing does that.
- Each judged offer but a cover has exactly one outcome. A new one has formula 2, and none is changed or removed afterward.
- Only a lead records a setting, in their own name and only for a junior. None is changed or removed afterward.
- Making or ending a cover adds no outcome, and moves no rating or bias.
- Only leads post or revise tasks, rate mentors, record outcomes and end offers, except that a junior may decline their own. A mentor's places are only changed by them or a lead.
- Only a lead changes a role, and they stay a lead. The exception is that someone with no role may make themself a lead, which is how a new admin starts. That only an admin can do so is checked on every change, but not proved.
- A change of role never leaves someone with an active offer that their new role can't carry on.

### Proved of the function that a route calls

It's only tested that the route calls it for the real caller with what they sent, and sends back what it returns. So are which code a refusal has, that a bad body is refused, and which qualified mentor a stretch gets.
- A junior who has no task and asks for one gets urgent work if there's any, or else a stretch if time and mentoring allow one. They're only refused if no task on the board suits them. The task is at most 150 above their level, and isn't one that they declined or failed. The order within a kind is only tested.
- A handover succeeds exactly when the conditions above allow it, and then saves an offer of that task to that person. A refusal changes nothing.
- Replacing a mentor succeeds exactly when the conditions above allow it. It saves that person as the offer's `mentor`, and changes nothing else but its `reason`. A refusal changes nothing.
- Once the admin may give it, making someone `former` succeeds exactly when they mentor no stretch. It withdraws all the active offers that they hold, and changes no other offer, and no rating, bias or outcome. Other changes of role change no offer. A refusal changes nothing.
- Setting ratings succeeds exactly when a lead does it for a junior. It gives the named topics those ratings and that lead as `set_by`, and changes no other rating, no `gained`, and no bias, outcome or offer. A refusal changes nothing.
- `gained` starts at 0, and an outcome moves it by just as much as it moves the rating. Each topic that progress lists has its true `rating`, `gained` and `set_by`. Which topics it lists, and its counts of successes and failures, are only tested.
- Recording a success never lowers a rating, a failure never raises one, and neither moves anyone else's. The offer is saved with that verdict and, unless it's a cover, with the true rating before and after in each of the task's topics.
- An outcome moves no rating by more than 40, and only in its task's topics. A higher level never has a lower chance.
- Doing as predicted moves a topic by at most half a point a task on average, away from 0 and 3000. That can still add up: at a chance of 99%, 99 successes earn nothing and one failure costs 40.
- A failure never costs a stronger topic more than a weaker one, unless the weaker stops at 0.
- What a junior reads with a GET doesn't depend on other juniors' ratings, outcomes or settings, except through the tasks and the biases (see "What one junior can tell of another"). Nor does it depend on others' offers, which show their ratings too. For a junior's own history and progress, that last part is only tested. src/privacy.stet lists the routes that this covers.

### Proved of each row of `/risks` and of a task's takers

It's only tested that these lists go by the board and the date as they are now, and have each row that belongs once and in order.
- A task is given the risk that's defined above, or none if none applies.
- An assigned task that's given no risk has a holder or a mentor who is rated at or above its offer's `difficulty` in every topic.
- Someone on the team counts as a taker exactly when a handover to them would succeed. The `kind` that's listed is only tested.

### Not proved

Checked on every change: that whoever gives out a role has an admin's account, that there are at most 200 mentors, and that no task is posted while 10,000 are open.

Only tested:
- That a valid request goes through, other than asking for work, a handover, a change of mentor, a removal or a setting. The proofs would allow refusing every verdict, for example.
- What mentors and leads may see, and that someone who has left or has no role sees nothing.
- That the replies to a junior's writes show them nothing more of the others.
- That a new task's `lead` is the one who posted it.
- The wording of reasons, the hour to decline, the `matches` that `/replay` reports, and that covers stay out of progress.
- That `/outcomes` and `/settings` list all that was recorded, in order, so that every rating and bias can be worked out from them.
- That a board from an earlier release opens with its ratings, gains, biases, settings, history and tasks' leads unchanged.
- That nothing is lost or doubled by a race, a crash or a full disk.

The tests also compare the server with a plain model, and run the built program on the fullest board, with 100 juniors.

Nothing checks whether the time that a reply takes gives anything away.
