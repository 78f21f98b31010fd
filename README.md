# Stretch Tasks for Juniors

This is an HTTP task board for a software house in Lahore that wants its junior developers to grow without endangering client deadlines.

Leads post tasks, each with its topics, a guess at its difficulty and a due date. Juniors ask for their next one. The board rates each junior by topic, and offers them a *stretch*, which is a task slightly above their level, whenever there's time and a mentor has room to help. When a lead records how the task went, the board adjusts the junior's ratings, and learns how far off that lead's guesses run. Each junior sees their own progress, and the reason for every offer.

## Give out a first task

You need Stet to build the board. The example also needs bash, Python 3, and curl 7.82 or later.

Build the server and start it, from this folder. It listens on 127.0.0.1:8080, saves to data/, and makes an account for Lubna, who is its admin and a lead.

```sh
stet build
ADMIN_NAME=lubna ADMIN_PASSWORD='a long password' tmp/main
```

Then run this in bash, in another terminal. It expects a new board, so to try it again, stop the server and delete data/.

```sh
# Use these as `call TOKEN METHOD PATH [BODY]` and `get FIELD JSON`.
call() { curl -s -w '\n' -X "$2" "127.0.0.1:8080$3" ${1:+-H "Authorization: Bearer $1"} ${4:+--json "$4"}; }
get() { python3 -c 'import json, sys; print(json.loads(sys.argv[2])[sys.argv[1]])' "$@"; }

# Lubna logs in. Maha and Ali join, and she makes them a mentor and a junior.
lead=$(get token "$(call '' POST /login '{"name":"lubna","password":"a long password"}')")
maha=$(call '' POST /join '{"name":"maha","password":"another password"}')
ali=$(call '' POST /join '{"name":"ali","password":"a third password"}')
call $lead PUT /people/$(get id "$maha") '{"role":"mentor"}'
call $lead PUT /people/$(get id "$ali") '{"role":"junior"}'

# She gives Maha room for one junior in sql, and posts a task.
call $lead PUT /mentors/$(get id "$maha") '{"places":1,"ratings":{"sql":1800}}'
call $lead POST /tasks '{"title":"Speed up invoices","topics":["sql"],"guess":1100,"due":"2099-01-31"}'

# Ali asks for work, and is told: "This is a stretch. It's rated 1100 and you're rated 1000 in sql, …"
offer=$(call $(get token "$ali") POST /offers)
get reason "$offer"

# Ali succeeds, and their rating in sql rises to 1026.
call $lead POST /offers/$(get id "$offer")/outcome '{"verdict":"succeeded"}'
call $(get token "$ali") GET /people/$(get id "$ali")/progress
```

## How the board works

### People and tasks

Anyone can join, but they see nothing until an admin makes them a junior, a mentor or a lead. Someone who has left is `former`, and sees nothing again.

Ratings go from 0 to 3000. A junior starts at 1000 in every topic, and their *level* for a task is their rating in the weakest of its topics. A mentor's ratings are a lead's word, and outcomes don't move them. A mentor is *qualified* for a task if they're rated at or above it in every topic, and has a number of *places*, each of which holds one stretch. A lead can be rated to mentor too.

A task's *difficulty* is its guess plus the current *bias* of the lead who posted it, whoever has revised it since. A bias starts at 0 and stays within ±400. A task is *close* to its deadline if it's overdue, or due within three calendar days in Lahore. So one that's due on Monday is close from Friday on.

### Which task a junior gets

A junior who asks gets the first of these kinds of work that there is:
1. **Urgent** work is close to its deadline, and at or below their level.
2. **A stretch** is 1 to 150 above their level and isn't close. It needs a qualified mentor with a free place, and goes to the one who has the most.
3. **Routine** work is anything else that's at or below their level.

Within a kind, the earliest deadline wins, then the hardest task, and then the oldest. Nobody is offered a task that they've declined or failed.

An offer assigns its task at once, and never expires. The junior has an hour to decline it, at no cost. They keep it even if its deadline comes close, or a lead lowers their ratings or their mentor's.

### What an outcome changes

A lead ends an offer with a verdict. A success finishes the task, and a failure opens it again. Either moves the junior's rating in each of the task's topics, and the bias of the task's lead. The less it was expected, the more it moves them.

The chance of success is Elo's curve in whole percents, taken every 50 points and joined by straight lines, which are rounded toward 50%. It's 50% at the junior's level, 36% at 100 above it, and never beyond 1% or 99%. In the table, C is the chance at the junior's level, and T is the chance at one topic's own rating.

| Verdict | Each topic | The bias |
|-|-|-|
| Succeeded | rises by 40 × (100 − T) / 100 | falls by 16 × (100 − C) / 100 |
| Failed, by formula 2 | falls by 40 × C × (100 − T) / (100 × (100 − C)) | rises by 16 × C / 100 |
| Failed, by formula 1 | falls by 40 × C / 100 | rises by 16 × C / 100 |

Every new outcome has formula 2, by which a strong topic loses little, just as it earns little. Outcomes from before there was a formula 2 keep formula 1. An outcome goes by the ratings and the bias as they are when it's recorded. Each step is rounded once, to the nearest whole number with halves going up, and stops at the end of its scale.

A lead may also set a junior's ratings in some topics, up or down, at any time, as in `{"ratings": {"sql": 1400, "go": 900}}`. Such a *setting* counts as an earned rating does from then on, and leaves their other topics, their offers and every bias alone. A junior's progress lists each topic that they've tried or that was set. Beside its `rating`, `gained` is the total of what outcomes have moved it, and `set_by` is the lead who last set it, or null.

To check a rating or a bias by hand, work through `/outcomes`, and apply each of `/settings` once you've done its `outcomes_before` of them. `/replay` does the same, and says whether it matches what's saved.

### When a lead steps in

Nobody is alerted to a task in trouble, so leads should look at `/risks`. It gives each such task the first of these that applies:
- It's `overdue` if it was due before today.
- It's `stretch_close` if it's close, and its active offer is a stretch.
- It's `unclaimed` if it's close, and open.
- It's `out_of_reach` if it's open, and no junior could get it by asking, even if none were busy and no mentor's place were taken.
- It's `unsupported` if it's assigned, and ratings have since been cut. That is, a junior with no mentor is now below it, a junior on a stretch is more than 150 below it, or its mentor or its cover's holder is no longer qualified. This goes by the offer's own `difficulty`, so a moving bias raises no alarm.

**A lead can hand a task over,** which withdraws it from whoever held it, and the new holder can't decline it. A junior gets it as if they'd asked and it were the only task, even if they've declined or failed it, and the place that its current offer takes counts as free. A qualified mentor or lead gets it as a *cover*. They may hold any number of those, which take no places. A cover is withdrawn or judged like any offer, but moves no rating or bias, and isn't in `/outcomes`, `/replay` or progress.

**A lead can replace a stretch's mentor,** even when its task is close or overdue. The offer moves from the old mentor's places and list of offers to the new one's, and its `reason` names the new one. Nothing else about it changes.

**An admin can remove someone** by making them `former`, which withdraws every offer that they hold in the same step. That's refused while they mentor a stretch, so that no junior loses their work by accident. To remove a mentor, first rate them with `{"places": 0, "ratings": {}}`, so that no junior gets the places that you free. If they're a lead, make them a `mentor` before that, or they could undo it. Then replace them on each stretch, and make them `former`.

## Limits

The owner has accepted these limits.
- **A wrong verdict is final, and a forgotten password can't be reset.** A junior who forgets theirs has to join under a new name, and starts at 1000 until a lead sets their ratings.
- **At a chance of 99%, a rating drifts down.** The 99 successes earn nothing, and the one failure costs 40.
- **A mistyped topic stays in progress.** Once a lead has set a rating in `slq`, nothing removes it.
- **A task's difficulty shows that somebody failed.** Each outcome moves all its lead's tasks, by a step that depends on the junior's level. Someone who sees 1100 become 1106 can work out that a junior failed, and if it was at that task, that their level was between 984 and 1028. It names nobody, but on a small team it's easy to guess who.
- **A junior may decline urgent work, and then get a stretch** by asking again.
- **Rating a mentor, or revising a task, erases what's left out.** So send all of a mentor's topics, or a task's `details`, each time.
- **A task that waits for a mentor's place isn't at risk until it's close.** By then it's too late for a stretch.

Two more things show a junior something of the others' work. A task's status shows when somebody takes it, finishes it or gives it back. And being told that no mentor has a free place, or being given the one who has the most, says something about how many stretches the others have.

A removal is one change, so it has the store's limits on size and time. Those allow about 3,000 covers of the longest tasks, or 10,000 of short ones. Beyond that it may be 413 or 422, and some have to be withdrawn first.

## Routes

Requests and replies are JSON, and a caller sends their token as `Authorization: Bearer TOKEN`.

| Route | Who | What |
|-|-|-|
| `POST /join`, `/login` | anyone | Takes `name` and `password`, and returns `id` and `token` |
| `POST /logout`, `/password` | signed in | The second takes `old_password` and `new_password` |
| `PUT /people/:id` | an admin who is a lead | Sets `role` to `junior`, `mentor`, `lead` or `former`. They can't change their own. `former` withdraws the offers that they hold |
| `GET /people`, `/mentors`, `/tasks`, `/tasks/:id` | the team | Tasks come by deadline. `?status=` is `open` (the default), `assigned`, `done` or `canceled`. Juniors aren't sent a mentor's `places_taken` |
| `PUT /mentors/:id` | leads | Sets the `ratings` by topic and the `places` of a mentor or a lead |
| `PUT /mentors/:id/places` | that mentor, leads | Sets `places` |
| `POST /tasks`, `PUT /tasks/:id` | leads | Takes `title`, `topics`, `guess` (400 to 2600), `due` and perhaps `details` |
| `POST /tasks/:id/cancel` | leads | Like `PUT`, it needs an open task |
| `POST /offers` | juniors | Assigns their next task and says why (201), shows the one they have (200), or says why there's none (409) |
| `POST /offers/:id/decline` | its holder | Gives the task back, within an hour. An active offer that was handed to them is 409 `handed_over` |
| `POST /offers/:id/withdraw` | leads | Takes the task back. Neither of these changes a rating |
| `POST /offers/:id/outcome` | leads | Takes a `verdict`, `succeeded` or `failed`. A failed task is open again |
| `PUT /offers/:id/mentor` | leads | Makes `person`, an id, the mentor of a stretch, and returns the offer |
| `GET /risks` | leads | The open and assigned tasks at risk, by deadline and then by age. Each has its `task`, its active `offer`'s id or null, and its `risk` |
| `POST /tasks/:id/handover` | leads | Gives the task to `person`, an id, and returns the new offer (201). Whoever held it has their offer withdrawn |
| `GET /tasks/:id/takers` | leads | Everyone to whom a handover would succeed now, in the order of `/people`, with their `id`, `name` and the `kind` that they'd get |
| `GET /offers` | leads | The active offers |
| `GET /people/:id/progress`, `/people/:id/offers` | that person, leads | Their ratings, and the offers that they had or mentored, with reasons and rating changes |
| `PUT /people/:id/ratings` | leads | Sets a junior's `ratings` in 1 to 100 topics, and returns their progress |
| `GET /outcomes`, `/replay` | leads | The outcomes in order, each with its `formula`, and the ratings and biases that they give along with the ratings that leads set, with whether those match the saved ones |
| `GET /settings` | leads | Every setting of a junior's ratings, oldest first |
| `GET /healthz` | anyone | Whether the server is ready |

Declining, withdrawing or judging an offer that isn't active is 409 `ended`.

A list has up to 50 `items`, and a `next`. Pass `next` as `?from=` for the following page, and `?limit=` for up to 200 at once.

An offer's `handed_by` is the lead who handed it over, or null. A cover has its holder in `senior` and a null `junior`, and its `level` is their weakest rating in its topics. Any other offer has a null `senior`. A setting has its `junior`, its `lead`, the `ratings` that were given, and its `outcomes_before`.

A handover, a change of mentor or a setting is 404 if its task or offer is unknown, or its person isn't on the team. Any other refusal of those, or of a removal, is 409 with the first code that applies.

| Request | Code | When |
|-|-|-|
| A handover | `finished` | The task is done or canceled |
| | `busy` | They hold it already, or are a junior who holds another |
| | `too_hard` | A mentor or a lead isn't qualified. Or it's above the junior's level, and is either close or more than 150 above |
| | `no_mentor` | It would be a stretch, but no qualified mentor has a free place |
| A change of mentor | `ended` | The offer isn't active |
| | `not_a_stretch` | It's of another kind |
| | `busy` | They mentor it already |
| | `no_mentor` | They have no free place, or aren't qualified at the offer's own `difficulty` |
| A setting | `not_a_junior` | They're a mentor or a lead |
| A removal | `own_role` | They're the admin who asked |
| | `busy` | They mentor a stretch |

## Looking after a board

`HOST`, `PORT` and `DATA` change where the server listens and saves, and `HOSTS` lists the names that it answers to.

An admin can only give out roles while they're a lead. To replace one, restart with a new `ADMIN_NAME` and `ADMIN_PASSWORD`, which adds another, and have them give the old one any role but `lead`.

A board that an earlier release saved opens as it is. But you can't go back to a release from before formula 2, handovers or settings once the board has used that feature, since the older one won't start on it.

## What's proved, and what's only tested

Stet proves some rules for every possible request, where a test only tries some. `stet prove` checks the proofs, and `stet test --scripts` runs the tests.

### The three main promises

These are proved of every change that's saved, whichever route makes it.
1. Nobody is given a task above their rating without a qualified mentor who has a free place.
2. A task that's close to its deadline is only given to someone who is rated at or above it in every topic.
3. Replaying the recorded outcomes and settings gives exactly the saved ratings and biases.

The first two are about the moment that a task is given out, and not about what a deadline or a rating does later.

### The rest, by subject

**Tasks and offers.** It's proved that no task has two holders, that no junior holds two tasks, and that a task's status agrees with its offers. Only an open task is revised or canceled. Its lead never changes, and raising its guess makes it harder. An offer's kind, level and difficulty are true when it's made, and never change. The wording of reasons and the hour to decline are only tested, as is that a new task's lead is the one who posted it.

**Asking for work.** It's proved that a junior with no task gets urgent work if there's any, or else a stretch if there can be one, and is only refused if nothing suits them. The task is never more than 150 above them, or one that they declined or failed. The order within a kind, and which qualified mentor they get, are only tested.

**Ratings.** It's proved that each verdict on a junior's work is recorded once and never changed, and that a cover moves no rating or bias. A success never lowers a rating, and a failure never raises one. Neither moves it by more than 40, or touches another topic or another junior. A failure never costs a stronger topic more than a weaker one, unless that stops at 0. Away from the ends of the scale, doing as predicted moves a topic by at most half a point a task on average. A setting changes only the ratings that it names, and each topic in progress has its true `rating`, `gained` and `set_by`. Which topics progress lists, its counts, and what `/outcomes`, `/settings` and `/replay` report are only tested.

**Stepping in.** For a caller who may make them, it's proved that a handover, a change of mentor, a removal and a setting each succeed exactly when the conditions above allow, and change nothing if they're refused. A removal withdraws all that the person holds, and no other offer. A task gets just the risk that's defined above, and someone counts as a taker exactly when a handover to them would succeed. It's only tested that those two lists are current, complete and in order, and show the right kind of offer.

**Who may change what.** It's proved that only leads post or revise tasks, hand them over, rate people, replace mentors, record verdicts and change roles. The exception is that someone with no role may make themself a lead, which is how a new admin starts. Only a lead ends an offer, unless a junior declines one that they asked for. Nobody is given a role that can't carry on their active offers. That only an admin gives out roles isn't proved, but is checked on every change, as is that there are at most 200 mentors, and that no task is posted while 10,000 are open.

**Who may see what.** It's proved that what a junior reads doesn't depend on another junior's ratings, outcomes or settings, except through the tasks and the biases. Nor does it depend on others' offers, though for the junior's own history and progress that's only tested. So are the replies to a junior's writes, what mentors and leads may see, and that someone with no role or who has left sees nothing. Nothing checks whether the time that a reply takes gives anything away.

### What the proofs leave to the tests

Apart from the rules on every saved change, a proof is about the function that a route calls. It's only tested that the route passes it the real caller and what they sent, and replies with its answer or the right code. Where no paragraph above says that a request succeeds, that's only tested too, so the proofs would allow refusing every verdict.

The tests also check that an old board opens unchanged, and that nothing is lost or doubled by a race, a crash or a full disk. They compare the server with a plain model over weeks of work, and run the built program on the fullest board, with 100 juniors.

The proofs trust Stet's store, and its word for who is signed in. They start from an empty board, so they don't cover data that was edited in some other way. They don't rule out a panic or a time limit, which fails the request and saves nothing.
