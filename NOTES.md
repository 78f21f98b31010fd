# Notes

## Open questions about the spec
None.

## Rules that must always hold
1. No junior is given a task above their rating without a qualified mentor who has a free place, whether they ask for it or are handed it. A mentor who replaces another has to be qualified and free too.
2. A task that's close to its deadline only goes to someone who is rated at or above it, whether they ask for it or are handed it.
3. Replaying what `/outcomes` and `/settings` list, each in its place, gives exactly the saved whole-number ratings and biases. No outcome or setting is lost, rewritten or counted twice. Each outcome keeps the formula that it was recorded under, so opening an existing board changes no rating, bias or history.
4. No task is with two people at once, and no junior has two tasks at once.
5. A junior who asks is offered a stretch whenever time and mentoring allow one, unless there's urgent work for them. They're told why they got each offer, even one that a lead handed them.
6. Succeeding never lowers a rating, and failing never raises one. A failure never costs a stronger topic more than a weaker one, unless the weaker one stops at 0.
7. Doing as predicted moves a topic by at most half a point a task on average. That is, away from the ends of the scale, the gain from a success and the loss from a failure, each weighted by its predicted chance, differ by at most half a point.
8. A cover never moves a rating or a bias. A setting changes only that junior's named topics, and `gained` shows only what their own work has won or lost.
9. Only leads post tasks, hand them over, record outcomes and set ratings. No junior sees another's ratings or offers.
10. Someone who has left can't see or change the board, even if they were an admin. There's always an admin who can give out roles.
11. Making someone `former` withdraws all that they hold in the same step, within the limits that README.md gives. It's only `busy` while they mentor a stretch, so no junior can hold off their own removal.
12. `/risks` has each task that's at risk once, and no other. Someone is a taker exactly when handing them the task would succeed.
13. Raising a guess never makes a task easier. A revision never changes a task's `lead`.
14. Replacing a mentor changes only the offer's `mentor` and `reason`.
15. Every change is all or nothing, and a refusal changes nothing.

## Other rules
- Any lead may act on any task. Its own lead's bias applies and moves, even after they leave.
- A task may be posted with a due date in the past.
- A task is in reach if it suits some junior, even one who would be given other work first. With no juniors, none is.
- A withdrawn task may be offered to the same junior again. Revising a task doesn't bring it back for one who declined or failed it, and that includes a cover that they failed before they were made a junior.
- A stretch holds its mentor's place until it ends, even if their places are lowered. `/risks` doesn't show a mentor who has more stretches than places.
- When a mentor is replaced, the rest of the reason stays as it was when the offer was made, including the days left. Nothing lists who mentored it before.
- The lead decides whether late or heavily helped work succeeded.
- A lead may hand a task to themself, if they're qualified, and may record that cover's verdict.
- Setting a topic to the rating that it already has still makes that lead its `set_by`. They stay so after they leave.
- Nobody can be made a junior, a mentor or a lead if that role can't carry on an active offer of theirs, as its junior, its mentor or a cover's holder. That's 409 `busy`.
- Someone who becomes a junior or `former` loses their ratings as a mentor. A junior still sees their own past covers, and one who comes back has their old ratings.
- Accounts, tasks and offers are never deleted.
- A topic is 1 to 40 lower-case letters, digits or any of `+#.-_`. A task has 1 to 10 topics, a title of up to 200 characters that isn't blank, and details of up to 4,000.
- A mentor has up to 100 topics and 100 places.
