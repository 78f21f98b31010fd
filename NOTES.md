# Notes

## Open questions about the spec
None.

## Rules that must always hold
1. No junior is given a task above their rating without a qualified mentor who has a free place, whether they ask for it or are handed it. A mentor who replaces another has to be qualified and free too.
2. A task that's close to its deadline only goes to someone who is rated at or above it, whether they ask for it or are handed it.
3. Replaying what `/outcomes` and `/settings` list, each in its place, gives exactly the saved whole-number ratings and biases. No outcome or setting is lost, rewritten or counted twice. Each outcome keeps the formula that it was recorded under, so opening an existing board changes no rating, bias or history.
4. No task is with two people at once, and no junior has two tasks at once.
5. A junior who asks is offered a stretch whenever time and mentoring allow one, unless there's urgent work for them. They're told why they got each offer, even one that a lead handed them.
6. Succeeding never lowers a rating, and failing never raises one. A failure never costs a stronger topic more than a weaker one, unless the weaker one stops at 0.
7. Doing as predicted moves a topic by at most half a point a task on average. That is, away from the ends of the scale, the gain from a success and the loss from a failure, each weighted by its predicted chance, differ by at most half a point.
8. A cover never moves a rating or a bias. A setting changes only that junior's named topics, and `gained` shows only what their own work has won or lost.
9. Only leads post tasks, hand them over, record outcomes and set ratings. No junior sees another's ratings or offers.
10. Someone who has left can't see or change the board, even if they were an admin. There's always an admin who can give out roles.
11. Making someone `former` withdraws all that they hold in the same step, within the limits that README.md gives. It's only `busy` while they mentor a stretch, so no junior can hold off their own removal.
12. `/risks` has each task that's at risk once, and no other. Someone is a taker exactly when handing them the task would succeed.
13. Raising a guess never makes a task easier. A revision never changes a task's `lead`.
14. Replacing a mentor changes only the offer's `mentor` and `reason`.
15. Every change is all or nothing, and a refusal changes nothing.

## Other rules
- A task is close to its deadline when it's due in three calendar days or fewer, by the date in Lahore, or is overdue. So one that's due on Monday is close from Friday on.
- A task is rated at its guess plus its lead's bias as it is now. A junior is compared with it by their weakest of its topics.
- A qualified mentor is someone whom a lead has rated at or above the task in each of its topics. Outcomes don't move those ratings.
- Urgent work comes before a stretch. A junior may decline it at no cost, and then get a stretch by asking again.
- A task that no junior can get stays open, and shows in `/risks`, where a lead has to look for it. They can hand it over, revise it or cancel it.
- A task is in reach if it suits some junior, even one who would be given other work first. With no juniors, none is.
- A lead may hand a task to themself, if they're rated for it as a mentor, and may record that cover's verdict.
- The rules on mentors and deadlines are applied when a task is given out. A junior keeps a stretch when its deadline comes close or passes, or its mentor's places or ratings are lowered, unless a lead withdraws it or hands it over. It holds its mentor's place all that time. Any offer likewise outlasts a cut in its holder's ratings. `/risks` shows those that a cut in ratings has left unsupported, but not a mentor who has more stretches than places.
- When a mentor is replaced, the new one's name takes the old one's place in the reason, whose other words stay as they were when the offer was made. The old mentor no longer sees the offer, and nothing lists who mentored it before.
- Juniors see a task's difficulty and status, with the limits that README.md gives, but not a mentor's count of taken places.
- An offer assigns its task at once. There's no step to accept it, and it never expires, even once it's overdue.
- The lead decides whether late or heavily helped work succeeded. A wrong verdict can't be corrected afterward.
- A forgotten password can't be reset. A junior who forgets theirs has to join again, and starts at 1000 until a lead sets their ratings.
- Any lead may act on any task. Its `lead` is the one who posted it, or the one that it had when an earlier release saved it. Their bias applies and moves, even after they leave.
- A task may be posted with a due date in the past. To change an assigned task, withdraw its offer first.
- A withdrawn task may be offered to the same junior again. A declined or failed one never is, even after it's revised, unless a lead hands it to them. That includes a cover that they failed before they were made a junior.
- Declining a handed offer that has ended is 409 `ended`, as for any other.
- Setting a topic to the rating that it already has still makes that lead its `set_by`. They stay so after they leave.
- Nobody can be made a junior, a mentor or a lead if that role can't carry on an active offer of theirs, as its junior, its mentor or a cover's holder. Someone who is made a junior still sees their own past covers.
- An admin can't step down by themself. A replaced admin who is made a lead again can give out roles again.
- Someone who becomes a junior or `former` loses their ratings as a mentor. Accounts, tasks and offers are never deleted.
- A topic is 1 to 40 lower-case letters, digits or any of `+#.-_`. A task has 1 to 10 topics, a title of up to 200 characters and details of up to 4,000.
- A mentor has up to 100 topics and 100 places, and there are at most 200 mentors. Posting is refused while 10,000 tasks are open.
