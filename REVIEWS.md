# Reviews

Of the gaps below, 1, 4, 8, 9 and 10 have since been closed.

## 2027-01-07, at e8a4a2d
**No bug found.**

### What was tried
All of it was on the built program, over HTTP.
- **A separate model,** written from README.md, agreed with it over 20,000 random steps. They mixed set ratings, offers, handovers, covers, verdicts, revisions, role changes and restarts, at the edges of the scale, the stretch and the deadline. It compared progress, history, risks, takers and the replay.
- **Strangers and odd input:** each role, no role and no token; repeated, fractional and huge ratings; a topic given twice; years 0 and 9999; Urdu and emoji at the length limits; bad cursors; and an idempotency key that was repeated, reused, or sent again after a demotion.
- **Twelve callers at once,** with the server killed eight times. None of about 4,900 outcomes was lost or doubled, no mentor was overbooked, and each `gained` was the sum of that junior's history.
- **The data:** each file cut short or removed, a linked folder, a second server, settings on both old test boards, and going back a release. It kept every outcome or refused to start.
- **Size:** 100 juniors with 200 topics each, 200 mentors, 10,000 open tasks and 50,000 outcomes. No request took much over 0.2 s, though 100 juniors asking at once took 11 s in all.

Not tried: midnight in Lahore, the end of the hour to decline, a full disk, and what a reply's timing gives away.

### For the owner to decide
Each of these follows README.md or NOTES.md, but could hurt someone. The worst is first.
1. **A junior can hold urgent work far above their rating, and nothing flags it.** Set ali to 1400, let him take a task of 1300 that's due in 2 days, and correct him to 900. He keeps it with no mentor, `/risks` is empty, and his offer still says that it's within his level. A stretch likewise stays out of `/risks`, until it's close, when its mentor's ratings are removed. Should `/risks` show these?
2. **A wrong verdict is final.** Fail sara by mistake, and the correction is 409 `ended`. Setting her rating back to 1000 leaves her with a `gained` of −17 and a failure, and the lead's bias stays moved. A wrong success leaves the task done, so it has to be posted again. Should a lead be able to undo a verdict?
3. **Easy work wears a high rating down, even when it goes as predicted.** Set ali to 1800, and give him 100 tasks of guess 900, each with a chance of 99%. The 99 successes earn 0, and the one failure costs 40 and adds 16 to the lead's bias. After another 100 he's at 1720. That's within rule 9's half a point a task, and set ratings make such a gap easy to reach. Is that drift acceptable?
4. **Set ratings can't be audited.** No route lists them, so `/outcomes` no longer explains the ratings, and a number that was overwritten can't be looked up. A mistyped topic, such as `slq`, also stays in progress for good. Should leads be able to list the settings, or remove a topic?
5. **A forgotten password costs a junior their history.** There's no reset, and joining again under the same name is 409 `taken`. A lead can set the new account's ratings, but not its `gained` or its offers. Should an admin be able to reset a password?
6. **A junior can tell that another failed.** Sara sees an assigned task of 1300 come back as 1310, which also gives away its holder's rough level. On a team of two, that's ali. Should juniors see a task's difficulty?
7. **A junior can turn down urgent work to get a stretch.** Sara declines a task that's due tomorrow, asks again and gets one. The urgent task is never offered to her again, though `/risks` does show it as `unclaimed`. Should only a lead release urgent work?

## 2027-01-07, a second look, at 7af9eca
**No bug found.**

### What was tried
This looked where the review above didn't, again on the built program, over HTTP.
- **The clock,** set from outside the program: the last millisecond before midnight in Lahore and the first after it, at a year's end, over a leap day and with the machine in three time zones. Also an hour to decline and a millisecond more, across a restart, and a clock that jumps back a day or on ten years.
- **A full disk and a failed sync,** made by failing the program's system calls during a verdict, a setting, a handover and a request for work. Each was refused and changed nothing, and a retry counted once, with or without a kill in between.
- **Accounts:** logging out, changing a password, a session's 30 days, odd and Urdu names, replacing an admin who holds a cover, and a junior taken through every role and back. An `ADMIN_NAME` that somebody already has gives them nothing. No password or token was found in the data or the log.
- **Requests:** misspelled fields, malformed dates, ids and queries, other content types, HEAD, and another person's cursor or idempotency key. README.md's example runs as written.
- **Timing:** a junior's 403 or 404 takes as long for another's progress, history or offer as for one that doesn't exist. A mentor who is made a junior could time roughly how many offers they mentored, which they knew already.
- **Size:** 10,000 open tasks with the longest titles, details and topics, and 200 mentors with 18,000 different topics among them. No lone request took over 0.2 s, and 100 juniors asking at once took 13 s in all, without overbooking the one qualified mentor. Paging through 10,000 risks and 3,000 past offers gave each once, in order.

Not tried: a real power cut, backups, and running behind a proxy.

### For the owner to decide
These also follow README.md or NOTES.md, and add to the seven above. The worst is first.

8. **A junior can hold off their own removal.** Making ali `former` is 409 `busy` while he has a task, and if his client keeps asking for work, he gets it back as soon as it's withdrawn. With a second between the withdrawal and the change of role, 20 tries of 20 failed, and he could still read the board. It worked once his rating was set to 0. Should making someone `former` withdraw their offers in the same step?
9. **A stretch's mentor can't be replaced once its deadline is close.** Ali has worked six days on a stretch, with three left, when maha leaves. She can't be made `former`, and handing the task to ali again is `busy`. Once it's withdrawn, handing it back is `too_hard` and a verdict is `ended`, though another qualified mentor is free. So she keeps her access, or he loses the task and the credit. Should a lead be able to change an offer's mentor?
10. **Raising a guess can make a task easier.** Lubna's bias is 149, so her task of guess 950 is rated 1099, and is too close to its deadline for ali at 1000. Bilal, whose bias is 0, thinks it harder and raises the guess to 1000. It's now rated 1000, and ali gets it as `urgent` with no mentor. Should a revised task keep its first lead's bias?
11. **Two `PUT`s erase what they leave out, with no way back.** Rating maha with `{"places": 1, "ratings": {"go": 1500}}` removes her sql, whereas setting a junior's ratings keeps their other topics. Revising a task without `details` empties them. Should what's left out be kept?
12. **A task that's waiting for a mentor's place isn't at risk until it's too late for a stretch.** With maha's one place held by a long task, a task of 1100 that's due in 20 days stays out of `/risks` for 17, though no junior can get it. It then shows as `unclaimed`, when only a cover can take it. Should `/risks` show it sooner?
