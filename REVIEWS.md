# Reviews

## 2027-01-07, at e8a4a2d
**No bug found.**

### What was tried
All of it was on the built program, over HTTP.
- **A separate model,** written from README.md, agreed with it over 20,000 random steps. They mixed set ratings, offers, handovers, covers, verdicts, revisions, role changes and restarts, at the edges of the scale, the stretch and the deadline. It compared progress, history, risks, takers and the replay.
- **Strangers and odd input:** each role, no role and no token; repeated, fractional and huge ratings; a topic given twice; years 0 and 9999; Urdu and emoji at the length limits; bad cursors; and an idempotency key that was repeated, reused, or sent again after a demotion.
- **Twelve callers at once,** with the server killed eight times. None of about 4,900 outcomes was lost or doubled, no mentor was overbooked, and each `gained` was the sum of that junior's history.
- **The data:** each file cut short or removed, a linked folder, a second server, settings on both old test boards, and going back a release. It kept every outcome or refused to start.
- **Size:** 100 juniors with 200 topics each, 200 mentors, 10,000 open tasks and 50,000 outcomes. No request took much over 0.2 s, though 100 juniors asking at once took 11 s in all.

Not tried: midnight in Lahore, the end of the hour to decline, a full disk, and what a reply's timing gives away.

### For the owner to decide
Each of these follows README.md or NOTES.md, but could hurt someone. The worst is first.
1. **A junior can hold urgent work far above their rating, and nothing flags it.** Set ali to 1400, let him take a task of 1300 that's due in 2 days, and correct him to 900. He keeps it with no mentor, `/risks` is empty, and his offer still says that it's within his level. A stretch likewise stays out of `/risks`, until it's close, when its mentor's ratings are removed. Should `/risks` show these?
2. **A wrong verdict is final.** Fail sara by mistake, and the correction is 409 `ended`. Setting her rating back to 1000 leaves her with a `gained` of −17 and a failure, and the lead's bias stays moved. A wrong success leaves the task done, so it has to be posted again. Should a lead be able to undo a verdict?
3. **Easy work wears a high rating down, even when it goes as predicted.** Set ali to 1800, and give him 100 tasks of guess 900, each with a chance of 99%. The 99 successes earn 0, and the one failure costs 40 and adds 16 to the lead's bias. After another 100 he's at 1720. That's within rule 9's half a point a task, and set ratings make such a gap easy to reach. Is that drift acceptable?
4. **Set ratings can't be audited.** No route lists them, so `/outcomes` no longer explains the ratings, and a number that was overwritten can't be looked up. A mistyped topic, such as `slq`, also stays in progress for good. Should leads be able to list the settings, or remove a topic?
5. **A forgotten password costs a junior their history.** There's no reset, and joining again under the same name is 409 `taken`. A lead can set the new account's ratings, but not its `gained` or its offers. Should an admin be able to reset a password?
6. **A junior can tell that another failed.** Sara sees an assigned task of 1300 come back as 1310, which also gives away its holder's rough level. On a team of two, that's ali. Should juniors see a task's difficulty?
7. **A junior can turn down urgent work to get a stretch.** Sara declines a task that's due tomorrow, asks again and gets one. The urgent task is never offered to her again, though `/risks` does show it as `unclaimed`. Should only a lead release urgent work?
