# Notes

## Open questions about the spec
None.

## What must always hold
1. I get a feature exactly when its switch covers me, and each of its prerequisites is on or off for
   me as required. It covers me if it includes me, or if it covers both my plan and my group and
   doesn't exclude me.
2. A feature's audience count equals the number of users who would be told it is on, named or not.
3. Circular prerequisites are refused with the circle shown, and nothing else is called a circle.
   No circle is ever saved.
4. A preview names exactly who would gain or lose each feature, named or not, and changes nothing.
5. Retiring a switch in the suggested way changes no remaining feature for any user, named or not,
   whether the service makes the edits that it shows or I make them by hand.
6. No switch requires a switch that doesn't exist, or names a user who doesn't.
7. The app's token can only ask what a user gets, and can't change anything. Its replies never show
   who is named.
8. An excluded user never gets that feature, and including or excluding one user never changes what
   any other user gets.
9. A kept switch is never suggested or retired.
10. No retirement changes a kept switch's plans, groups or named users, or its being kept.
11. Marking a switch as kept, or unmarking it, changes no feature for any user.
12. If I retire a switch and then change only a kept switch's plans, groups or lists, everyone gets
    the same remaining features as if I hadn't retired it.
13. A switch that excludes anyone is only ever retired as `always_off`.
14. No retirement empties a switch unless my request shows that edit, and one that gives `edits`
    makes exactly those.

## Other rules
- A switch's or a plan's name is 1 to 100 ASCII letters, digits, `-`, `_` or `.`, and begins with a
  letter or a digit. Case matters. A group's number is 0 or more.
- A user's id is 1 to 255 bytes, with no slash or ASCII control character. Neither it nor a part of
  it between backslashes or semicolons is `.` or `..`, and it isn't U+FFFD alone. A user who's
  already saved with that last id is still listed and counted, and can only be deleted in SQL.
- A name or an id that breaks those rules gets 400 in a body, and 400 or 404 in a path.
- The developer gives each user one plan and one group.
- The app gets 404 for a user whom the service doesn't know.
- A switch has to give `plans`, `groups` and `requires`. An empty list of plans or groups covers
  nobody but the included users.
- A switch's `include` or `exclude` is empty if it's left out, and an id that's repeated in one
  counts once. A reply sorts each by its bytes, as users are, and leaves out an empty one.
- A `PUT` or a preview gets 422 if it names more than 50 users (`too_many_users`), has ids in both
  lists (`included_and_excluded`) or ids that aren't users (`unknown_user`). The last two list them
  all, sorted, in `users`. If several refusals apply, it may get any.
- An `include` or `exclude` that's null gets 400. The body of a switch's `PUT` or preview may be up
  to 128 KiB, which any switch fits in, and a larger one gets 413.
- A user who's moved stays on their lists. One who's deleted is taken off them all, and is never
  refused for that.
- `"all"` includes plans and groups that are listed later.
- An edit that has both a circle and an unknown name may be refused for either.
- A plan or a group can't be dropped while a user has it or a switch names it.
- A replacement has to be right for an unnamed user of every plan and group that's listed at that
  moment, with or without users, and for each user whom any switch names, in the plan and group that
  they then have. It promises nothing about later plans and groups.
- Each suggestion holds for the switches as they stand, so ask again after each retirement.
- A retirement's `edits` gets 400 if it's null, isn't in a suggestion's form, or has a switch twice.
  The body may be up to 1 MiB, which any suggestion fits in, and a larger one gets 413.
- `cover_no_plans` has to be shown in `edits` even if that switch is already empty.
- `cover_no_plans` also empties that switch's `include`. Otherwise the edits leave both lists alone.
- A switch's `keep` is false if it's left out, and anything but `true` or `false` gets 400. A reply
  shows it only if it's true.
- Retiring a kept switch gets 409 `switch_kept`, whether or not the replacement is right.
- If a right replacement would be refused and another wouldn't, that one is suggested. If several
  refusals apply to a retirement, it may get any.
- Nothing is suggested for retirement until there's at least one plan and one group.
- A switch that isn't launched yet, and so covers nobody, is suggested as `always_off`, unless a
  kept switch requires it on.
- Two unrelated switches that happen to have the same audience aren't suggested.
- A deleted or retired switch is left out of a user's features, and asking for it gets 404.
- A preview reserves nothing, and each of its pages is worked out afresh.
- Deleting a switch and moving a user have no preview.
- At all the limits, with 100,000 users and every switch naming 50 different ones, each route answers
  within 10 seconds, and the app's lookups are about as fast as with nobody named.
- An edit or a retirement is about as fast just after many switches are added as it is later.
- A write of the developer's that has `If-Match` or `If-None-Match`, even an empty one, gets 400
  `unsupported_condition`. If several refusals apply, it may get any.
- `/healthz` doesn't ask the database, so it's 200 even while that's down.
- If `APP_TOKEN` and `ADMIN_TOKEN` are the same, that token is read-only.
- If an older database already has a circle, the server stops at the step `check_for_saved_circles`,
  and Postgres's error names the switches. Delete one of the circle's rows from `prerequisite`.
