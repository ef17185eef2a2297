# Notes

## What must always hold
1. I get a feature exactly when its switch covers me, and each of its prerequisites is on or off for
   me as required. It covers me if it includes me, or if it covers both my plan and my group. If it
   excludes me, I never get the feature.
2. Including or excluding one user never changes what any other user gets.
3. A feature's audience count equals the number of users who would be told it is on, named or not.
4. Circular prerequisites are refused with the circle shown, and nothing else is called a circle.
   No circle is ever saved.
5. No switch requires a switch that doesn't exist, or names a user who doesn't.
6. A preview names exactly who would gain or lose each feature, named or not, and changes nothing.
7. The app's token can only ask what a user gets, and can't change anything. Its replies never show
   who is named.
8. Marking a switch as kept, or unmarking it, changes no feature for any user.
9. Retiring a switch in the suggested way changes no remaining feature for any user, named or not,
   whether the service makes the edits that it shows or I make them by hand.
10. A kept switch is never suggested or retired, and no retirement changes its plans, its groups, its
    named users or its being kept.
11. If I retire a switch and then change only a kept switch's plans, groups or lists, everyone gets
    the same remaining features as if I hadn't retired it.
12. A switch that excludes anyone is only ever retired as `always_off`.
13. No retirement empties a switch unless my request shows that edit, and one that gives `edits`
    makes exactly those.

## Other rules

### Names and users
- A switch's or a plan's name is 1 to 100 ASCII letters, digits, `-`, `_` or `.`, and begins with a
  letter or a digit. Case matters. A group's number is 0 or more.
- A user's id is 1 to 255 bytes, with no slash or ASCII control character. Neither it nor a part of
  it between backslashes or semicolons is `.` or `..`, and it isn't U+FFFD alone. A user who's
  already saved with that last id is still listed and counted, and can only be deleted in SQL.
- A name or an id that breaks those rules gets 400 in a body, and 400 or 404 in a path.
- The app gets 404 for a user or a switch that the service doesn't know. A deleted or retired switch
  is one of those, and is left out of a user's features.
- A user who's moved stays on their lists, and being on one never stops them from being deleted.
- A plan or a group can't be dropped while a user has it or a switch names it.

### Editing and previewing a switch
- A switch has to give `plans`, `groups` and `requires`. `"all"` includes plans and groups that are
  listed later, and an empty list covers nobody but the included users.
- An id that's repeated in `include` or `exclude` counts once. A reply sorts each list by its bytes,
  as users are, and leaves out an empty list and a `keep` that's false.
- An `include` or `exclude` that's null gets 400, and so does a `keep` that isn't `true` or `false`.
- A `PUT` or a preview gets 422 if it names more than 50 users (`too_many_users`), has ids in both
  lists (`included_and_excluded`) or ids that aren't users (`unknown_user`). The last two list them
  all, sorted, in `users`.
- A preview reserves nothing, and each of its pages is worked out afresh.

### Retiring
- A switch that isn't launched yet, and so covers nobody, is suggested as `always_off`, unless it's
  kept itself or a kept switch requires it on.
- Retiring a kept switch gets 409 `switch_kept`, whether or not the replacement is right.
- A retirement's `edits` gets 400 if it's null, isn't in a suggestion's form, or has a switch twice.
- `cover_no_plans` has to be shown in `edits` even if that switch is already empty.

### Requests
- The body of a switch's `PUT` or preview may be up to 128 KiB, and a retirement's up to 1 MiB. Any
  switch or suggestion fits in that, and a larger body gets 413.
- An `If-Match` or `If-None-Match` makes a write conditional even if it's empty.
- If several refusals apply to a switch's `PUT` or preview, to retiring a switch that isn't kept, or
  to a conditional write, it may get any of them.

### Running
- At all the limits, with 100,000 users and every switch naming 50 different ones, each route answers
  within 10 seconds, and the app's lookups are about as fast as with nobody named.
- An edit or a retirement is about as fast just after many switches are added as it is later.
- `/healthz` doesn't ask the database, so it's 200 even while that's down.
- If an older database already has a circle, the server stops at the step `check_for_saved_circles`,
  and Postgres's error names the switches. Delete one of the circle's rows from `prerequisite`.
