# Notes

## Open questions about the spec
- **Does "any user" include users who haven't signed up yet?** For retiring, it's taken to. A switch
  is only suggested if it decides nothing for every listed plan and group, even those with no users
  today. So a switch for a discontinued plan isn't suggested until that plan is taken off it.
- **Should a retirement also hold for plans and groups that are listed later?** It's only judged by
  those that are listed when it's made. Say that `beta` names groups 1 and 2, which are all there
  are, and `chat` covers `"all"` and requires it. Once `beta` is retired, a new group 3 gets `chat`,
  which it wouldn't have. The alternative is to suggest `beta` only once it says `"all"`.
- **Is deleting a switch, or moving a user, an edit that needs a preview?** Only adding or replacing
  a switch has one. A switch can only be deleted if none requires it, so its audience is who loses.
- **What is the app told about a user whom the service doesn't know?** 404. An answer would tell
  someone that a feature is on who isn't in its audience count.
- **Do a switch's plans and groups both have to match?** They're taken to: `pro` and group 3 covers
  the pro users in group 3, and nobody else.
- **Who puts users in groups?** The developer. Each user has one plan and one group.

## What must always hold
1. I get a feature exactly when its switch covers my plan and my group, and each of its
   prerequisites is on or off for me as required.
2. A feature's audience count equals the number of users who would be told it is on.
3. Circular prerequisites are refused with the circle shown, and nothing else is called a circle.
   No circle is ever saved.
4. A preview names exactly who would gain or lose each feature, and changes nothing.
5. Retiring a switch in the suggested way changes no remaining feature for any user, whether the
   service makes the edits that it shows or I make them by hand.
6. No switch requires a switch that doesn't exist.
7. The app's token can only ask what a user gets, and can't change anything.

## Other rules
- A switch's or a plan's name is 1 to 100 ASCII letters, digits, `-`, `_` or `.`, and begins with a
  letter or a digit. Case matters. A group's number is 0 or more.
- A user's id is 1 to 255 bytes, with no slash or ASCII control character. Neither it nor a part of
  it between backslashes or semicolons is `.` or `..`, and it isn't U+FFFD alone. A user who's
  already saved with that last id is still listed and counted, and can only be deleted in SQL.
- A name or an id that breaks those rules gets 400 in a body, and 400 or 404 in a path.
- A switch has to give `plans`, `groups` and `requires`. An empty list covers nobody.
- `"all"` includes plans and groups that are listed later.
- An edit that has both a circle and an unknown name may be refused for either.
- A plan or a group can't be dropped while a user has it or a switch names it.
- Nothing is suggested for retirement until there's at least one plan and one group.
- A switch that isn't launched yet, and so covers nobody, is suggested as `always_off`.
- Two unrelated switches that happen to have the same audience aren't suggested.
- A deleted or retired switch is left out of a user's features, and asking for it gets 404.
- A preview reserves nothing, and each of its pages is worked out afresh.
- `/healthz` doesn't ask the database, so it's 200 even while that's down.
- If `APP_TOKEN` and `ADMIN_TOKEN` are the same, that token is read-only.
- If an older database already has a circle, the server stops at the step `check_for_saved_circles`,
  and Postgres's error names the switches. Delete one of the circle's rows from `prerequisite`.
