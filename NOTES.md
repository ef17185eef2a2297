# Notes

## Open questions about the spec
- **Does "any user" include users who haven't signed up yet?** For retiring, it's taken to. A switch
  is only suggested if it decides nothing for every listed plan and group, even those with no users
  today. So a switch for a discontinued plan isn't suggested until that plan is taken off it.
- **What is the app told about a user whom the service doesn't know?** 404. An answer would tell
  someone that a feature is on who isn't in its audience count.
- **Do a switch's plans and groups both have to match?** They're taken to: `pro` and group 3 covers
  the pro users in group 3, and nobody else.
- **Who puts users in groups?** The developer. Each user has one plan and one group.

## What must always hold
1. I get a feature exactly when its switch covers my plan and my group, and each of its
   prerequisites is on or off for me as required.
2. A feature's audience count equals the number of users who would be told it is on.
3. Circular prerequisites are refused with the circle shown, and nothing else is called a circle.
4. A preview names exactly who would gain or lose each feature, and changes nothing.
5. Retiring a switch in the suggested way changes no remaining feature for any user.
6. No switch requires a switch that doesn't exist.
7. The app's token can't change anything.
