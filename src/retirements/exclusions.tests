// A retirement doesn't forget whom the retired switch excludes.
import keys
import server/scenarios
import ../testing/scene {
  always_off, developer, pro, refusal, same_as, set_switch, suggested, suggestion, try_retirement,
  with_three_users,
}

with scenarios
with Keys, keys.KeyChecks = scene.fake_keys()

test "a switch that excludes someone is only retired once it's off for everyone" {
  with_three_users(() => {
    set_switch("beta", pro)
    set_switch("export", requires: `{"beta":"on"}`, exclude: `["ann"]`)
    set_switch("bulk", groups: "[1]", requires: `{"export":"on"}`)
    expect suggested() == "[]"
    expect refusal(409, "switch_excludes", () => try_retirement("export", same_as("beta")))
        .json_at("users")
      == `["ann"]`

    set_switch("export", "[]", requires: `{"beta":"on"}`, exclude: `["ann"]`)
    expect developer().get("/retirements").json_at("retirements.1")
      == suggestion("export", always_off, `{"bulk":{"kind":"cover_no_plans"}}`)
  })
}
