// A retirement doesn't forget whom the retired switch excludes.
import keys
import server/scenarios
import ../testing/scene {
  always_off, always_on, check_audience, developer, features_of, place_user, pro, refusal, same_as,
  set_switch, suggested, suggestion, suggestion_for, try_retirement, with_five_users,
  with_three_users,
}

with scenarios
with Keys, keys.KeyChecks = scene.fake_keys()

test "a switch that excludes someone is only retired once it's off for everyone" {
  with_three_users(() => {
    set_switch("beta", pro)
    set_switch("export", requires: `{"beta":"on"}`, exclude: `["ann"]`)
    set_switch("bulk", groups: "[1]", requires: `{"export":"on"}`)
    expect suggested() == "[]"
    expect refusal(409, "switch_excludes", () => try_retirement("export", same_as("beta")))
        .json_at("users")
      == `["ann"]`

    set_switch("export", "[]", requires: `{"beta":"on"}`, exclude: `["ann"]`)
    expect developer().get("/retirements").json_at("retirements.1")
      == suggestion("export", always_off, `{"bulk":{"kind":"cover_no_plans"}}`)
  })
}

test "an exclusion holds a switch back when its user is moved, and not once they're deleted" {
  with_five_users(() => {
    set_switch("search", exclude: `["cy"]`)
    check_audience("search", ["ann", "bo", "di", "ed"])
    expect suggestion_for("search") is none

    place_user("cy", "free", 1)
    check_audience("search", ["ann", "bo", "di", "ed"])
    expect suggestion_for("search") is none

    expect developer().delete("/users/cy").status() == 204
    expect not developer().get("/switches/search").contains("exclude")
    expect suggestion_for("search") == suggestion("search", always_on)

    place_user("cy", "pro", 2)
    check_audience("search", ["ann", "bo", "cy", "di", "ed"])
  })
}

test "an exclusion on a prerequisite of the retired switch can be forgotten" {
  with_three_users(() => {
    set_switch("paid", pro)
    set_switch("search", pro, exclude: `["ann"]`)
    set_switch("export", requires: `{"paid":"on","search":"on"}`)
    set_switch("bulk", groups: "[1]", requires: `{"export":"on"}`)
    edits = `{"bulk":{"kind":"require_instead","switch":"paid","state":"on"}}`
    expect suggested() == "[{suggestion("export", same_as("paid"), edits)}]"
    expect try_retirement("export", same_as("paid"), edits).status() == 200

    place_user("ann", "pro", 1)
    expect features_of("ann") == `{"bulk":true,"paid":true,"search":false}`
  })
}
