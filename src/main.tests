// These tests compare the whole service with a plain model. Each module's own routes are tested
// beside it.
import keys
import server/scenarios
import ./testing/driver {
  Action, Way, check_advice, check_answers, edit_switch, first_model, follow, set_cohorts,
  set_tiers, take_action, try_replacements,
}
import ./testing/model { Cohort, Label, Rule, Tier }
import ./testing/replies { all_advice }
import ./testing/scene { with_server }

with scenarios
with Keys, keys.KeyChecks = scene.fake_keys()

// A generated List would usually be too short to change the catalog and then use it.
type Actions = [Action; 12]

// Generated actions seldom leave a plan or a group that only a switch uses, or an empty catalog.
const last_actions: List<Action> =
  Label.all.map(id => Action.forget(id)) + [Action.set_tiers(Set()), :set_cohorts(Set())]

fn compare_with_model(has_spares: Bool, first_rules: [Rule], actions: [Action]) {
  with_server(() => {
    var model = first_model()
    if has_spares {  // a plan and a group that no user has
      set_tiers(edit model, Set.of(Tier.all))
      set_cohorts(edit model, Set.of([1, 2, 3]))
    }

    for at, label in Label.all { take_action(edit model, :set_switch(label, first_rules[at])) }
    check_answers(model)

    for action in actions + last_actions {
      take_action(edit model, action)
      check_answers(model)
    }
  })
}

test "the service agrees with a plain model" (
  has_spares: Bool,
  first_rules: [Rule; 4],
  actions: Actions,
) {
  set_time_limit(5m)
  compare_with_model(has_spares, first_rules, actions)
}

fn plain(rule: Rule) -> Rule {
  Rule { ..rule, included: Set(), excluded: Set(), is_kept: false }
}

// Switches that name users can seldom be retired, and kept ones never, so this retires more.
test "the service agrees with the model while nobody is named and nothing is kept" (
  has_spares: Bool,
  first_rules: [Rule; 4],
  actions: Actions,
) {
  set_time_limit(5m)
  compare_with_model(
    has_spares,
    first_rules.map(rule => plain(rule)),
    actions.map(action => {
      if action is :set_switch(label, rule) {
        Action.set_switch(label, plain(rule))
      } else {
        action
      }
    }),
  )
}

fn needing(needs: [(Label, Bool)]) -> Rule {
  Rule { tiers: none, cohorts: none, needs: Map.of_pairs(needs) }
}

// Generated switches seldom line up like these: b is retired, and c and d both require it.
test "each kind of replacement and edit agrees with the model, by request and by hand" {
  set_time_limit(5m)
  way = each(Way.all)
  retired = each(
    needing([]),
    Rule { ..needing([]), tiers: Set<Tier>() },
    needing([(:a, true)]),
    needing([(:a, false)]),
  )

  wanted = each(true, false)
  (included, excluded) =
    each((Set<Label>(), Set<Label>()), (Set.of([Label.a, :c]), Set.of([Label.d])))
  with_server(() => {
    var model = first_model()
    edit_switch(edit model, :a, Rule { ..needing([]), tiers: Set.of([Tier.pro]), included })
    edit_switch(edit model, :b, retired)
    edit_switch(edit model, :c, Rule { ..needing([(:b, wanted)]), included, excluded })
    edit_switch(edit model, :d, Rule { ..needing([(:a, true), (:b, wanted)]), included, excluded })

    shown = all_advice()
    follow(
      edit model,
      shown.first_where(advice => advice.name is :b) else panic("b decides nothing"),
      way,
    )
    check_answers(model)
  })
}

// If b requires a, it has two right replacements, and may have just one that spares c and d.
test "retiring a switch that kept ones require agrees with the model" {
  set_time_limit(5m)
  retired = each(needing([]), needing([(:a, true)]), needing([(:a, false)]))
  wanted = each(true, false)
  kept = Rule { ..needing([(:b, wanted)]), is_kept: true }
  both = Rule { ..needing([(:a, true), (:b, wanted)]), is_kept: true }
  last = each(
    both,
    Rule { ..both, is_kept: false },
    Rule { ..both, tiers: Set<Tier>(), excluded: Set.of([Label.a]) },
    Rule { ..both, tiers: Set<Tier>(), included: Set.of([Label.a]) },
  )

  with_server(() => {
    var model = first_model()
    rules = [Rule { ..needing([]), is_kept: true }, retired, kept, last]
    for at, label in Label.all { edit_switch(edit model, label, rules[at]) }

    check_advice(model)
    try_replacements(edit model, :b)
    check_answers(model)
  })
}

// The kept switch is a, and c is retired. It may have no link, one or two, and d requires it.
test "retiring a switch that may have links agrees with the model" {
  set_time_limit(5m)
  on = needing([])
  kept = Rule { ..each(on, Rule { ..on, tiers: Set<Tier>() }), is_kept: true }
  between = each(on, Rule { ..on, tiers: Set.of([Tier.pro]) }, needing([(:a, true)]), kept)
  needs = each(
    needing([(:a, true)]),
    needing([(:a, false)]),
    needing([(:b, true)]),
    needing([(:a, true), (:b, true)]),
    needing([(:a, false), (:b, false)]),
  )

  with_server(() => {
    var model = first_model()
    edit_switch(edit model, :a, kept)
    edit_switch(edit model, :b, between)
    for retired in [
      needs,
      Rule { ..needs, tiers: Set.of([Tier.pro]) },
      Rule { ..needs, cohorts: Set<Cohort>() },
      Rule { ..needs, tiers: Set<Tier>(), included: Set.of([Label.a]) },
    ] {
      edit_switch(edit model, :c, retired)
      edit_switch(edit model, :d, needing([(:c, true)]))
      check_advice(model)
      try_replacements(edit model, :c)
    }
  })
}

// Users a and b are on the free plan, so an exclusion of them may decide nothing today.
test "retiring a switch that excludes someone agrees with the model" {
  set_time_limit(5m)
  (required_tiers, state) = each((Set.of([Tier.pro]), true), (Set.of([Tier.free]), false))
  excluded = each(Set.of([Label.b, :a]), Set.of([Label.c]))
  tiers: Set<Tier>? = each(none, some(Set<Tier>()))
  wanted = each(true, false)
  with_server(() => {
    var model = first_model()
    edit_switch(edit model, :a, Rule { ..needing([]), tiers: required_tiers })
    edit_switch(edit model, :b, Rule { ..needing([(:a, state)]), tiers, excluded })
    edit_switch(edit model, :c, needing([(:b, wanted)]))
    check_advice(model)
    try_replacements(edit model, :b)
    check_answers(model)
  })
}
