// These tests break each rule on purpose. The mutations never do, so nothing else would notice if
// one were weakened.
import ./seasons { march_terms }

fn sample_state() -> State {
  var sample = State {}
  sample.households.insert("rivera", Household { name: "Rivera", allowance: 10 })
  sample
}

// Returns the name of the rule that this edit breaks, or "" if it's allowed.
fn broken_rule(user_id: Str, role: Role = :member, make_edit: fn(edit State)) -> Text {
  before = sample_state()
  var after = copy before, tx = saved_state.fake_tx(user_id, Moment.epoch(), role.rank())
  make_edit(edit after)
  saved_state.run_rules(before, after, edit tx)
  tx.broken_rule.map(rule => "{rule.text()}") else ""
}

test "only a manager names someone else" {
  expect broken_rule("ann", db => db.names.put("ann", "Ann")) == ""
  expect broken_rule("mo", :manager, db => db.names.put("ann", "Ann")) == ""
  expect broken_rule("bo", :attendant, db => db.names.put("ann", "Ann"))
    == "only a manager names someone else"
}

test "only a manager runs the pool" {
  role = each(Role.member, Role.attendant, Role.manager)
  expected = if role is :manager { "" } else { "only a manager runs the pool" }
  richer = Household { name: "Rivera", allowance: 99 }
  expect broken_rule("ann", role, db => db.households.put("rivera", richer)) == expected
  expect broken_rule("ann", role, db => db.memberships.put("cy", "rivera")) == expected
  expect broken_rule("ann", role, db => db.season = Season { number: 1, terms: march_terms(20) })
    == expected
}
