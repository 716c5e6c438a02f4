import json
import keys
import server/scenarios
import ./quality/examples { short_policy }
import ./scene { with_dairy }

with scenarios
with Keys, keys.KeyChecks = scene.test_keys()

test "policies are listed by date, and one for the same day replaces the other" {
  with_dairy(dairy => {
    stricter = json.encode(Policy { ..short_policy, recovery_samples: 5 })
    expect dairy.manager.put("/policies/2027-04-01", json.encode(short_policy)).status() == 204
    expect dairy.manager.put("/policies/2027-01-01", json.encode(short_policy)).status() == 204
    expect dairy.manager.put("/policies/2027-04-01", stricter).status() == 204

    listed = dairy.laboratory.get("/policies")
    expect listed.int_at("size") == 3 and listed.int_at("0.policy.cell_limit") == 400_000
    expect listed.text_at("1.first_day") == "2027-01-01" and listed.json_at("2.policy") == stricter
  })
}

test "any policy can be removed but the first" {
  with_dairy(dairy => {
    expect dairy.manager.put("/policies/2027-01-01", json.encode(short_policy)).status() == 204
    expect dairy.manager.delete("/policies/2027-01-01").status() == 204
    expect dairy.manager.delete("/policies/2027-01-01").status() == 404
    expect dairy.manager.delete("/policies/2000-01-01").status() == 409
    expect dairy.manager.put("/policies/2000-01-01", json.encode(short_policy)).status() == 204
    expect dairy.manager.get("/policies").int_at("size") == 1
  })
}

test "a policy can't let a farm recover with no samples" {
  with_dairy(dairy => {
    body = json.encode(short_policy).replace(`"recovery_samples":3`, `"recovery_samples":0`)
    expect dairy.manager.put("/policies/2027-01-01", body).status() == 400
  })
}
