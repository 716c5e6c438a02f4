// Managers set the quality policy. Each one applies from its first day until the next one's.
import server/db { Tx }
import server/http { SignedIn }
import server/verbs { Verbs }
import ./access { Manager }
import ./inputs { DairyDate }
import ./quality/history { PolicyChange }
import ./quality/policy { Policy }

pub fn add_routes(edit router: http.Router<Text>) {
  router.query("GET /policies", list_policies)
  router.change("PUT /policies/:first_day", set_policy)
  router.change("DELETE /policies/:first_day", remove_policy)
}

pub fn load(edit tx: Tx) -> List<PolicyChange> {
  tx.all<PolicyChange>("select * from {access.policies()} order by first_day")
}

fn list_policies(_: SignedIn<Text>, edit tx: Tx) -> List<PolicyChange> { load(edit tx) }

fn set_policy(manager: Manager, edit tx: Tx, first_day: DairyDate, policy: Policy) {
  policies = access.writable_policies(manager)
  change = PolicyChange { first_day, policy }
  match tx.find<PolicyChange>(policies, change.first_day) {
    some(earlier) => tx.save(policies, earlier, change)
    none => tx.insert(policies, change)
  }
}

fn remove_policy(manager: Manager, edit tx: Tx, first_day: DairyDate) {
  tx.must_change("delete from {access.writable_policies(manager)} where first_day = {first_day}")
}
