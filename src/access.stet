// Who is calling, and which rows they may reach. A statement takes each table from one of these
// functions, and those that allow a write ask for a caller in the right role.

import error
import json { Json }
import keys
import sql { Row }
import server/auth
import server/http { MaybeStaff, SignedIn, Staff }
import server/row_ids
import server/tables
import server/verbs { NoDatabase }

// ## Callers

// The library knows a role by its number, and takes the highest for its `Staff`.
pub type Role = driver | laboratory | manager | admin
pub Role is Json
pub Role is Row

// The first migration adds this account, which is an admin.
const admin_id = 1

data TokenOwner is Row { id: Int, role: Role }

// The admin's token is a setting. Every other is stored, as its hash.
pub fn sign_in(request: http.SignInRequest, admin_token: keys.Key) -> auth.SignIn<Text> {
  proof = auth.verify_key("ADMIN_TOKEN", request.bearer(), admin_token) catch e {
    return auth.key_unavailable(e)
  }

  if proof is not none {
    return auth.by_proof_lookup(proof, _ => :found("{admin_id}", Int(Role.admin)))
  }

  auth.by_hash(request.bearer(), hash => {
    owner = Accounts.whole().find_by_token<TokenOwner>("token_hash", hash) else return :unknown
    :found("{owner.id}", Int(owner.role))
  })
}

fn require_role(caller: SignedIn<Text>, allowed: [Role]) {
  if not allowed.any(role => Int(role) == caller.role) { fail error.forbidden() }
}

fn roles_other_than(allowed: [Role]) -> List<Str> {
  Role.all.filter(role => not allowed.has(role)).map(role => role.name)
}

fn account_id(caller: SignedIn<Text>) -> Int {
  caller.id.to_int() else panic("sign_in gives an account's number")
}

pub check Manager {}

pub Manager is verbs.Caller<Text> {
  checks = roles_other_than([:manager])
  fn admit(take by: SignedIn<Text>, _given: (), edit _tx: NoDatabase) -> Manager {
    require_role(by, [:manager])
    Manager {}
  }
}

pub check Analyst { pub id: Int }

pub Analyst is verbs.Caller<Text> {
  checks = roles_other_than([:laboratory])
  fn admit(take by: SignedIn<Text>, _given: (), edit _tx: NoDatabase) -> Analyst {
    require_role(by, [:laboratory])
    Analyst { id: account_id(by) }
  }
}

pub check Driver { pub id: Int }

pub Driver is verbs.Caller<Text> {
  checks = roles_other_than([:driver])
  fn admit(take by: SignedIn<Text>, _given: (), edit _tx: NoDatabase) -> Driver {
    require_role(by, [:driver])
    Driver { id: account_id(by) }
  }
}

// Someone who may see test results and what follows from them.
pub check QualityStaff {}

pub QualityStaff is verbs.Caller<Text> {
  checks = roles_other_than([:laboratory, :manager])
  fn admit(take by: SignedIn<Text>, _given: (), edit _tx: NoDatabase) -> QualityStaff {
    require_role(by, [:laboratory, :manager])
    QualityStaff {}
  }
}

// ## Tables

pub type Accounts {}

Accounts is tables.OfMember {
  name = "account"
  member_column = "id"
}

pub fn accounts(admin: Staff<Text>) -> sql.Writable<Accounts, sql.Everyone> {
  Accounts.whole().for_staff(admin)
}

// The one account, if its token is a stored one.
pub fn token_holder(admin: Staff<Text>, id: Int) -> sql.Writable<Accounts, sql.Everyone> {
  if id == admin_id {
    fail error.conflict("That account's token is the setting ADMIN_TOKEN, so change it there.")
  }

  accounts(admin).where("id = {id}")
}

pub type Farms {}
Farms is tables.Shared { name = "farm" }

pub Farms is row_ids.Table {
  Key = Int
  fn column() -> row_ids.Column { Farms.whole().ids_in("id") }
}

pub fn farms() -> sql.Rows<Farms> { Farms.rows().read_only() }
pub fn writable_farms(_: Manager) -> sql.Writable<Farms, sql.Everyone> { Farms.rows() }

pub type Policies {}
Policies is tables.Shared { name = "policy" }

pub fn policies() -> sql.Rows<Policies> { Policies.rows().read_only() }
pub fn writable_policies(_: Manager) -> sql.Writable<Policies, sql.Everyone> { Policies.rows() }

pub type DryPeriods {}
DryPeriods is tables.Shared { name = "dry_period" }

pub fn dry_periods() -> sql.Rows<DryPeriods> { DryPeriods.rows().read_only() }

pub fn writable_dry_periods(_: Manager) -> sql.Writable<DryPeriods, sql.Everyone> {
  DryPeriods.rows()
}

pub type Results {}
Results is tables.Shared { name = "lab_result" }

pub Results is row_ids.Table {
  Key = Int
  fn column() -> row_ids.Column { Results.whole().ids_in("id") }
}

pub fn results() -> sql.Rows<Results> { Results.rows().read_only() }
pub fn writable_results(_: Analyst) -> sql.Writable<Results, sql.Everyone> { Results.rows() }

pub type ResidueTests {}
ResidueTests is tables.Shared { name = "residue_test" }

pub ResidueTests is row_ids.Table {
  Key = Int
  fn column() -> row_ids.Column { ResidueTests.whole().ids_in("id") }
}

pub fn residue_tests() -> sql.Rows<ResidueTests> { ResidueTests.rows().read_only() }

pub fn writable_residue_tests(_: Analyst) -> sql.Writable<ResidueTests, sql.Everyone> {
  ResidueTests.rows()
}

pub type MovedSamples {}
MovedSamples is tables.Shared { name = "moved_sample" }

// The references that have named both this farm and another. Only the database writes these.
pub fn moved_samples(farm_id: Int) -> sql.Rows<MovedSamples> {
  MovedSamples.rows().where("farm_id = {farm_id}").read_only()
}

pub type TankerRoutes {}
TankerRoutes is tables.Shared { name = "tanker_route" }

pub TankerRoutes is row_ids.Table {
  Key = Int
  fn column() -> row_ids.Column { TankerRoutes.whole().ids_in("id") }
}

pub fn tanker_routes() -> sql.Rows<TankerRoutes> { TankerRoutes.rows().read_only() }

pub fn writable_tanker_routes(_: Manager) -> sql.Writable<TankerRoutes, sql.Everyone> {
  TankerRoutes.rows()
}

pub type Pickups {}

Pickups is tables.Shared {
  name = "pickup"
  fixed = [
    "id", "farm_id", "collected_at", "day", "driver_id", "standing_at_the_time", "held_at_the_time",
  ]
}

// A canceled pickup stays in the table, but nothing reports it.
pub fn pickups() -> sql.Rows<Pickups> { Pickups.rows().where("canceled_at is null").read_only() }

// These include the canceled ones, so that a retry of one can be recognized.
pub fn pickups_to_record(_: Driver) -> sql.Writable<Pickups, sql.Everyone> { Pickups.rows() }

pub fn pickups_to_change(_: Manager) -> sql.Writable<Pickups, sql.Everyone> {
  Pickups.rows().where("canceled_at is null")
}

pub type FormerValues {}
FormerValues is tables.Shared { name = "former_value" }

pub fn former_values() -> sql.Rows<FormerValues> { FormerValues.rows().read_only() }

pub fn writable_former_values(_: Manager) -> sql.Writable<FormerValues, sql.Everyone> {
  FormerValues.rows()
}
