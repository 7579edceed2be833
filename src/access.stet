// Who is calling, and which rows they may reach. A statement takes each table from one of these
// functions, and the library adds the owner's condition, so a handler can't forget it.

import format
import json { Json }
import keys
import sql { Row }
import server/auth
import server/http { MaybeStaff, SignedIn, Staff }
import server/row_ids { Id }
import server/tables
import server/verbs
import ./billing { Price }
import ./policies { Policy }

// ## Callers

// In order of rank, since the library knows a role by its number. Technicians and admins are
// both staff.
pub type Role = researcher | technician | admin
pub Role is Json
pub Role is Row

pub check Admin { staff: Staff<Text> }

pub Admin is verbs.Caller<Text> {
  checks = ["admin"]
  role = Int(Role.admin)
  fn admit(take by: Staff<Text>, _given: (), edit _tx: verbs.NoDatabase) -> Admin {
    Admin { staff: by }
  }
}

pub fn is_admin(staff: Staff<Text>) -> Bool { staff.role == Int(Role.admin) }

// The first migration adds this account.
const admin_id: Str = "1"

data TokenOwner is Row { id: Int, role: Role }

// The admin's token is a setting. Every other is stored, as its hash.
pub fn sign_in(request: http.SignInRequest, admin_token: keys.Key) -> auth.SignIn<Text> {
  proof = auth.verify_key("ADMIN_TOKEN", request.bearer(), admin_token) catch e {
    return auth.key_unavailable(e)
  }

  if proof is not none {
    return auth.by_proof_lookup(proof, _ => :found(copy admin_id, Int(Role.admin)))
  }

  auth.by_hash(request.bearer(), hash => {
    owner = Accounts.whole().find_by_token<TokenOwner>("token_hash", hash) else return :unknown
    :found("{owner.id}", Int(owner.role))
  })
}

// ## Tables

pub type Accounts {}

Accounts is tables.OfMember {
  name = "account"
  member_column = "id"
}

pub fn accounts(admin: Admin) -> sql.Writable<Accounts, sql.Everyone> {
  Accounts.whole().for_staff(admin.staff)
}

pub type ReadTypes {}

pub data ReadType is Json, Row {
  id: Id<ReadTypes>,
  name: Text,
  cents_per_million: Price,
  policy: format.Flat<Policy>,
}

ReadTypes is tables.Unowned {
  name = "read_type"
  Public = ReadType
}

pub ReadTypes is row_ids.Table {
  Key = Int
  fn column() -> row_ids.Column { ReadTypes.whole().ids_in("id") }
}

pub fn read_types() -> sql.Rows<ReadType> { ReadTypes.readable() }

pub fn read_types_for_staff(staff: Staff<Text>) -> sql.Writable<ReadTypes, sql.Everyone> {
  ReadTypes.whole().for_staff(staff)
}

pub type Orders {}

Orders is tables.OfMember {
  name = "orders"
  member_column = "researcher_id"
}

pub type Samples {}

Samples is tables.OfParent {
  Parent = Orders
  name = "sample"
  parent_column = "order_id"
}

pub fn own_orders(caller: SignedIn<Text>) -> sql.Writable<Orders> {
  Orders.writable(caller.owner())
}

// Some orders, and all that belongs to them.
pub type Reach { pub readonly orders: sql.Rows<Orders>, parents: sql.Parents<Orders> }

pub fn own(caller: SignedIn<Text>) -> Reach {
  orders = own_orders(caller)
  Reach { orders: orders.read_only(), parents: orders.as_parents() }
}

pub fn whole_lab(staff: Staff<Text>) -> Reach {
  orders = Orders.whole().for_staff(staff)
  Reach { orders: orders.read_only(), parents: orders.as_parents() }
}

// Staff reach everyone's orders, and a researcher only their own.
pub fn visible(user: MaybeStaff<Text>) -> Reach {
  if user.staff is some(staff) { whole_lab(staff) } else { own(user.caller) }
}

pub fn Reach.samples(self) -> sql.Writable<Samples, sql.Children> {
  Samples.under(@parents).writable()
}

pub type Runs {}
Runs is tables.Unowned { name = "run" }

pub fn runs(staff: Staff<Text>) -> sql.Writable<Runs, sql.Everyone> {
  Runs.whole().for_staff(staff)
}

pub type Placements {}

Placements is tables.OfParent {
  Parent = Samples
  name = "placement"
  parent_column = "sample_id"
}

pub fn placements(staff: Staff<Text>) -> sql.Writable<Placements, sql.Everyone> {
  Placements.whole(Samples.whole(Orders.whole())).for_staff(staff)
}

pub fn Reach.placements(self) -> sql.Rows<Placements> {
  Placements.under(@samples().as_parents()).readable()
}

pub type Comparisons {}

Comparisons is tables.OfMember {
  name = "comparison"
  member_column = "researcher_id"
}

pub fn own_comparisons(caller: SignedIn<Text>) -> sql.Writable<Comparisons> {
  Comparisons.writable(caller.owner())
}

pub fn visible_comparisons(user: MaybeStaff<Text>) -> sql.Rows<Comparisons> {
  if user.staff is some(staff) { return Comparisons.whole().for_staff(staff).read_only() }
  Comparisons.readable(user.caller.owner())
}
