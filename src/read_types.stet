// The lab's price list. A read type, such as "2x150", is a way to set up the sequencer, so a run
// only takes samples that were ordered as its type.
import error
import json { Json }
import server/db { Page, Tx }
import server/http { Created, SignedIn, Staff }
import server/verbs { Verbs }
import ./access { ReadType }
import ./billing { Price }
import ./inputs { Name, Paging }
import ./policies { Policy }

pub fn add_routes(edit router: http.Router<Text>) {
  router.read("GET /read-types", list_read_types)
  router.change("POST /read-types", add_read_type)
  router.change("PUT /read-types/:id/price", set_price)
  router.change("PUT /read-types/:id/top-up-policy", set_policy)
}

// Finds the read type in a body's `read_type_id`, or fails with 400.
pub fn named_in_body(edit tx: Tx, id: Int) -> ReadType {
  found = tx.find<ReadType>(access.read_types(), id)
  error.check_field("read_type_id", found, "isn't one of the lab's read types")
}

fn list_read_types(_: SignedIn<Text>, request: http.Request, paging: Paging) -> Page<ReadType> {
  db.page<ReadType>(access.read_types(), "id", inputs.page(request, paging))
}

data NewReadType is Json { name: Name, cents_per_million: Price }

fn add_read_type(staff: Staff<Text>, edit tx: Tx, new: NewReadType) -> Created<ReadType> {
  Created(
    tx.execute_one<ReadType>("""
      insert into {access.read_types_for_staff(staff)} (name, cents_per_million)
      values ({new.name}, {new.cents_per_million})
      on conflict (name) do nothing returning *
      """)
      else fail error.conflict("A read type already has that name.", code: "name_taken")
  )
}

data NewPrice is Json { cents_per_million: Price }

// An order keeps the price that it was placed at.
fn set_price(staff: Staff<Text>, edit tx: Tx, id: Int, new: NewPrice) {
  tx.must_change("""
    update {access.read_types_for_staff(staff)} set cents_per_million = {new.cents_per_million}
    where id = {id}
    """)
}

fn set_policy(staff: Staff<Text>, edit tx: Tx, id: Int, new: Policy) {
  tx.must_change("""
    update {access.read_types_for_staff(staff)}
    set tolerance_percent = {new.tolerance_percent}, margin_percent = {new.margin_percent},
      min_top_up_reads = {new.min_top_up_reads}, max_top_ups = {new.max_top_ups}
    where id = {id}
    """)
}
