// Buyers enter the agreements that they've made, and correct them.
import error
import json
import sql { Row }
import server/db { Page, Tx }
import server/http { Created, SignedIn }
import server/row
import server/verbs { Verbs }
import ./access { Buyer }
import ./fields { Added, Paging }
import ./terms { Agreement, Terms }

pub fn add_routes(edit router: http.Router<Text>) {
  router.query("GET /suppliers/:supplier/agreements", list_agreements)
  router.change("POST /suppliers/:supplier/agreements", add_agreement)
  router.query("GET /suppliers/:supplier/agreements/:id", show_agreement)
  router.change("PUT /suppliers/:supplier/agreements/:id", replace_terms)
  router.change("DELETE /suppliers/:supplier/agreements/:id", delete_agreement)
}

data Stored is Row { id: Int, terms: json.AsText<Terms> }

fn Stored.agreement(self) -> Agreement { Agreement { id: @id, terms: @terms.value } }

// The longest terms take seconds to read all together, so other requests get turns between batches.
const batch_size = 10

pub fn all_with(edit tx: Tx, supplier: Int) -> List<Agreement> {
  var all = List<Agreement>()
  loop {
    after = all.last()?.id else 0
    batch = tx.all<Stored>("""
      select id, terms from {access.agreements(supplier)} where id > {after}
      order by id limit {batch_size}
      """)

    all.append(batch.map(stored => stored.agreement()))
    if batch.size < batch_size { return all }
  }
}

pub fn ids_with(edit tx: Tx, supplier: Int) -> List<Int> {
  tx.all<Int>("select id from {access.agreements(supplier)}")
}

fn list_agreements(
  _: SignedIn<Text>,
  edit tx: Tx,
  supplier: Int,
  paging: Paging,
) -> Page<Agreement> {
  access.require_supplier(edit tx, supplier)
  page = tx.page<Stored>(access.agreements(supplier), "id", paging.page())
  Page { items: page.items.map(stored => stored.agreement()), next: page.next }
}

fn show_agreement(_: SignedIn<Text>, edit tx: Tx, supplier: Int, id: Int) -> Agreement {
  error.found(tx.find<Stored>(access.agreements(supplier), id)).agreement()
}

// Terms have plain Codes, so that all that were ever saved can be read. So the codes in new terms
// are checked in the JSON that was sent. What has the wrong shape is left for `read` to refuse.
fn read_terms(sent: http.Later<json.Doc>, body: http.Later<Terms>) -> Terms {
  doc = sent.read() catch e {
    _ = body.read()  // Its refusal names the field.
    fail e
  }

  for scope in ["counts", "earns"] {
    for goods in ["only", "except"] {
      for list in ["categories", "skus"] {
        codes = doc.at(scope).at(goods).at(list).items() catch _ { continue }
        for at, code in codes {
          fields.refuse_oddities(code.as_text() else continue, "{scope}.{goods}.{list}[{at}]")
        }
      }
    }
  }

  body.read()
}

fn add_agreement(
  buyer: Buyer,
  edit tx: Tx,
  supplier: Int,
  sent: http.Later<json.Doc>,
  body: http.Later<Terms>,
) -> Created<Added> {
  new = read_terms(sent, body)
  locked = access.lock_supplier(edit tx, supplier)
  others = ids_with(edit tx, supplier)
  if others.size >= terms.max_agreements {
    fail error.conflict("A supplier can have 200 agreements at most.", code: "over_quota")
  }

  check_exclusions(new, others)
  Created(row.required(tx.execute_one<Added>("""
    insert into {locked.agreements(buyer)} (supplier_id, terms) values ({supplier}, {json.AsText(new)})
    returning id
    """)))
}

// Claims that have been prepared stay as they are, and the next one makes up the difference.
fn replace_terms(
  buyer: Buyer,
  edit tx: Tx,
  supplier: Int,
  id: Int,
  sent: http.Later<json.Doc>,
  body: http.Later<Terms>,
) {
  new = read_terms(sent, body)
  locked = access.lock_supplier(edit tx, supplier)
  check_exclusions(new, ids_with(edit tx, supplier).filter(other => other != id))
  tx.must_change("update {locked.agreements(buyer)} set terms = {json.AsText(new)} where id = {id}")
  tx.log_after_commit("account {buyer.id} changed the terms of agreement {id}")
}

fn check_exclusions(new: Terms, others: [Int]) {
  if not new.excludes.all(id => others.has(id)) {
    fail error.with_field(
      error.bad_request("It can only exclude other agreements with the same supplier."),
      "excludes",
    )
  }
}

fn delete_agreement(buyer: Buyer, edit tx: Tx, supplier: Int, id: Int) {
  locked = access.lock_supplier(edit tx, supplier)
  excluded_by = tx.all<Int>("""
    select id from {access.agreements(supplier)} where terms -> 'excludes' @> to_jsonb({id}::bigint)
    """)

  if not excluded_by.is_empty() {
    fail error.conflict("Another agreement excludes this one.", code: "in_use")
  }

  used = tx.all<Int>("""
    select agreement_id from {access.claims(supplier)} where agreement_id = {id}
    union select agreement_id from {access.credit_lines(supplier)} where agreement_id = {id}
    """)

  if not used.is_empty() {
    fail error.conflict("It has claims or credits.", code: "in_use")
  }

  tx.must_change("delete from {locked.agreements(buyer)} where id = {id}")
  tx.log_after_commit("account {buyer.id} deleted agreement {id}")
}
