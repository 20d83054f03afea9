// The suppliers that the office buys from.
import error
import json { Json }
import sql { Row }
import server/db { Page, Tx }
import server/http { Created, SignedIn }
import server/verbs { Verbs }
import ./access { Buyer }
import ./fields { Added, Code, Name, NewCode, Paging }

pub fn add_routes(edit router: http.Router<Text>) {
  router.read("GET /suppliers", list_suppliers)
  router.change("POST /suppliers", add_supplier)
}

pub data Supplier { id: Int, code: Code, name: Text }
pub Supplier is Json, Row

fn list_suppliers(_: SignedIn<Text>, paging: Paging) -> Page<Supplier> {
  db.page<Supplier>(access.suppliers(), "id", paging.page())
}

data NewSupplier is Json { code: NewCode, name: Name }

fn add_supplier(buyer: Buyer, edit tx: Tx, new: NewSupplier) -> Created<Added> {
  code = new.code.checked("code")
  added = tx.execute_one<Added>("""
    insert into {access.suppliers_for_buyer(buyer)} (code, name) values ({code}, {new.name})
    on conflict (code) do nothing returning id
    """)

  Created(added else fail error.conflict("Another supplier has that code.", code: "duplicate"))
}
