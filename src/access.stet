// Who is calling, and which rows they may reach. A statement takes each table from one of these
// functions. Everyone in the office may read its records, and each role writes its own kind.

import error
import json { Json }
import keys
import sql { Row }
import server/auth
import server/db { Tx }
import server/http { SignedIn, Staff }
import server/tables
import server/verbs { NoDatabase }

// ## Callers

// The library knows a role by its number, and takes the last for `Staff`. The others aren't ranks:
// a manager can't enter what a clerk does.
pub type Role = clerk | buyer | manager | admin
pub Role is Json
pub Role is Row

// The first migration adds this account, which is an admin's.
pub const admin_id = 1

data TokenOwner is Row { id: Int, role: Role }

// The admin's token is a setting. Every other is stored, as its hash.
pub fn sign_in(request: http.SignInRequest, admin_token: keys.Key) -> auth.SignIn<Text> {
  proof = auth.verify_key("ADMIN_TOKEN", request.bearer(), admin_token) catch e {
    return auth.key_unavailable(e)
  }

  if proof is not none {
    return auth.by_proof_lookup(proof, _ => :found("{admin_id}", Int(Role.admin)))
  }

  auth.by_hash(request.bearer(), hash => {
    owner = Accounts.whole().find_by_token<TokenOwner>("token_hash", hash) else return :unknown
    :found("{owner.id}", Int(owner.role))
  })
}

fn require_role(caller: SignedIn<Text>, role: Role) {
  claim succeeds == (caller.role == Int(role))

  if caller.role != Int(role) { fail error.forbidden("Your role may not do that.") }
}

pub check Buyer { pub id: Text }

pub Buyer is verbs.Caller<Text> {
  checks = ["buyer"]
  fn admit(take by: SignedIn<Text>, _given: (), edit _tx: NoDatabase) -> Buyer {
    claim succeeds == (by.role == Int(Role.buyer))

    require_role(by, :buyer)
    Buyer { id: by.id }
  }
}

pub check Clerk { pub id: Text }

pub Clerk is verbs.Caller<Text> {
  checks = ["clerk"]
  fn admit(take by: SignedIn<Text>, _given: (), edit _tx: NoDatabase) -> Clerk {
    claim succeeds == (by.role == Int(Role.clerk))

    require_role(by, :clerk)
    Clerk { id: by.id }
  }
}

pub check Manager { pub id: Text }

pub Manager is verbs.Caller<Text> {
  checks = ["manager"]
  fn admit(take by: SignedIn<Text>, _given: (), edit _tx: NoDatabase) -> Manager {
    claim succeeds == (by.role == Int(Role.manager))

    require_role(by, :manager)
    Manager { id: by.id }
  }
}

// ## Tables

pub type Accounts {}

Accounts is tables.OfMember {
  name = "account"
  member_column = "id"
}

pub fn accounts_for_admin(admin: Staff<Text>) -> sql.Writable<Accounts, sql.Everyone> {
  Accounts.whole().for_staff(admin)
}

pub type Suppliers {}
Suppliers is tables.Shared { name = "supplier" }

pub fn suppliers() -> sql.Rows<Suppliers> { Suppliers.rows().read_only() }

pub fn suppliers_for_buyer(_: Buyer) -> sql.Writable<Suppliers, sql.Everyone> { Suppliers.rows() }

pub fn require_supplier(edit tx: Tx, id: Int) {
  _ = error.found(tx.one<Int>("select id from {suppliers()} where id = {id}"))
}

// ## A supplier's records
// They can only be written through a LockedSupplier, so the writes to them take turns. Each table
// also asks for the role that writes it, so a route that lets in another role doesn't compile.

pub check LockedSupplier { pub id: Int }

pub fn lock_supplier(edit tx: Tx, id: Int) -> LockedSupplier {
  claim if succeeds { result.id == id }

  found = tx.one<Int>("select id from {Suppliers.rows()} where id = {id} for no key update")
  _ = error.found(found)
  LockedSupplier { id }
}

pub fn LockedSupplier.row(self) -> sql.Writable<Suppliers, sql.Everyone> {
  Suppliers.rows().where("id = {@id}")
}

pub type Agreements {}
Agreements is tables.Shared { name = "agreement" }

pub fn agreements(supplier: Int) -> sql.Rows<Agreements> {
  Agreements.rows().where("supplier_id = {supplier}").read_only()
}

pub fn LockedSupplier.agreements(self, _: Buyer) -> sql.Writable<Agreements, sql.Everyone> {
  Agreements.rows().restrict_to("supplier_id = {@id}")
}

pub type Invoices {}
Invoices is tables.Shared { name = "invoice" }

pub fn invoices(supplier: Int) -> sql.Rows<Invoices> {
  Invoices.rows().where("supplier_id = {supplier}").read_only()
}

pub fn LockedSupplier.invoices(self, _: Clerk) -> sql.Writable<Invoices, sql.Everyone> {
  Invoices.rows().restrict_to("supplier_id = {@id}")
}

pub type InvoiceLines {}
InvoiceLines is tables.Shared { name = "invoice_line" }

pub fn invoice_lines(supplier: Int) -> sql.Rows<InvoiceLines> {
  InvoiceLines.rows().where("supplier_id = {supplier}").read_only()
}

pub fn LockedSupplier.invoice_lines(self, _: Clerk) -> sql.Writable<InvoiceLines, sql.Everyone> {
  InvoiceLines.rows().restrict_to("supplier_id = {@id}")
}

pub type Returns {}
Returns is tables.Shared { name = "goods_return" }

pub fn returns(supplier: Int) -> sql.Rows<Returns> {
  Returns.rows().where("supplier_id = {supplier}").read_only()
}

pub fn LockedSupplier.returns(self, _: Clerk) -> sql.Writable<Returns, sql.Everyone> {
  Returns.rows().restrict_to("supplier_id = {@id}")
}

pub type ReturnLines {}
ReturnLines is tables.Shared { name = "return_line" }

pub fn return_lines(supplier: Int) -> sql.Rows<ReturnLines> {
  ReturnLines.rows().where("supplier_id = {supplier}").read_only()
}

pub fn LockedSupplier.return_lines(self, _: Clerk) -> sql.Writable<ReturnLines, sql.Everyone> {
  ReturnLines.rows().restrict_to("supplier_id = {@id}")
}

pub type Claims {}
Claims is tables.Shared { name = "claim" }

pub fn claims(supplier: Int) -> sql.Rows<Claims> {
  Claims.rows().where("supplier_id = {supplier}").read_only()
}

pub fn LockedSupplier.claims(self, _: Buyer) -> sql.Writable<Claims, sql.Everyone> {
  Claims.rows().restrict_to("supplier_id = {@id}")
}

pub type Credits {}
Credits is tables.Shared { name = "credit" }

pub fn credits(supplier: Int) -> sql.Rows<Credits> {
  Credits.rows().where("supplier_id = {supplier}").read_only()
}

pub fn LockedSupplier.credits(self, _: Clerk) -> sql.Writable<Credits, sql.Everyone> {
  Credits.rows().restrict_to("supplier_id = {@id}")
}

pub type CreditLines {}
CreditLines is tables.Shared { name = "credit_line" }

pub fn credit_lines(supplier: Int) -> sql.Rows<CreditLines> {
  CreditLines.rows().where("supplier_id = {supplier}").read_only()
}

pub fn LockedSupplier.credit_lines(self, _: Clerk) -> sql.Writable<CreditLines, sql.Everyone> {
  CreditLines.rows().restrict_to("supplier_id = {@id}")
}

pub type WriteOffs {}
WriteOffs is tables.Shared { name = "write_off" }

pub fn write_offs(supplier: Int) -> sql.Rows<WriteOffs> {
  WriteOffs.rows().where("supplier_id = {supplier}").read_only()
}

pub fn LockedSupplier.write_offs(self, _: Manager) -> sql.Writable<WriteOffs, sql.Everyone> {
  WriteOffs.rows().restrict_to("supplier_id = {@id}")
}
