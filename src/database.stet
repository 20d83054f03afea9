// The tables. `stet test` checks every statement in the program against them.
import server/db
import server/db_rules
import server/idempotency_sql

pub type Migrations {}

// At startup the server runs any of these that it hasn't run before. To change a table, add a step
// at the end, and never edit one that has run. For a rule that spans rows, such as a total, add a
// step from server/db_rules (`stet doc SQL-RULES.checked`).
pub Migrations is db.Schema {
  steps = [
    // Another app has another id, so neither starts on the other's database. Only change it if you
    // copy this project to begin a new app.
    db.app_id("76c2535bd98b3e7b"),
    idempotency_sql.create_table,
    db.step(
      "create_account",
      """
        create table account (
          id bigserial primary key,
          name text not null,
          role text not null check (role in ('clerk', 'buyer', 'manager', 'admin')),
          token_hash bytea unique);
        insert into account (name, role) values ('admin', 'admin')
        """,
    ),
    db.step(
      "create_supplier",
      """
        create table supplier (
          id bigserial primary key,
          code text not null unique,
          name text not null)
        """,
    ),
    db.step(
      "create_agreement",
      """
        create table agreement (
          id bigserial primary key,
          supplier_id bigint not null references supplier,
          terms jsonb not null,
          unique (supplier_id, id))
        """,
    ),
    db.step(
      "create_invoice",
      """
        alter table supplier add invoiced numeric(15, 2) not null default 0 check (invoiced >= 0);
        create table invoice (
          id bigserial primary key,
          supplier_id bigint not null references supplier,
          number text not null,
          date date not null,
          total numeric(18, 2) not null,
          unique (supplier_id, id),
          unique (supplier_id, number));
        create index invoice_by_date on invoice (supplier_id, date, id);
        create table invoice_line (
          supplier_id bigint not null,
          invoice_id bigint not null,
          line integer not null,
          sku text not null,
          category text not null,
          amount numeric(14, 2) not null check (amount >= 0),
          primary key (supplier_id, invoice_id, line),
          foreign key (supplier_id, invoice_id) references invoice (supplier_id, id)
            on delete cascade)
        """,
    ),
    db.step(
      "create_return",
      """
        alter table invoice_line
          add returned numeric(14, 2) not null default 0 check (returned between 0 and amount);
        create table goods_return (
          id bigserial primary key,
          supplier_id bigint not null,
          invoice_id bigint not null,
          number text not null,
          date date not null,
          unique (supplier_id, invoice_id, number),
          foreign key (supplier_id, invoice_id) references invoice (supplier_id, id));
        create table return_line (
          return_id bigint not null references goods_return,
          supplier_id bigint not null,
          invoice_id bigint not null,
          line integer not null,
          amount numeric(14, 2) not null check (amount > 0),
          primary key (return_id, line),
          foreign key (supplier_id, invoice_id, line) references invoice_line);
        create index return_line_by_purchase on return_line (supplier_id, invoice_id, line)
        """,
    ),
    db_rules.always(
      "returns_add_up",
      "invoice_line",
      """
        returned = (
          select coalesce(sum(amount), 0) from return_line
          where supplier_id = invoice_line.supplier_id
            and invoice_id = invoice_line.invoice_id and line = invoice_line.line)
        """,
    ),
    db.step(
      "create_claim",
      """
        alter table supplier add claimed_through date;
        create table claim (
          id bigserial primary key,
          supplier_id bigint not null,
          agreement_id bigint not null,
          quarter text not null,
          prepared_at timestamptz not null default now(),
          counted numeric(15, 2) not null,
          earning numeric(15, 2) not null,
          earned numeric(15, 2) not null check (earned between 0 and earning),
          claimed_before numeric(15, 2) not null,
          amount numeric(15, 2) not null check (amount = earned - claimed_before),
          foreign key (supplier_id, agreement_id) references agreement (supplier_id, id));
        create index claim_by_supplier on claim (supplier_id, id);
        create index claim_by_agreement on claim (agreement_id)
        """,
    ),
    db_rules.on_insert(
      "claims_add_up",
      "claim",
      "new.earned = (select sum(amount) from claim where agreement_id = new.agreement_id)",
    ),
    db_rules.on_update("claim_is_final", "claim", "false"),
    db_rules.on_delete("claim_is_kept", "claim", "false"),
    db.step(
      "create_credit",
      """
        create table credit (
          id bigserial primary key,
          supplier_id bigint not null references supplier,
          number text not null,
          date date not null,
          unique (supplier_id, id),
          unique (supplier_id, number));
        create table credit_line (
          supplier_id bigint not null,
          credit_id bigint not null,
          line integer not null,
          agreement_id bigint not null,
          amount numeric(15, 2) not null,
          primary key (supplier_id, credit_id, line),
          foreign key (supplier_id, credit_id) references credit (supplier_id, id)
            on delete cascade,
          foreign key (supplier_id, agreement_id) references agreement (supplier_id, id));
        create index credit_line_by_agreement on credit_line (agreement_id)
        """,
    ),
    db_rules.always(
      "credits_in_range",
      "agreement",
      """
        (select coalesce(sum(amount), 0) from credit_line where agreement_id = agreement.id)
          between 0 and 9999999999999.99
        """,
      message: "An agreement's credits can't add up to less than zero, or reach ten trillion.",
    ),
    db_rules.always(
      "invoice_adds_up",
      "invoice",
      """
        total = (
          select sum(amount) from invoice_line
          where supplier_id = invoice.supplier_id and invoice_id = invoice.id)
        """,
    ),
    // Adding up a supplier's invoices at each write would slow it as they pile up. So the database
    // keeps its own tally, which no route writes, and checks the routes' figure against that.
    db.step(
      "tally_invoices",
      """
        alter table supplier add tallied numeric not null default 0;
        create function tally_invoice() returns trigger language plpgsql as $$
          begin
            update supplier set tallied = tallied - old.total where id = old.supplier_id;
            update supplier set tallied = tallied + new.total where id = new.supplier_id;
            return null;
          end $$;
        create trigger tally_invoice after insert or update or delete on invoice
          for each row execute function tally_invoice();
        update supplier
          set tallied = (select coalesce(sum(total), 0) from invoice where supplier_id = supplier.id)
        """,
    ),
    db_rules.always("invoiced_adds_up", "supplier", "invoiced = tallied"),
    db.step(
      "tie_return_to_its_invoice",
      """
        alter table goods_return add unique (id, supplier_id, invoice_id);
        alter table return_line add foreign key (return_id, supplier_id, invoice_id)
          references goods_return (id, supplier_id, invoice_id)
        """,
    ),
    db.step(
      "first_admin_has_one_token",
      """
        update account set token_hash = null where id = 1;
        alter table account add check (id <> 1 or token_hash is null)
        """,
    ),
    // A claim can't be updated, so the older ones get their days from this default.
    db.step(
      "add_claim_payment_days",
      """
        alter table claim
          add payment_days integer not null default 30 check (payment_days between 0 and 365)
        """,
    ),
    db.step(
      "add_credit_line_claim",
      """
        alter table claim add unique (id, agreement_id);
        alter table credit_line
          add claim_id bigint,
          add foreign key (claim_id, agreement_id) references claim (id, agreement_id);
        create index credit_line_by_claim on credit_line (claim_id) where claim_id is not null
        """,
    ),
    db_rules.always(
      "named_credits_in_range",
      "claim",
      "(select coalesce(sum(amount), 0) from credit_line where claim_id = claim.id) >= 0",
      message: "The lines that name a claim can't add up to less than zero.",
    ),
    db.step(
      "create_write_off",
      """
        alter table claim add unique (supplier_id, id);
        drop index claim_by_supplier;
        create table write_off (
          id bigserial primary key,
          supplier_id bigint not null,
          claim_id bigint not null,
          amount numeric(15, 2) not null check (amount > 0),
          reason text not null,
          account_id bigint not null references account,
          date date not null,
          foreign key (supplier_id, claim_id) references claim (supplier_id, id));
        create index write_off_by_supplier on write_off (supplier_id, id);
        create index write_off_by_claim on write_off (claim_id)
        """,
    ),
    db_rules.always(
      "write_offs_in_range",
      "claim",
      """
        (select coalesce(sum(write_off.amount), 0) from write_off where claim_id = claim.id)
          <= greatest(claim.amount, 0)
        """,
    ),
  ]
}
