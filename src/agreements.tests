import keys
import tasks
import server/scenarios
import ./office { Office, agreement, flat, with_server }

with scenarios, Keys, keys.KeyChecks = office.fake_keys()

test "a buyer enters an agreement, corrects it and deletes it" {
  with_server(() => {
    acme = Office.open()
    path = "/agreements/{acme.agree(agreement())}"
    entered = acme.get(path)
    expect entered.json_at("terms.tiers") == `[{"threshold":1000.00,"percent":2.000}]`

    corrected = entered.json_at("terms").replace("everything", "excess")
    expect acme.buyer.put(acme.path(path), corrected).status() == 204
    expect acme.get("/agreements").json_at("items.0.terms") == corrected

    expect acme.buyer.delete(acme.path(path)).status() == 204
    expect acme.get(path).status() == 404
  })
}

test "terms that make no sense are refused" {
  with_server(() => {
    acme = Office.open()
    too_many_tiers = List.filled_by(21, at => "\{\"threshold\":{at},\"percent\":1}")
    too_many_codes = json.encode(List.filled_by(501, at => "p{at}"))
    for terms in [
      agreement().replace("2026-12-31", "2025-12-31"),
      agreement().replace(`"earns":{},`, ""),
      agreement(earns: `{"only":{"category":["pumps"]}}`),
      agreement(earns: "\{\"only\":\{\"skus\":{too_many_codes}}}"),
      agreement(tiers: "[]"),
      agreement(tiers: "[{too_many_tiers.join(",")}]"),
      agreement(tiers: `[{"threshold":1,"percent":0}]`),
      agreement(tiers: `[{"threshold":-1,"percent":2}]`),
      agreement(tiers: `[{"threshold":1.001,"percent":2}]`),
      agreement(tiers: `[{"threshold":1,"percent":100.001}]`),
      agreement(tiers: `[{"threshold":2,"percent":1},{"threshold":1,"percent":2}]`),
    ] {
      expect acme.buyer.post(acme.path("/agreements"), terms).status() == 400
    }
  })
}

test "payment days are a whole number from 0 to 365, and 30 if they're left out" {
  with_server(() => {
    acme = Office.open()
    path = "/agreements/{acme.agree(agreement())}"
    for days in ["-1", "366", "1.5"] {
      added = acme.buyer.post(acme.path("/agreements"), flat(2, payment_days: days))
      for reply in [added, acme.buyer.put(acme.path(path), flat(2, payment_days: days))] {
        expect reply.status() == 400 and reply.text_at("field") == "payment_days"
      }
    }

    expect acme.get(path).int_at("terms.payment_days") == 30
  })
}

test "terms with a repeated or malformed member are refused by its name" {
  with_server(() => {
    acme = Office.open()
    for (earns, field) in [
      (`{"only":{},"only":{}}`, "earns.only"),
      (`{"only":{"skus":"p"}}`, "earns.only.skus"),
      (`{"only":{"skus":["p",1]}}`, "earns.only.skus[1]"),
      (`{"only":{"skus":[" "]}}`, "earns.only.skus[0]"),
    ] {
      reply = acme.buyer.post(acme.path("/agreements"), agreement(earns: earns))
      expect reply.status() == 400 and reply.text_at("field") == field
    }
  })
}

test "an agreement can only exclude another with the same supplier, which then has to stay" {
  with_server(() => {
    acme = Office.open()
    (first, foreign) = (acme.agree(agreement()), acme.with_supplier("bolt").agree(agreement()))
    path = acme.path("/agreements/{first}")
    expect acme.buyer.post(acme.path("/agreements"), agreement(excludes: [foreign])).status() == 400
    expect acme.buyer.put(path, agreement(excludes: [first])).status() == 400

    _ = acme.agree(agreement(excludes: [first]))
    expect acme.buyer.delete(path).status() == 409
  })
}

// No constraint of the database covers this, so it rests on the supplier's lock.
test "an agreement isn't deleted just as another comes to exclude it" {
  with_server(() => {
    acme = Office.open()
    id = acme.agree(agreement())
    deletes_at = each(0, 1)
    statuses = tasks.map_index(2, i => {
      if i == deletes_at {
        return acme.buyer.delete(acme.path("/agreements/{id}")).status()
      }

      acme.buyer.post(acme.path("/agreements"), agreement(excludes: [id])).status()
    })

    expect statuses.sorted() == if statuses[deletes_at] == 204 { [204, 400] } else { [201, 409] }
  })
}

test "an agreement is only found under its own supplier" {
  with_server(() => {
    acme = Office.open()
    path = acme.with_supplier("bolt").path("/agreements/{acme.agree(agreement())}")
    expect acme.buyer.get(path).status() == 404
    expect acme.buyer.put(path, agreement()).status() == 404
    expect acme.buyer.delete(path).status() == 404
    expect acme.buyer.get("/suppliers/99/agreements").status() == 404
    expect acme.buyer.post("/suppliers/99/agreements", agreement()).status() == 404
  })
}

// The capital of a dotless i is a plain I, which then joins the accent after it.
test "an agreement names the same goods once it's saved, and doesn't stop the reports" {
  with_server(() => {
    acme = Office.open()
    id = acme.agree(agreement(earns: `{"except":{"categories":["\u0131\u0301"]}}`))
    _ = acme.buy("a", "2026-02-01", [("pumps", 1000), ("\u{131}\u{301}", 500)])
    twice = agreement(earns: `{"except":{"categories":["\u0131\u0301","\u00ed"]}}`)
    entered = acme.buyer.post(acme.with_supplier("bolt").path("/agreements"), twice)

    expect acme.manager.get("/reports/{each("unpaid", "tiers")}").status() == 200
    expect acme.statement(id).json_at("earned") == "20.00"
    expect entered.text_at("field") == "earns.except.categories[1]"
  })
}

test "every agreement gets its claim, in order, however many batches they're read in" {
  count = each(batch_size - 1, batch_size, batch_size + 1, 2 * batch_size + 1)
  with_server(() => {
    acme = Office.open()
    bolt = acme.with_supplier("Bolt")
    ids = List.filled_by(count, _ => {
      _ = bolt.agree(agreement())
      acme.agree(agreement())
    })

    _ = acme.buy("a", "2026-02-01", [("pumps", 1000)])
    expect office.amounts(acme.prepare("2026-Q1")).map(claimed => claimed.0) == ids
  })
}

test "an odd code is refused before a bad rate is" {
  with_server(() => {
    acme = Office.open()
    terms = flat(0, earns: `{"only":{"skus":["p\u20131"]}}`)
    refused = acme.buyer.post(acme.path("/agreements"), terms)
    expect refused.status() == 400 and refused.text_at("field") == "earns.only.skus[0]"
  })
}
