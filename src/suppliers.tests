import keys
import unicode
import server/scenarios
import ./office { hire, with_server }
import ./terms

with scenarios, Keys, keys.KeyChecks = office.fake_keys()

test "a buyer adds a supplier once, however its code is spelled" {
  with_server(() => {
    (buyer, clerk) = (hire("ann", "buyer"), hire("bo", "clerk"))
    expect clerk.post("/suppliers", `{"code":"acme","name":"Acme"}`).status() == 403
    expect buyer.post("/suppliers", `{"code":"acme","name":"Acme"}`).status() == 201
    expect buyer.post("/suppliers", `{"code":" Acme","name":"Acme Ltd"}`).status() == 409
    expect clerk.get("/suppliers").json_at("items") == `[{"id":1,"code":"ACME","name":"Acme"}]`
  })
}

// This goes by Unicode's lists of characters, and not by the tests that the server makes.
fn refused_characters() -> Set<Int> {
  var refused = Set.of([0x2212])
  for property in ["Cc", "Cf", "Default_Ignorable_Code_Point", "White_Space", "Pd"] {
    ranges = unicode.property_ranges(property) else panic("that's a property")
    for range in ranges.chunks(2) {
      for point in range[0]..=range[1] { _ = refused.add(point) }
    }
  }

  refused.retain(point => point != 0x20 and point != 0x2d)
  refused
}

// Returns the code that would be saved, or else the refusal.
fn outcome(typed: Str) -> Text {
  body = json.object().put("code", typed).put("name", "N").finish()
  new = json.decode<NewSupplier>(body)
  code = new.code.checked("code") catch e { return e.public_message() }
  "{code}"
}

test "any character is refused in a code just if it's invisible, an odd space or an odd dash" {
  set_time_limit(120s)
  refused = refused_characters()
  for point in 0..0x11_0000 {
    character = Char.of(u32(point)) else continue
    for typed in ["a{character}b", "{character}a{character}"] {
      is_trimmed = typed.starts_with("{character}a") and character.is_space()
      if refused.has(point) and not is_trimmed {
        expect outcome(typed).contains("U+{point.hex(4).upper_ascii()}")
      } else {
        // It's spelled as it always was, and putting it in capitals has brought in nothing odd.
        saved = outcome(typed)
        expect saved == "{terms.code(typed)}" and not saved.contains("  ")
        expect not saved.char_list().any(each => refused.has(Int(each)))
      }
    }
  }
}
