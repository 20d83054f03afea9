// Shows where one agreement stands, and what became of each of its claims.
import error
import format
import json { Json }
import server/http { SignedIn }
import server/verbs { Verbs }
import ./ledgers { Outcome }
import ./matching { Balance }
import ./money { Money }
import ./positions { Progress }
import ./turns

pub fn add_routes(edit router: http.Router<Text>) {
  router.read("GET /suppliers/:supplier/agreements/:id/statement", show_statement)
}

data Statement is Json {
  progress: format.Flat<Progress>,
  earning: Money,
  balance: format.Flat<Balance>,
  claims: List<Outcome>,
  unmatched_credit: Money,
}

fn show_statement(_: SignedIn<Text>, supplier: Int, id: Int) -> Statement {
  position = error.found(turns.read_in_turn(tx => positions.find(edit tx, supplier, id)))
  Statement {
    progress: format.Flat(positions.progress(position.standing)),
    earning: position.standing.earning,
    balance: format.Flat(position.balance()),
    claims: position.ledger.outcomes,
    unmatched_credit: position.ledger.unmatched,
  }
}
