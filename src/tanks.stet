// The terminal says how much its tanks can hold. Only the schedule uses that, since oil that has
// been measured has to be recorded even if it seems not to fit.
import error
import json { Json }
import server/db { Tx }
import server/http
import server/verbs { Verbs }
import ./access { Terminal }
import ./units { Allowance }

pub fn add_routes(edit router: http.Router<Text>) { router.change("PUT /tanks", set_capacity) }

data Tanks is Json { capacity: Allowance }

fn set_capacity(terminal: Terminal, edit tx: Tx, tanks: Tanks) {
  tx.execute("""
    insert into {access.capacities_for(terminal)} (capacity, recorded_by)
    values ({tanks.capacity}, {terminal.account_id})
    """)
}

pub fn capacity(edit tx: Tx) -> Allowance {
  tx.one<Allowance>("select capacity from {access.capacities()} order by id desc limit 1")
    else fail error.conflict("The terminal hasn't given the tanks' capacity.", code: "no_capacity")
}
