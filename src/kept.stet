// Closures and holidays can still change for everyone else once a contract is settled alone. So it
// keeps its own copy of them in its settlement, and goes by that from then on.
import json
import sql { Row }
import time { Date }
import server/db { Tx }
import ./access { Records }
import ./contracts { Contract }
import ./sessions { Closure, Holiday, Session }

// The closures of a contract's groups, by name, and the holidays on its sessions' days. Both are
// none unless it was settled alone, and `holidays` is too if that was before there were any.
pub data Kept is Row {
  closures: json.AsText<Map<Text, Closure>>? = none,
  holidays: json.AsText<Map<Date, Holiday>>? = none,
}

pub fn Kept.is_settled_alone(self) -> Bool { @closures is not none }

pub fn of(contracted: [Session]) -> Kept {
  var closures = Map<Text, Closure>(), holidays = Map<Date, Holiday>()
  for session in contracted {
    if session.group_closure is some(closure) { closures[session.group] = closure }
    if session.term_holiday is some(holiday) { holidays[holiday.day] = holiday }
  }

  Kept { closures: json.AsText(closures), holidays: json.AsText(holidays) }
}

pub fn load(edit tx: Tx, records: Records, contract: Contract) -> Kept {
  found = tx.one<Kept>(
    "select closures, holidays from {records.settlements} where contract_id = {contract.id} and is_alone"
  )
  found else Kept {}
}

// Gives a session the closure and the holiday that were kept, in place of today's. If nothing was
// kept, today's stay.
pub fn Kept.apply_to(self, edit session: Session) {
  closures = @closures else return
  session.group_closure = closures.value.get(session.group)
  session.term_holiday = if @holidays is some(days) {
    days.value.get(session.at.date)
  } else {
    none
  }
}
