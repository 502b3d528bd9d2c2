// A teacher owes an absence again if nobody is to teach the makeup that was ordered for it. So a
// covered order is followed to its last substitute, to see what became of their session.
import sql { Row }
import time { Date }
import server/db { Tx }
import ./access { Records }
import ./contracts { Contract }
import ./kept { Kept }
import ./sessions { Obstacles, Party, Session }

// Marks the cover of each of a contract's orders as off, if it is.
pub fn mark_those_off(
  edit tx: Tx,
  records: Records,
  contract: Contract,
  edit contracted: List<Session>,
) {
  if not contracted.any(session => session.is_covered() and session.makeup_for is not none) {
    return
  }

  by_order = Map.of(last_covers(edit tx, records, contract), last => (last.order_id, last))
  for edit order in contracted {
    if by_order.get(order.id) is some(last) and last.is_off(order) { order.cover = :off }
  }
}

// The last substitute's session for a covered order.
data LastCover is Row {
  order_id: Int,
  canceled_by: Party?,
  last_day: Date?,
  kept: Kept,  // only for this group and day
}

// It's the same work as the order, so it has the same closure and holiday, unless it keeps its own.
// A substitute who is absent still owes it.
fn LastCover.is_off(self, order: Session) -> Bool {
  var theirs = Session { ..copy order, cover: none }
  @kept.apply_to(edit theirs)
  obstacles = Obstacles {
    ..theirs.obstacles(),
    canceled_by: @canceled_by,
    is_after_last_day: @last_day is some(day) and theirs.is_after(day),
  }

  not obstacles.are_at_most([:absence])
}

// Each chain starts in the caller's own records, which is all that keeps other rows out. The
// `limit` keeps each step a lookup by id, where a join could scan every session.
fn last_covers(edit tx: Tx, records: Records, contract: Contract) -> List<LastCover> {
  anyones = access.substitutes_records()
  tx.all<LastCover>("""
    with recursive chain as (
      select session.id as order_id, line.group_name, to_char(session.at, 'YYYY-MM-DD') as day,
        session.line_id, session.covered_by, session.canceled_by
      from {records.sessions} join {records.lines} on line.id = session.line_id
      where line.contract_id = {contract.id}
        and session.makeup_for is not null and session.covered_by is not null
      union all
      select order_id, group_name, day, cover.line_id, cover.covered_by, cover.canceled_by
      from chain,
        lateral (select * from {anyones.sessions} where session.id = chain.covered_by limit 1) cover)
    select order_id, canceled_by, ending.last_day, kept.closures, kept.holidays
    from chain
      join {anyones.lines} on line.id = chain.line_id
      left join {anyones.endings} on ending.contract_id = line.contract_id
      left join lateral (
        select
          jsonb_strip_nulls(jsonb_build_object(chain.group_name, closures -> chain.group_name)) as closures,
          jsonb_strip_nulls(jsonb_build_object(chain.day, holidays -> chain.day)) as holidays
        from {anyones.settlements} where settlement.contract_id = line.contract_id) kept on true
    where chain.covered_by is null
    """)
}
