// What a contract's lines have earned so far, and what they should come to by the end of the term.
import time { Date }
import ./matching { Entry }
import ./pay { Money, Rate }
import ./sessions { Fate, Policy, Session }

pub data Earnings {
  earned: Money = 0,    // for the work that was reported, and missed sessions that are payable
  likely: Money = 0,    // that, and the sessions that are still due
  expected: Money = 0,  // that, and the overdue ones. Installments are worked out from this.
  minutes_owed: Int = 0,
  minutes_behind: Int = 0,  // those of the minutes owed that are overdue, or lost to an absence
}

pub type Portion = Int where 0 <= it <= sessions.max_minutes

// The minutes of one session, and the fate of those that weren't worked. Some of an absence's may
// be left to its orders, and then they aren't owed here too.
pub data Tally { worked: Portion, missing: Portion, fate: Fate, on_orders: Size = 0 }

pub type Figure = earned | likely | expected | owed | behind

// The minutes that a session adds to each figure. This is README.md's table of statuses, and
// doesn't use Fate's columns, which the code goes by.
pub spec fn minutes_in(
  figure: Figure,
  worked: Int,
  missing: Int,
  on_orders: Int,
  fate: Fate,
) -> Int {
  lost = if fate is :absent { max(missing - on_orders, 0) } else { 0 }
  match figure {
    :earned => worked + if fate is :short_notice { missing } else { 0 }
    :likely => worked + if fate is :short_notice | :due { missing } else { 0 }
    :expected => worked + if fate is :short_notice | :due | :overdue { missing } else { 0 }
    :owed => lost + if fate is :due | :overdue { missing } else { 0 }
    :behind => lost + if fate is :overdue { missing } else { 0 }
  }
}

pub spec fn tallied(figure: Figure, tallies: [Tally]) -> Int {
  tallies.sum(each => minutes_in(figure, each.worked, each.missing, each.on_orders, each.fate))
}

// The minutes that are still owed on a session's orders, and those of its orders that a colleague
// is still to teach.
pub spec fn left_to_orders(missed: Session, all: [Entry], policy: Policy, today: Date) -> Int {
  all.sum(order => {
    is_its_order = (order.session.group, order.session.work) == (missed.group, missed.work)
      and order.session.makeup_for == missed.at
    fate = order.session.fate(policy, today)
    stands = fate is :due | :overdue | :absent or (fate is :covered and order.session.cover != :off)
    if is_its_order and stands { order.session.minutes - order.worked } else { 0 }
  })
}

// What `minutes` are worth at an hourly rate, in cents, with half a cent going up.
pub spec fn worth(rate: Rate, minutes: Int) -> Int { (rate.units * minutes + 30) / 60 }

// `all` has every session of the contract, since an order is on another line.
pub fn tally(entry: Entry, all: [Entry], policy: Policy, today: Date) -> Tally {
  claim result.worked == entry.worked and result.worked + result.missing == entry.session.minutes
  claim result.fate == entry.session.fate(policy, today)
  claim if result.fate == :absent {
    result.on_orders == left_to_orders(entry.session, all, policy, today)
  }

  fate = entry.session.fate(policy, today)
  on_orders = if fate == :absent {
    all.sum(order => taken_over(order, entry.session, policy, today))
  } else {
    0
  }

  Tally { worked: entry.worked, missing: entry.room(), fate, on_orders }
}

// How many of a missed session's minutes an order stands in for. A covered one has none worked.
fn taken_over(order: Entry, missed: Session, policy: Policy, today: Date) -> Portion {
  session = order.session
  if session.makeup_for != missed.at
      or session.work != missed.work
      or session.group != missed.group {
    return 0
  }

  stands = if session.cover is some(cover) {
    cover == :on
  } else {
    session.fate(policy, today).is_owed
  }

  if stands { order.room() } else { 0 }
}

// A makeup moves minutes from missing to worked, so it adds nothing to a session that's payable.
pub fn Tally.earned_minutes(self) -> Int {
  claim result == if @fate == :short_notice { @worked + @missing } else { @worked }

  @worked + if @fate.is_earned { @missing } else { 0 }
}

// A line is rounded once, so that many short sessions don't lose a part of a cent each.
pub fn of_line(rate: Rate, tallies: [Tally]) -> Earnings {
  claim result.earned.units == worth(rate, tallied(:earned, tallies))
  claim result.likely.units == worth(rate, tallied(:likely, tallies))
  claim result.expected.units == worth(rate, tallied(:expected, tallies))
  claim result.minutes_owed == tallied(:owed, tallies)
  claim result.minutes_behind == tallied(:behind, tallies)
  claim 0 <= result.earned <= result.likely <= result.expected

  // No work goes unpaid, and a line never pays more than its contracted time is worth.
  claim result.earned >= pay.price(rate, tallies.sum(each => each.worked))
  claim result.expected.units * 60
    <= rate.units * tallies.sum(each => each.worked + each.missing) + 30

  // Once nothing is owed, the installments aim at exactly what was earned.
  claim if result.minutes_owed == 0 { result.expected == result.earned }

  var earned = 0, likely = 0, expected = 0, minutes_owed = 0, minutes_behind = 0
  for at, each in tallies {
    invariant expected <= tallies[..at].sum(done => done.worked + done.missing)
    invariant expected - earned <= minutes_owed
    invariant earned == tallied(:earned, tallies[..at])
    invariant likely == tallied(:likely, tallies[..at])
    invariant expected == tallied(:expected, tallies[..at])
    invariant minutes_owed == tallied(:owed, tallies[..at])
    invariant minutes_behind == tallied(:behind, tallies[..at])

    earned += each.earned_minutes()
    likely += each.worked + if each.fate.is_likely { each.missing } else { 0 }
    expected += each.worked + if each.fate.is_expected { each.missing } else { 0 }
    owed = if each.fate == :absent { max(each.missing - each.on_orders, 0) } else { each.missing }
    if each.fate.is_owed { minutes_owed += owed }
    if each.fate.is_owed and not each.fate.is_likely { minutes_behind += owed }
  }

  prove rate.units * expected <= rate.units * tallies.sum(each => each.worked + each.missing)
  Earnings {
    earned: pay.price(rate, earned),
    likely: pay.price(rate, likely),
    expected: pay.price(rate, expected),
    minutes_owed,
    minutes_behind,
  }
}

pub fn total(lines: [Earnings]) -> Earnings {
  claim result.earned == lines.sum(line => line.earned)
  claim result.likely == lines.sum(line => line.likely)
  claim result.expected == lines.sum(line => line.expected)
  claim result.minutes_owed == lines.sum(line => line.minutes_owed)
  claim result.minutes_behind == lines.sum(line => line.minutes_behind)

  Earnings {
    earned: lines.sum(line => line.earned),
    likely: lines.sum(line => line.likely),
    expected: lines.sum(line => line.expected),
    minutes_owed: lines.sum(line => line.minutes_owed),
    minutes_behind: lines.sum(line => line.minutes_behind),
  }
}
