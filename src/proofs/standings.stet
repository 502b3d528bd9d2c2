// Why a sum over the lines of a contract is a sum over its sessions.
part of standings

spec fn has_one_line(entry: Entry, lines: [Line]) -> Bool {
  lines.count(line => line.id == entry.session.line_id) == 1
}

proof fn adds_up(figure: Figure, lines: [Line], all: [Entry], policy: Policy, today: Date) {
  require every entry in all { has_one_line(entry, lines) }
  claim lines.sum(line => minutes(figure, in_line(line, all), all, policy, today))
    == minutes(figure, all, all, policy, today)

  by_lines(
    lines,
    all,
    (_, entry) => minutes_in(figure, entry, all, policy, today),
    entry => minutes_in(figure, entry, all, policy, today),
  )
}

proof fn rounds_once_a_line(
  figure: Figure,
  lines: [Line],
  all: [Entry],
  policy: Policy,
  today: Date,
) {
  require every entry in all { has_one_line(entry, lines) }
  claim (
    pay_for(figure, lines, all, policy, today) * 60
      - all.sum(entry => rate_of(entry, lines) * minutes_in(figure, entry, all, policy, today))
  ).abs() <= 30 * lines.size

  by_lines(
    lines,
    all,
    (line, entry) => line.hourly_rate.units * minutes_in(figure, entry, all, policy, today),
    entry => rate_of(entry, lines) * minutes_in(figure, entry, all, policy, today),
  )
}

// Adding up each line's sessions adds up every session once.
proof fn by_lines(lines: [Line], all: [Entry], f: fn(Line, Entry) -> Int, g: fn(Entry) -> Int) {
  require every entry in all { has_one_line(entry, lines) }
  require every entry in all {
    every line in lines {
      if line.id == entry.session.line_id { f(line, entry) == g(entry) }
    }
  }

  claim lines.sum(line => in_line(line, all).sum(entry => f(line, entry))) == all.sum(g)

  sum_by_rows_or_columns(
    lines,
    all,
    (line, entry) => if line.id == entry.session.line_id { g(entry) } else { 0 },
    line => in_line(line, all).sum(entry => f(line, entry)),
    g,
  )
}
