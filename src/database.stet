// The tables. `stet test` checks every statement in the program against them.
//
// The steps are a history, so some add a rule that a later one drops. Every rule still stands but
// these four, and README.md says in words what the database checks today.
//
//     Dropped                     Replaced by
//     report_changed_while_open   report_edited_while_open
//     payroll_pays_everyone       payroll_pays_everyone_left
//     settled_for_everyone        settled_for_everyone_left
//     substitute_takes_over       substitute_takes_over_or_left
import server/db
import server/db_rules
import server/idempotency_sql

pub type Migrations {}

// At startup the server runs any of these that it hasn't run before. To change a table, add a step
// at the end, and never edit one that has run. For a rule that spans rows, such as a total, add a
// step from server/db_rules (`stet doc SQL-RULES.checked`).
pub Migrations is db.Schema {
  steps = [
    // Another app has another id, so neither starts on the other's database. Only change it if you
    // copy this project to begin a new app.
    db.app_id("275e693cf1767aa3"),
    idempotency_sql.create_table,
    db.step(
      "create_account",
      """
        create table account (
          id bigserial primary key,
          name text not null,
          role text not null,
          token_hash bytea unique);
        insert into account (name, role) values ('admin', 'administrator')
        """,
    ),
    db.step(
      "create_term",
      """
        create table term (
          id bigserial primary key,
          name text not null,
          starts_on date not null,
          ends_on date not null check (ends_on >= starts_on),
          notice_days int not null,
          report_days int not null)
        """,
    ),
    db.step(
      "create_contract",
      """
        create table contract (
          id bigserial primary key,
          term_id bigint not null references term,
          teacher_id bigint not null references account,
          constraint one_contract_in_term unique (term_id, teacher_id));
        create unique index contract_by_teacher on contract (teacher_id, id)
        """,
    ),
    db.step(
      "create_line",
      """
        create table line (
          id bigserial primary key,
          contract_id bigint not null references contract,
          origin text not null,
          group_name text not null,
          work text not null,
          hourly_rate numeric(9, 2) not null check (hourly_rate > 0));
        create index line_by_contract on line (contract_id);
        
        create table session (
          id bigserial primary key,
          line_id bigint not null references line on delete cascade,
          at timestamp not null,
          minutes int not null check (minutes > 0));
        create index session_by_line on session (line_id)
        """,
    ),
    db.step(
      "create_report",
      """
        create table report (
          id bigserial primary key,
          teacher_id bigint not null,
          contract_id bigint not null,
          group_name text not null,
          work text not null,
          at timestamp not null,
          minutes int not null check (minutes > 0),
          makeup_for timestamp,
          foreign key (teacher_id, contract_id) references contract (teacher_id, id),
          constraint one_thing_at_a_time exclude using gist (
            int8range(teacher_id, teacher_id, '[]') with &&,
            tsrange(at, at + minutes * interval '1 minute') with &&));
        create index report_by_contract on report (contract_id, at)
        """,
    ),
    db.step(
      "create_closure",
      """
        alter table session
          add canceled_by text,
          add notified_on date,
          add check ((canceled_by is null) = (notified_on is null));
        
        create table closure (
          id bigserial primary key,
          term_id bigint not null references term,
          group_name text not null,
          from_day date not null,
          notified_on date not null,
          merged_into text,
          constraint closed_once unique (term_id, group_name))
        """,
    ),
    db.step(
      "add_ordered_makeups",
      """
        alter table session add makeup_for timestamp
        """,
    ),
    db.step(
      "add_substitutions",
      """
        alter table session add covered_by bigint unique references session on delete set null
        """,
    ),

    // Otherwise the sessions on either side of it in a chain of covers would both be paid.
    db_rules.on_delete(
      "covered_session_stays",
      "session",
      "old.covered_by is null",
      message: "a colleague covers one of its sessions, so delete their line first",
    ),
    db.step(
      "create_payroll",
      """
        create table payroll (
          term_id bigint not null references term,
          month text not null,
          total numeric(20, 2) not null,
          constraint paid_once primary key (term_id, month));
        
        create table installment (
          contract_id bigint not null references contract,
          term_id bigint not null,
          month text not null,
          amount numeric(20, 2) not null check (amount >= 0),
          primary key (contract_id, month),
          foreign key (term_id, month) references payroll);
        create index installment_by_payroll on installment (term_id, month)
        """,
    ),

    // A paid month never changes. Its total keeps an installment from being added to it later.
    db_rules.on_update("payroll_is_final", "payroll", "false"),
    db_rules.on_delete("payroll_stays", "payroll", "false"),
    db_rules.on_update("installment_is_final", "installment", "false"),
    db_rules.on_delete("installment_stays", "installment", "false"),
    db_rules.always(
      "payroll_adds_up",
      "payroll",
      """
        total = (select coalesce(sum(amount), 0) from installment
          where term_id = payroll.term_id and month = payroll.month)
        """,
    ),
    db.step(
      "create_settlement",
      """
        alter table term add is_settled boolean not null default false;
        
        create table settlement (
          contract_id bigint primary key references contract,
          earned numeric(20, 2) not null,
          amount numeric(20, 2) not null)
        """,
    ),
    db_rules.on_update("settled_term_is_final", "term", "not old.is_settled"),
    db_rules.on_update("settlement_is_final", "settlement", "false"),
    db_rules.on_delete("settlement_stays", "settlement", "false"),
    db_rules.always(
      "settlement_adds_up",
      "settlement",
      """
        earned = amount + (select coalesce(sum(installment.amount), 0) from installment
          where installment.contract_id = settlement.contract_id)
        """,
    ),

    // A covered session and the colleague's are the same work, and a chain of covers has an end. So
    // exactly one session of it isn't covered, and only that can be paid.
    db.step(
      "cover_comes_later",
      "alter table session add constraint cover_comes_later check (covered_by > id)",
    ).ignorable(),
    db_rules.always(
      "cover_is_the_same_work",
      "session",
      """
        covered_by is null or exists (
          select 1 from line own
            join contract on contract.id = own.contract_id
            join session cover on cover.id = session.covered_by
            join line other on other.id = cover.line_id
            join contract colleague on colleague.id = other.contract_id
          where own.id = session.line_id
            and (cover.at, cover.minutes) = (session.at, session.minutes)
            and (other.origin, other.group_name, other.work) = ('substitution', own.group_name, own.work)
            and colleague.term_id = contract.term_id and colleague.id <> contract.id)
        """,
    ).ignorable(),

    // This is dropped below, for substitute_takes_over_or_left.
    db_rules.always(
      "substitute_takes_over",
      "session",
      """
        not exists (select 1 from line where line.id = session.line_id and line.origin = 'substitution')
          or exists (select 1 from session covered where covered.covered_by = session.id)
        """,
    ).ignorable(),

    // This is dropped below, for settled_for_everyone_left.
    db_rules.always(
      "settled_for_everyone",
      "contract",
      """
        exists (select 1 from term where term.id = contract.term_id and is_settled)
          = exists (select 1 from settlement where settlement.contract_id = contract.id)
        """,
    ).ignorable(),

    // Nothing that pay is worked out from can change once it's settled. A new table that a Book is
    // read from needs these three rules too.
    db_rules.on_insert(
      "line_added_while_open",
      "line",
      "not exists (select 1 from settlement where contract_id = new.contract_id)",
    ).ignorable(),
    db_rules.on_update(
      "line_changed_while_open",
      "line",
      """
        not exists (select 1 from settlement where contract_id = old.contract_id)
        and not exists (select 1 from settlement where contract_id = new.contract_id)
        """,
    ).ignorable(),
    db_rules.on_delete(
      "line_deleted_while_open",
      "line",
      "not exists (select 1 from settlement where contract_id = old.contract_id)",
    ).ignorable(),
    db_rules.on_insert(
      "session_added_while_open",
      "session",
      """
        not exists (select 1 from line join settlement on settlement.contract_id = line.contract_id
          where line.id = new.line_id)
        """,
    ).ignorable(),
    db_rules.on_update(
      "session_changed_while_open",
      "session",
      """
        not exists (select 1 from line join settlement on settlement.contract_id = line.contract_id
          where line.id = old.line_id)
        and not exists (select 1 from line join settlement on settlement.contract_id = line.contract_id
          where line.id = new.line_id)
        """,
    ).ignorable(),
    db_rules.on_delete(
      "session_deleted_while_open",
      "session",
      """
        not exists (select 1 from line join settlement on settlement.contract_id = line.contract_id
          where line.id = old.line_id)
        """,
    ).ignorable(),
    db_rules.on_insert(
      "report_added_while_open",
      "report",
      "not exists (select 1 from settlement where contract_id = new.contract_id)",
    ).ignorable(),

    // This one is dropped below, for report_edited_while_open.
    db_rules.on_update(
      "report_changed_while_open",
      "report",
      """
        not exists (select 1 from settlement where contract_id = old.contract_id)
        and not exists (select 1 from settlement where contract_id = new.contract_id)
        """,
    ).ignorable(),
    db_rules.on_delete(
      "report_deleted_while_open",
      "report",
      "not exists (select 1 from settlement where contract_id = old.contract_id)",
    ).ignorable(),
    db_rules.on_insert(
      "closure_added_while_open",
      "closure",
      "not exists (select 1 from term where id = new.term_id and is_settled)",
    ).ignorable(),
    db_rules.on_update(
      "closure_changed_while_open",
      "closure",
      """
        not exists (select 1 from term where id = old.term_id and is_settled)
        and not exists (select 1 from term where id = new.term_id and is_settled)
        """,
    ).ignorable(),
    db_rules.on_delete(
      "closure_deleted_while_open",
      "closure",
      "not exists (select 1 from term where id = old.term_id and is_settled)",
    ).ignorable(),

    // Nor does a settled term get another contract or another month.
    db_rules.on_insert(
      "contract_added_while_open",
      "contract",
      "not exists (select 1 from term where id = new.term_id and is_settled)",
    ).ignorable(),
    db_rules.on_insert(
      "payroll_added_while_open",
      "payroll",
      "not exists (select 1 from term where id = new.term_id and is_settled)",
    ).ignorable(),

    // This is dropped below, for payroll_pays_everyone_left.
    db_rules.on_insert(
      "payroll_pays_everyone",
      "payroll",
      """
        not exists (
          select 1 from contract
          where contract.term_id = new.term_id and not exists (
            select 1 from installment
            where installment.contract_id = contract.id and installment.month = new.month))
        """,
    ).ignorable(),

    // A month pays only its own term's contracts, and what it paid stays with that teacher.
    db_rules.on_insert(
      "installment_in_its_term",
      "installment",
      "exists (select 1 from contract where id = new.contract_id and term_id = new.term_id)",
    ).ignorable(),
    db_rules.on_update("contract_is_final", "contract", "false").ignorable(),

    // A report in a settled contract can't be withdrawn, so it has to be able to give up the
    // minutes that it wasn't paid for. Pay isn't worked out from this column, and no other may
    // change.
    db.step(
      "add_freed_minutes",
      """
        alter table report
          add freed_minutes int not null default 0 check (freed_minutes between 0 and minutes),
          drop constraint one_thing_at_a_time,
          add constraint one_thing_at_a_time exclude using gist (
            int8range(teacher_id, teacher_id, '[]') with &&,
            tsrange(at, at + (minutes - freed_minutes) * interval '1 minute') with &&)
        """,
    ).ignorable(),
    db_rules.on_update(
      "report_edited_while_open",
      "report",
      """
        (not exists (select 1 from settlement where contract_id = old.contract_id)
          and not exists (select 1 from settlement where contract_id = new.contract_id))
        or (new.id, new.contract_id, new.group_name, new.work, new.at, new.minutes, new.makeup_for)
          is not distinct from
          (old.id, old.contract_id, old.group_name, old.work, old.at, old.minutes, old.makeup_for)
        """,
    ).ignorable(),
    db_rules.drop("report_changed_while_open").ignorable(),

    // The first administrator has no token but ADMIN_TOKEN, so changing that shuts out whoever had
    // it.
    db.step(
      "admin_has_no_stored_token",
      """
        update account set token_hash = null where id = 1;
        alter table account add constraint admin_has_no_stored_token check (id <> 1 or token_hash is null)
        """,
    ).ignorable(),

    // What a settled report was paid for can't be worked out once the matching has changed. So each
    // change to it needs a step like the next, which saves that for the reports that it could move.
    db.step(
      "add_paid_minutes",
      """
        alter table report
          add paid_minutes int,
          add constraint paid_minutes_stay_held check (paid_minutes between 0 and minutes - freed_minutes)
        """,
    ).ignorable(),

    // Until this step, a makeup counted beside a cover, and one that named an order filled just
    // that. A report of a covered order was paid by one release and not by the next. Nothing says
    // which settled its term, so it's taken as paid, and so is a later report that it would have
    // displaced.
    db.step(
      "save_paid_minutes_of_makeups",
      """
        with slot as (
          select session.*, line.contract_id, line.group_name, line.work, closure.from_day as ended_on
          from session
            join line on line.id = session.line_id and line.work <> 'grading'
            join contract on contract.id = line.contract_id
            join settlement on settlement.contract_id = contract.id
            left join closure on (closure.term_id, closure.group_name) = (contract.term_id, line.group_name)
              and closure.from_day <= session.at::date),
        meant as (
          select report.id, report.contract_id, report.group_name, report.work, report.at, report.minutes,
            coalesce(ordered.makeup_for, report.makeup_for) as missed,
            case when ordered.covered_by is null then ordered.at end as order_at,
            ordered.covered_by is not null as is_in_doubt
          from report
            left join slot ordered
              on (ordered.contract_id, ordered.group_name, ordered.work, ordered.at)
                = (report.contract_id, report.group_name, report.work, report.at)
              and case when ordered.covered_by is null
                then ordered.canceled_by is null and ordered.ended_on is null
                  and ordered.makeup_for = coalesce(report.makeup_for, ordered.makeup_for)
                else ordered.makeup_for = report.makeup_for end
          where (report.contract_id, report.group_name, report.work) in (
            select contract_id, group_name, work from slot
            where (covered_by is not null or makeup_for is not null))),
        credit as (
          select meant.id, least(meant.minutes, slot.minutes - coalesce(
            sum(meant.minutes) filter (where not is_in_doubt) over (
              partition by slot.id order by meant.at rows between unbounded preceding and 1 preceding),
            0)) as minutes
          from meant
            cross join lateral (values (coalesce(missed, meant.at)), (order_at)) as target (at)
            join slot on (slot.contract_id, slot.group_name, slot.work, slot.at)
              = (meant.contract_id, meant.group_name, meant.work, target.at)
          where slot.covered_by is null
            and (slot.ended_on is null or meant.at < slot.ended_on)
            and (slot.canceled_by is null or missed is not null)),
        paid as (
          select id, max(greatest(credit.minutes, 0)) as minutes
          from meant left join credit using (id) group by id)
        update report set paid_minutes = least(paid.minutes, report.minutes - freed_minutes)
        from paid where paid.id = report.id
        """,
    ),
    db_rules.on_update(
      "paid_minutes_are_final",
      "report",
      "old.paid_minutes is null or new.paid_minutes is not distinct from old.paid_minutes",
    ).ignorable(),
    db.step(
      "create_ending",
      """
        create table ending (
          contract_id bigint primary key references contract,
          last_day date not null,
          ended_by text not null,
          notified_on date not null)
        """,
    ),

    // The matching doesn't look at an ending, so this is what keeps later work from being paid.
    db_rules.always(
      "no_report_after_last_day",
      "ending",
      """
        not exists (select 1 from report
          where report.contract_id = ending.contract_id and report.at >= ending.last_day + 1)
        """,
      message: "an ended contract can't have a report that starts after its last day",
    ),
    db_rules.on_insert(
      "ending_added_while_open",
      "ending",
      "not exists (select 1 from settlement where contract_id = new.contract_id)",
    ),
    db_rules.on_update(
      "ending_changed_while_open",
      "ending",
      """
        not exists (select 1 from settlement where contract_id = old.contract_id)
        and not exists (select 1 from settlement where contract_id = new.contract_id)
        """,
    ),
    db_rules.on_delete(
      "ending_deleted_while_open",
      "ending",
      "not exists (select 1 from settlement where contract_id = old.contract_id)",
    ),

    // A month pays just the contracts that aren't settled, and didn't end before it.
    db_rules.on_insert(
      "payroll_pays_everyone_left",
      "payroll",
      """
        not exists (
          select 1 from contract
          where contract.term_id = new.term_id
            and not exists (select 1 from installment
              where installment.contract_id = contract.id and installment.month = new.month)
            and not exists (select 1 from settlement where settlement.contract_id = contract.id)
            and not exists (select 1 from ending
              where ending.contract_id = contract.id and to_char(ending.last_day, 'YYYY-MM') < new.month))
        """,
    ),
    db_rules.drop("payroll_pays_everyone"),
    db_rules.on_insert(
      "installment_is_due",
      "installment",
      """
        not exists (select 1 from settlement where contract_id = new.contract_id)
        and not exists (select 1 from ending
          where contract_id = new.contract_id and to_char(last_day, 'YYYY-MM') < new.month)
        """,
    ),

    // A contract that's settled alone keeps its groups' closures in this row, which never changes.
    db.step(
      "add_settling_alone",
      """
        alter table settlement
          add is_alone boolean not null default false,
          add closures jsonb,
          add constraint alone_keeps_closures check (is_alone = (closures is not null))
        """,
    ),
    db_rules.on_insert(
      "alone_only_if_ended",
      "settlement",
      "not new.is_alone or exists (select 1 from ending where contract_id = new.contract_id)",
    ),

    // Apart from those, a term is settled for all of its contracts or for none.
    db_rules.always(
      "settled_for_everyone_left",
      "contract",
      """
        exists (select 1 from settlement where settlement.contract_id = contract.id and is_alone)
        or exists (select 1 from term where term.id = contract.term_id and is_settled)
          = exists (select 1 from settlement where settlement.contract_id = contract.id)
        """,
    ),
    db_rules.drop("settled_for_everyone"),
    db.step(
      "create_holiday",
      """
        create table holiday (
          id bigserial primary key,
          term_id bigint not null references term,
          day date not null,
          notified_on date not null,
          constraint one_holiday_a_day unique (term_id, day))
        """,
    ),
    db_rules.on_insert(
      "holiday_added_while_open",
      "holiday",
      "not exists (select 1 from term where id = new.term_id and is_settled)",
    ),
    db_rules.on_update(
      "holiday_changed_while_open",
      "holiday",
      """
        not exists (select 1 from term where id = old.term_id and is_settled)
        and not exists (select 1 from term where id = new.term_id and is_settled)
        """,
    ),
    db_rules.on_delete(
      "holiday_deleted_while_open",
      "holiday",
      "not exists (select 1 from term where id = old.term_id and is_settled)",
    ),

    // A contract that's settled alone keeps its holidays beside its closures.
    db.step("add_kept_holidays", "alter table settlement add holidays jsonb"),

    // Each session in a substitution takes over another. The exception is a later session that's
    // taken back from a substitute who was settled alone, since that stays in their line.
    db_rules.always(
      "substitute_takes_over_or_left",
      "session",
      """
        not exists (select 1 from line where line.id = session.line_id and line.origin = 'substitution')
          or exists (select 1 from session covered where covered.covered_by = session.id)
          or exists (
            select 1 from line
              join settlement on settlement.contract_id = line.contract_id
              join ending on ending.contract_id = line.contract_id
            where line.id = session.line_id and settlement.is_alone and session.at >= ending.last_day + 1)
        """,
    ),
    db_rules.drop("substitute_takes_over"),
  ]
}
