import keys
import tasks
import server/scenarios
import ./scene {
  add_teacher, admin, amounts, cancel, pay_for, refusal_of, skip_to, statement, with_class,
}

with scenarios
with Keys, keys.KeyChecks = scene.fake_keys()

test "a change after a month is paid reworks only the months that are left" {
  with_class((term, ann) => {
    march = pay_for(term, "2027-03")
    expect march.json_at("items.0.amount") == "240.00"

    _ = cancel(ann.sessions[6], "department")
    expect amounts(ann, "installments") == "240.00" and amounts(ann, "planned") == "210.00 210.00"

    // Someone who's hired later has only the months that are left.
    expect amounts(add_teacher(term, "bo", "FR2"), "planned") == "360.00 360.00"
    expect admin().get("/terms/{term}/payrolls/2027-03").body == march.body
    expect admin().get("/terms/{term}/payrolls/2027-04").status() == 404

    skip_to("2027-04-30")
    expect pay_for(term, "2027-04").json_at("total") == "570.00"
    expect amounts(ann, "installments") == "240.00 210.00"
      and statement(ann).json_at("paid") == "450.00"
  })
}

test "a teacher who has had more than their contract is now worth gets installments of zero" {
  with_class((term, ann) => {
    _ = pay_for(term, "2027-03")
    _ = scene.close(term, `{"group":"FR1","from":"2027-03-08"}`)
    expect amounts(ann, "installments") == "240.00" and amounts(ann, "planned") == "0.00 0.00"
  })
}

test "months are paid in order, once they've begun" {
  with_class((term, _) => {
    expect pay_for(term, "2027-02").status() == 400
    expect pay_for(term, "2027-04").text_at("code") == "out_of_order"
    expect pay_for(term, "2027-03").status() == 201
    expect pay_for(term, "2027-03").text_at("code") == "already_paid"
    skip_to("2027-03-31")
    expect pay_for(term, "2027-04").text_at("code") == "too_early"
    skip_to("2027-04-01")
    expect pay_for(term, "2027-04").status() == 201
  })
}

test "a month that's run twice at once, beside a cancellation, is paid once" {
  with_class((term, ann) => {
    replies = tasks.map_index(3, i => if i == 1 {
      cancel(ann.sessions[6], "department").status()
    } else {
      pay_for(term, "2027-03").status()
    })

    expect replies.sorted() == [201, 204, 409]
    expect (amounts(ann, "installments"), amounts(ann, "planned")) is ("240.00", "210.00 210.00")
      | ("220.00", "220.00 220.00")
  })
}

test "whatever fails while a month is run, a retry leaves everyone paid once" {
  set_time_limit(120s)
  with_class((term, ann) => {
    bo = add_teacher(term, "bo", "FR2")
    _ = simulate(() => pay_for(term, "2027-03"))
    expect scenarios.becomes_true(5m, () => pay_for(term, "2027-03").end is :status(409))
    expect amounts(ann, "installments") == "240.00" and amounts(bo, "installments") == "240.00"
  })
}

test "the database refuses any change to a paid month" {
  with_class((term, _) => {
    _ = pay_for(term, "2027-03")
    _ = add_teacher(term, "bo", "FR2")
    expect refusal_of("update installment set contract_id = 2") == "installment_is_final"
    expect refusal_of("delete from installment") == "installment_stays"
    expect refusal_of("update payroll set total = total") == "payroll_is_final"
    expect refusal_of("insert into installment values (2, 1, '2027-03', 10)") == "payroll_adds_up"
  })
}

test "the database refuses a month that leaves a teacher out, or pays someone else" {
  with_class((term, _) => {
    _ = pay_for(term, "2027-03")
    _ = add_teacher(scene.add_term(), "bo", "FR2")
    expect refusal_of("insert into payroll values (1, '2027-04', 0)")
      == "payroll_pays_everyone_left"
    expect refusal_of("insert into installment values (2, 1, '2027-03', 0)")
      == "installment_in_its_term"
    expect refusal_of("update contract set teacher_id = 3 where id = 1") == "contract_is_final"
  })
}
