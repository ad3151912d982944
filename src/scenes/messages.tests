// The status, code and words of refusals, which clients show to people.
import server/scenarios { Reply }
import /src/main { with_server }
import ./helpers {
  Draft, amend, approve, committing, confirm, confirm_as_it_is, ending, enter_bill, enter_contract,
  numbered, office_to_amend, office_with, reject, shortfall,
}

with main

fn message_in(reply: Reply) -> Text {
  code = if reply.contains(`"code"`) { " {reply.text_at("code")}" } else { "" }
  "{reply.status()}{code}: {reply.text_at("error")}"
}

test "a request that's over a limit is told what the limit is" {
  with_server(() => {
    ann = office_with(Draft {}).accountant
    expect message_in(enter_contract(ann, Draft { last: "2036-Q1" }))
      == "400: a contract runs for at most 40 quarters"
    expect message_in(amend(ann, "2026-Q1", ending("2036-Q1")))
      == "400: a contract runs for at most 40 quarters"
    expect message_in(enter_contract(ann, Draft { promises: numbered("r", 51) }))
      == "400: a contract has 1 to 50 commitments"
    expect message_in(amend(ann, "2026-Q1", committing(numbered("r", 51))))
      == "400: a contract has 1 to 50 commitments"
    expect message_in(enter_bill(ann, "2026-Q1", List.filled(201, shortfall("eu", "0", "0"))))
      == "400: a bill has at most 200 charges"

    for _ in 0..100 {
      expect amend(ann, "2026-Q1", `"shift_percent":0`).status() == 201
    }

    expect message_in(amend(ann, "2026-Q1", `"shift_percent":0`))
      == "400: a contract has at most 100 amendments"
  })
}

test "a confirmation or an approval that's refused is told why" {
  with_server(() => {
    office = office_with(Draft { first: "2026-Q3", last: "2027-Q1" })
    (ann, eve) = (office.accountant, office.engineer)
    ids = ["2026-Q3", "2026-Q4", "2027-Q1"].map(
      quarter => enter_bill(ann, quarter, []).int_at("id")
    )
    for too_soon in [confirm(eve, "2027-Q1"), approve(ann, ids[2])] {
      expect message_in(too_soon) == "409 quarter_not_ended: the quarter hasn't ended"
    }

    expect message_in(approve(ann, ids[1]))
      == "409 earlier_quarter_open: an earlier quarter has no approved bill"
    expect message_in(approve(ann, ids[0]))
      == "409 usage_not_confirmed: no engineer has confirmed the quarter's usage"
    expect message_in(confirm(eve, "2026-Q3"))
      == "409 no_usage: a region has no usage entered for that quarter"

    confirm_as_it_is(eve, "2026-Q3")
    expect message_in(approve(ann, ids[0])) == "409 charges_differ: the charges aren't what is owed"
    expect reject(ann, ids[0]).status() == 200
    expect message_in(approve(ann, ids[0])) == "409 already_decided: that bill has been decided"
  })
}

test "a change to the amendments that's refused is told why" {
  with_server(() => {
    ann = office_to_amend().accountant
    expect message_in(amend(ann, "2026-Q1", `"shift_percent":0`))
      == "409 quarter_approved: that quarter's bill has been approved"
    expect message_in(amend(ann, "2027-Q1", `"shift_percent":0`))
      == "400: the contract has no such quarter"
    expect message_in(amend(ann, "2026-Q3", ending("2026-Q2")))
      == "400: last_quarter is before from_quarter"

    for _ in 0..2 {
      expect amend(ann, "2026-Q3", `"shift_percent":0`).status() == 201
    }

    for refused in [
      amend(ann, "2026-Q2", ending("2026-Q4")),
      ann.delete("/contracts/1/amendments/1"),
    ] {
      expect message_in(refused) == "409 later_amendment: the contract has a later amendment"
    }

    expect enter_bill(ann, "2026-Q4", []).status() == 201
    expect message_in(amend(ann, "2026-Q3", ending("2026-Q3")))
      == "409 bill_pending: a quarter that would leave the contract has a pending bill"
  })
}
