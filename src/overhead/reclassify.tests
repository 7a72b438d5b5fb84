import ./helpers { base_and_adjustment, books_of, refusal, spent }
import ./overhead { finalize }

// S1 has used all of the lab's first portion.
fn lab_books(change: Reclassification) -> books.Books {
  books_of(
    [
      spent("S1", "2023-03-01", 25_000, "subcontracts", "lab"),
      spent("S2", "2024-03-01", 100_000, "equipment", "lab"),
    ],
    [change],
  )
}

const to_supplies = Reclassification { expense: "S2", category: "supplies" }

test "a subcontractor's cost can't be moved to a charged category without a word on its subcontract" {
  expect finalize(lab_books(Reclassification {
    ..to_supplies,
    amount: each(none, 0.01),
  })) fails Mistake.bad_reclassification("S2", :might_leave("lab"))
}

test "a cost that leaves its subcontract bears overhead in full" {
  expect base_and_adjustment(lab_books(Reclassification {
    ..to_supplies,
    leaves_subcontract: true,
  })) == [125_000, 54_500]
}

test "no reclassification can both name a subcontract and leave one" {
  var input = lab_books(Reclassification {
    expense: "S2",
    category: each("supplies", "equipment", "subcontracts"),
    subcontract: "lab",
    leaves_subcontract: true,
  })

  input.expenses[1].subcontract = each("lab", none)
  expect finalize(input) fails Mistake.bad_reclassification("S2", :leaves_and_names("lab"))
}

test "a cost that stays in its subcontract gets no second first portion" {
  expect base_and_adjustment(lab_books(Reclassification { ..to_supplies, subcontract: "lab" }))
    == [25_000, -500]
}

test "a subcontractor's cost can be moved to an excluded category with no more said" {
  expect base_and_adjustment(lab_books(Reclassification { expense: "S1", category: "equipment" }))
    == [0, -12_500]
}

fn purchase(booked_to: Str, changes: [Reclassification]) -> books.Books {
  books_of([spent("P", "2023-03-01", 10_000, booked_to)], changes)
}

test "a reclassification's mistake isn't blamed on its expense" {
  change = Reclassification { expense: "P", category: "supplies" }
  expect refusal(purchase("supplies", [Reclassification { ..change, category: "equipmnt" }]))
    == "reclassification of expense P: the rules have no category equipmnt"
  expect refusal(purchase("supplies", [Reclassification { ..change, subcontract: "lbo" }]))
    == "reclassification of expense P: its award has no subcontract lbo"
  expect refusal(purchase("supplies", [Reclassification { ..change, category: "subcontracts" }]))
    == "reclassification of expense P: its category needs a subcontract"
}

test "an expense's own mistake is named before its reclassification's" {
  change = Reclassification { expense: "P", category: each("supplies", "equipmnt") }
  expect refusal(purchase("equipmnt", [])) == "expense P: the rules have no category equipmnt"
  expect refusal(purchase("equipmnt", [change])) == "expense P: the rules have no category equipmnt"
}
