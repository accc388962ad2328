import ./samples { agreement, boat, debt, usual_classes }

fn promises_of(agreements: [Str]) -> List<Promise> {
  boats = [boat("A", 1), boat("B", 1), boat("C", 1)]
  claims = [
    debt("bank/1", "mortgage", 1, "A B C"),
    debt("bank/2", "loans", 1, "A"),
    debt("fund", "loans", 1, "A B"),
  ]
  estate = Estate { classes: usual_classes(), boats, claims, agreements: agreements.map(agreement) }
  check_agreements(estate)
  promises_in(estate, ranking.ranked_liens(estate.classes, boats, claims))
}

test "an agreement applies on each boat where both parties have claims" {
  promises = promises_of(["bank behind fund"])
  expect promises.map(promise => promise.boat) == [0, 1]
  expect promises[0].junior == Party { creditor: "bank", liens: [0, 1] }
  expect promises[0].senior == Party { creditor: "fund", liens: [2] }
}

test "an agreement that names boats applies on no others" {
  expect promises_of(["bank behind fund on B C"]).map(promise => promise.boat) == [1]
}

test "mistakes are refused" {
  expect promises_of(["bank behind fund", "bank behind fund"]) fails :repeated_agreement(_)
  expect promises_of(["Bank behind fund"]) fails :unknown_party(_, "Bank")
  expect promises_of(["bank behind fnud"]) fails :unknown_party(_, "fnud")
  expect promises_of(["bank behind bank"]) fails :behind_itself(_)
  expect promises_of(["bank behind fund on A Z"]) fails :unknown_covered_boat(_, "Z")
}
