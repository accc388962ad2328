import ./samples { boat, debt, usual_classes }

fn liens_of(claims: [Claim]) -> List<Lien> {
  ranked_liens(usual_classes(), [boat("A", 1), boat("B", 1)], claims)
}

fn order_of(claims: [Claim]) -> Text {
  liens_of(claims).map(lien => "{lien.rank}:{claims[lien.debt].id}").join(" ")
}

test "classes rank as they're listed, and dates don't matter in a pro rata class" {
  claims = [
    debt("yard", "repairs", 1, date: "1990-01-01"),
    debt("cook", "wages", 1, date: "2026-05-01"),
    debt("mate", "wages", 1, date: "2020-01-01"),
  ]
  expect order_of(claims) == "1:cook 1:mate 2:yard"
}

test "the newest rescue and the oldest mortgage come first, and equal dates tie" {
  claims = [
    debt("second", "mortgage", 1, date: "2021-01-01"),
    debt("first", "mortgage", 1, date: "1969-12-31"),
    debt("tug", "salvage", 1, date: "2026-01-31"),
    debt("diver", "salvage", 1, date: "2026-01-31"),
    debt("latest", "salvage", 1, date: "9999-12-31"),
  ]
  expect order_of(claims) == "1:latest 2:tug 2:diver 3:first 4:second"
}

test "a claim has a lien on each of its boats" {
  expect liens_of([debt("bank", "mortgage", 1, "B A"), debt("cook", "wages", 1, "B")]) == [
    Lien { boat: 0, debt: 0, rank: 2 },
    Lien { boat: 1, debt: 1, rank: 1 },
    Lien { boat: 1, debt: 0, rank: 2 },
  ]
}

test "mistakes are refused" {
  cook = debt("cook", "wages", 1)
  expect liens_of([cook, cook]) fails :repeated_claim("cook")
  expect liens_of([debt("cook", "tips", 1)]) fails :unknown_class("cook", "tips")
  expect liens_of([debt("cook", "wages", 1, "Z")]) fails :unknown_boat("cook", "Z")
  expect liens_of([debt("cook", "wages", 1, "A B A")]) fails :boat_named_twice("cook", "A")
  expect liens_of([debt("tug", "salvage", 1, date: "")]) fails :missing_date("tug", "salvage")
  expect ranked_liens([], [boat("A", 1), boat("A", 2)], []) fails :repeated_boat("A")
  expect ranked_liens([Class { name: "x" }, Class { name: "x" }], [], []) fails :repeated_class("x")
}
