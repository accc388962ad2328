import ./estate { Estate }
import ./samples { agreement, boat, debt, usual_classes }

const fleet: [u8] = embed "../examples/fleet.json"
const fleet_report: [u8] = embed "../examples/fleet.txt"

test "the example's report" {
  expect text_report(settlement.settle(estate.read_estate(fleet))).bytes == fleet_report
}

test "a circle through equal claims and contradicting agreements" {
  settled = settlement.settle(Estate {
    classes: usual_classes(),
    boats: [boat("A", 30)],
    claims: [debt("x", "loans", 20), debt("y", "loans", 20), debt("z", "loans", 20)],
    agreements: ["x behind y", "y behind z", "z behind y"].map(agreement),
  })

  expect text_report(settled).contains("""
      Under x behind y, x hands 10.00 to y.

      These priorities run in a circle:
        x ranks equally with z.
        z goes ahead of y under y behind z.
        y goes ahead of x under x behind y.
      Canceled on this boat, as they contradict each other: y behind z, z behind y
      Each claim was given its ordinary share, and only the parties' money was moved:
        x goes from 10.00 to 0.00 under x behind y.
        y goes from 10.00 to 20.00 under x behind y.
        z stays at 10.00, since no agreement moved money to or from it.

    Agreements that moved no money: y behind z, z behind y
    """)
}
