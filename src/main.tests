// These tests run the real main on a simulated machine.
import server/scenarios { CommandResult, run_command }
import ./estate
import ./settlement

const small = `
  {
    "classes": [{"name": "wages"}],
    "boats": [{"name": "A", "price": 1500, "costs": 100}, {"name": "B", "price": 5, "costs": 7}],
    "claims": [{"id": "w1", "creditor": "Ann", "class": "wages", "amount": 1000.5, "boats": ["A"]}]
  }
  `

fn with_tool(scene: fn()) {
  scenarios.run(main, autostart: false, files: [("small", small)], scene)
}

test "a file or standard input is settled" with scenarios {
  expected = """
    A, sold for 1,500.00
      Rank  Claim    Creditor  Ordinary      Paid
            Costs                          100.00
         1  w1       Ann       1,000.50  1,000.50
            Surplus                        399.50

    B, sold for 5.00
      Rank  Claim    Creditor  Ordinary  Paid
            Costs                        5.00
            Surplus                      0.00
      The price left 2.00 of the costs unpaid.

    Claims
      Claim  Creditor      Owed      Paid  Unpaid
      w1     Ann       1,000.50  1,000.50    0.00

    To pay
      Ann  1,000.50

    """
  with_tool(() => {
    expect run_command("small") == CommandResult { stdout: expected }
    expect run_command("", input: small) == CommandResult { stdout: expected }
  })
}

test "--json prints the whole settlement" with scenarios {
  with_tool(() => {
    printed = json.decode<settlement.Settlement>(run_command("--json small").stdout)
    expect printed == settlement.settle(estate.read_estate(small))
  })
}

const fleet: [u8] = embed "../examples/fleet.json"
const fleet_settled: [u8] = embed "../examples/fleet.settled.json"

// A round trip wouldn't notice a renamed field, but the programs that read this would.
test "the example's JSON" { expect settlement_text(fleet, true).bytes == fleet_settled }

const pooled: [u8] = embed "../examples/pooled.json"
const pooled_settled: [u8] = embed "../examples/pooled.settled.json"

test "the pooled example's JSON" { expect settlement_text(pooled, true).bytes == pooled_settled }

test "no name in the pool can forge a line" {
  name = each("Aurora", "overdraft", "Tide", "deed")
  forged = settlement_text(pooled.replace(name, "{name}\\n"), false)
  expect forged.lines().size == settlement_text(pooled, false).lines().size
}

test "no name in a transfer, a circle or an idle agreement can forge a line" {
  source = `
    {
      "classes": [{"name": "wages"}],
      "boats": [{"name": "A", "price": 30}],
      "claims": [
        {"id": "x~", "creditor": "X", "class": "wages", "amount": 20, "boats": ["A"]},
        {"id": "y~", "creditor": "Y", "class": "wages", "amount": 20, "boats": ["A"]},
        {"id": "z~", "creditor": "Z", "class": "wages", "amount": 20, "boats": ["A"]}
      ],
      "agreements": [
        {"id": "1~", "creditor": "X", "behind": "Y"},
        {"id": "2~", "creditor": "Y", "behind": "Z"},
        {"id": "3~", "creditor": "Z", "behind": "Y"}
      ]
    }
    `
  forged = settlement_text(source.replace("~", `\n`), false)
  expect forged.lines().size == settlement_text(source, false).lines().size
}

test "a name can't forge a line of the report" {
  forged = small.replace(`"A"`, `"A\nforged"`).replace("Ann", `Ann\nforged`)
  expect not settlement_text(forged, false).contains("\nforged")
  expect not settlement_text(forged, false).contains(" forged")
}

test "each failure has its message and exit code" with scenarios {
  with_tool(() => {
    expect run_command("", input: small.replace(`["A"]`, `["Z"]`)) == CommandResult {
      exit_code: 1,
      stderr: "yacht-claims: claim \"w1\": there's no boat named \"Z\"\n",
    }

    expect run_command("", input: small.replace("1500", "-1")) == CommandResult {
      exit_code: 1,
      stderr: "yacht-claims: \"boats[0].price\": must be at least 0\n",
    }

    expect run_command("x")
      == CommandResult { exit_code: 2, stderr: "yacht-claims: \"x\": no such file or folder\n" }
    expect run_command("--nonsense").exit_code == 2
  })
}

test "a pool of \"yes\" is refused, and no report is printed" with scenarios {
  source = fleet.replace(`"classes"`, `"pool": "yes", "classes"`).utf8_lossy()
  with_tool(() => {
    expect run_command(each("", "--json"), input: source) == CommandResult {
      exit_code: 1,
      stderr: "yacht-claims: \"pool\": must be by_rank or pro_rata\n",
    }
  })
}

// `fields` are the estate's first, each with a comma after it.
fn with_small_guest(fields: Str) -> Text {
  "\{{fields}" + `
    "classes": [{"name": "1"}, {"name": "2"}, {"name": "3"}],
    "boats": [{"name": "A", "price": 0}, {"name": "C", "price": 1000}],
    "claims": [
      {"id": "bank", "creditor": "Bank", "class": "1", "amount": 6000, "boats": ["A"]},
      {"id": "yard", "creditor": "Yard", "class": "2", "amount": 3900, "boats": ["A"]},
      {"id": "guest", "creditor": "Guest", "class": "3", "amount": 100, "boats": ["A"]}
    ]}
    `
}

test "a minimum dividend with no pool is refused, even if it's 0" with scenarios {
  source = with_small_guest("\"minimum_dividend\": {each(25, 0)},")
  with_tool(() => {
    expect run_command(each("", "--json"), input: source) == CommandResult {
      exit_code: 1,
      stderr: "yacht-claims: there's a \"minimum_dividend\", but no \"pool\"\n",
    }
  })
}

test "a minimum dividend that isn't an amount is refused" with scenarios {
  value = each("-1", "0.001", `"some"`)
  source = with_small_guest("\"pool\": \"pro_rata\", \"minimum_dividend\": {value},")
  with_tool(() => {
    ran = run_command(each("", "--json"), input: source)
    expect ran.exit_code == 1 and ran.stdout == ""
    expect ran.stderr.starts_with(`yacht-claims: "minimum_dividend": `)
  })
}

const stray_space = `
  {
    "classes": [{"name": "mortgage"}, {"name": "loans"}],
    "boats": [{"name": "A", "price": 100000}],
    "claims": [
      {"id": "m1", "creditor": "Harbour Bank", "class": "mortgage", "amount": 10000, "boats": ["A"]},
      {"id": "m2", "creditor": "Harbour Bank ", "class": "mortgage", "amount": 90000, "boats": ["A"]},
      {"id": "t", "creditor": "Tide Capital", "class": "loans", "amount": 70000, "boats": ["A"]}
    ],
    "agreements": [{"id": "deed", "creditor": "Harbour Bank", "behind": "Tide Capital"}]
  }
  `

test "a stray space after a creditor's name is refused, and doesn't defeat its agreement"
    with scenarios {
  with_tool(() => {
    expect run_command(each("", "--json"), input: stray_space) == CommandResult {
      exit_code: 1,
      stderr: `yacht-claims: claims "m1" and "m2" spell a creditor in two ways, "Harbour Bank" and "Harbour Bank " (check the capitals, spaces and accents)`
        + "\n",
    }
  })

  mended = settlement.settle(estate.read_estate(stray_space.replace("Bank ", "Bank")))
  expect mended.claims.map(account => account.paid) == [3_000, 27_000, 70_000]
}

test "damaged input is settled or refused, and never panics" (position: u16, new_byte: u8?) {
  var input = copy small.bytes
  index = Int(position) % input.size
  if new_byte is some(byte) { input[index] = byte } else { input.truncate(index) }
  _ = settlement_text(input, false) catch _ { "" }
}

test "with a minimum, the JSON's pool has it and the list, even if that's empty" {
  (minimum, ending) = each(
    ("25", `"returned":0.00,"minimum_dividend":25.00,"passed_over":["guest"]}}`),
    ("0", `"returned":0.00,"minimum_dividend":0.00,"passed_over":[]}}`),
  )
  source = with_small_guest("\"pool\": \"pro_rata\", \"minimum_dividend\": {minimum},")
  expect settlement_text(source, true).words().list().join("").ends_with(ending)
}

fn report_with_minimum(minimum: Str, guest: Str = "guest") -> Text {
  source = with_small_guest("\"pool\": \"pro_rata\", \"minimum_dividend\": {minimum},")
  settlement_text(source.replace("guest", guest), false)
}

test "the report says who was passed over, and has no such line if nobody was" {
  expect report_with_minimum("25").lines().has("  Passed over as less than 25.00: guest.")
  expect report_with_minimum(each("10", "0"))
    == settlement_text(with_small_guest(`"pool": "pro_rata",`), false)
}

test "the id of a claim that was passed over can't forge a line" {
  expect report_with_minimum("25", `guest\n`).lines().size == report_with_minimum("25").lines().size
}
