// These tests run the real main on a simulated machine.
import tasks
import server/scenarios { CommandResult, run_command, start_command, write_file }

const example_policy: Str = embed "../example/policy.json"
const example_records: Str = embed "../example/records.json"
const example_statement: Str = embed "../example/statement.txt"

fn with_tool(scene: fn()) {
  scenarios.run(
    main,
    autostart: false,
    files: [("policy", example_policy), ("records", example_records)],
    scene,
  )
}

// Runs the example with one piece of text replaced, in whichever file has it.
fn run_changed(from: Str, to: Str, flags: Str = "") -> CommandResult {
  write_file("policy", example_policy.replace(from, to))
  write_file("records", example_records.replace(from, to))
  run_command("policy records {flags}")
}

fn refusal(message: Str) -> CommandResult {
  CommandResult { exit_code: 1, stderr: "premium-audit: {message}\n" }
}

test "the example's statement" with scenarios {
  with_tool(() => {
    expect run_command("policy records") == CommandResult { stdout: example_statement }
  })
}

test "the ledger follows the statement" with scenarios {
  with_tool(() => {
    output = run_command("policy records --ledger").stdout
    expect output.starts_with(example_statement + "\nLedger\n")
    expect output.contains("3,000.00  rope: no valid certificate for 2026-07-01 to 2026-07-05\n")
    expect output.contains("120.00  excluded: overtime premium\n")
  })
}

test "the JSON has the whole audit" with scenarios {
  with_tool(() => {
    output = run_command("policy records --json").stdout
    expect output.starts_with(`{"balance":{"extra_premium":2210.14},`)
    expect output.contains(`"excluded":{"overtime_premium":120.00,"outside_policy":360.00,`)
    expect json.decode_strict<audit.Audit>(output)
      == audit.run(json.decode<Policy>(example_policy), json.decode<Records>(example_records))
  })
}

test "a refund, a settled account and a minimum" with scenarios {
  with_tool(() => {
    expect run_changed("9000", "12000").stdout
      .contains("  Refund                                789.86\n")
    expect run_changed("9000", "11210.14").stdout.contains("  Nothing is due or refunded\n")

    at_minimum = run_changed("1500", "20000").stdout
    expect at_minimum.contains("  To reach the minimum of 20,000.00   8,789.86\n")
    expect not at_minimum.contains("Missing documents")
  })
}

test "a name can't put control characters on the terminal" with scenarios {
  with_tool(() => {
    result = run_changed("Ben Okafor", `Ben\u001b[2J`, "--ledger")
    expect result.exit_code == 0 and not result.stdout.has(27)
  })
}

test "a name is printed with the spaces that it was given" with scenarios {
  with_tool(() => {
    expect run_changed("Ben Okafor", `Ben  \u00a0Okafor`, "--ledger").stdout
      .contains("  Ben  \u{a0}Okafor, wages, ")
    expect run_changed("Ben Okafor", "Ana  Roca") == refusal("Ana  Roca: is listed twice")
  })
}

test "invalid input is refused, with where and why" with scenarios {
  with_tool(() => {
    expect run_changed("54000", "-1")
      == refusal(`records: "employees[1].wages[0].regular": can't be negative`)
    expect run_changed("54000", "0.001") == refusal(
      `records: "employees[1].wages[0].regular": must have at most 2 digits after the point`
    )
    expect run_changed("2026-07-10", "2026-06-20")
      == refusal(`records: "subcontractors[0].invoices[0].period": ends before it begins`)
    expect run_changed("certificates", "certs")
      == refusal(`records: "subcontractors[0]": line 51: the name at column 7 isn't allowed here`)
    expect run_changed("1.5}", "0.5}")
      == refusal(`records: "employees[0].wages[0].overtime[0].multiplier": must be at least 1`)
    expect run_changed(`"hours": 11`, `"hours": 25`)
      == refusal(`Ana Roca: more than 24 hours are recorded on 2026-06-01`)
    expect run_changed(`["office"]`, "[]")
      == refusal(`records: "employees[2].classes": can't be empty`)
    expect run_changed(`"percent": 5`, `"percent": 101`)
      == refusal(`policy: "credits[0].percent": must be 0 to 100`)
    expect run_changed("9.1}", `9.1}, {"over": 5, "percent": 1}`)
      == refusal(`policy: "size_discount": must be in rising order`)
    expect run_changed(`["office"]`, `["dive"]`)
      == refusal(`Cleo Marsh: the policy has no class dive`)
    expect run_changed("54000", "92233720368547758")
      == refusal(`the amounts are too large to add up`)
  })
}

test "pay periods that share a day are refused" with scenarios {
  with_tool(() => {
    expect run_changed(`"first": "2026-06-08"`, `"first": "2026-06-07"`) == refusal(
      "Ana Roca: the wages for 2026-06-01 to 2026-06-07 and for 2026-06-07 to 2026-06-14 overlap"
    )
  })
}

test "a multiplier above 5 is refused, whether or not overtime premiums are excluded"
    with scenarios {
  with_tool(() => {
    field = `9000, "excludes_overtime_premium": `
    write_file("policy", example_policy.replace("9000", field + each("true", "false")))
    write_file("records", example_records.replace("1.5}", each("150}", "5.0001}")))
    expect run_command("policy records") == refusal(
      `records: "employees[0].wages[0].overtime[0].multiplier": `
        + "must be at most 5 (1.5 is time and a half)"
    )
  })
}

// Runs the example with one payment of other pay for Cleo, which has these fields and her year.
fn run_with_other_pay(fields: Str, flags: Str = "") -> CommandResult {
  year = `"period": {"first": "2026-01-01", "last": "2026-12-31"}`
  run_changed(`["office"]`, `["office"], "other_pay": [{` + "{fields}, {year}}]", flags)
}

test "other pay is refused for an unknown kind, or for receipts that aren't for expenses"
    with scenarios {
  with_tool(() => {
    expect run_with_other_pay(`"kind": "tips", "amount": 5`) == refusal(
      `records: "employees[2].other_pay[0].kind": must be bonus, leave, severance or expenses`
    )
    expect run_with_other_pay(`"kind": "expenses", "amount": 5, "receipts": -1`)
      == refusal(`records: "employees[2].other_pay[0].receipts": can't be negative`)

    kind = each("bonus", "leave", "severance")
    expect run_with_other_pay("\"kind\": \"{kind}\", \"amount\": 5, \"receipts\": {each(0, 5)}")
      == refusal(`records: "employees[2].other_pay[0]": only expenses can have receipts`)
  })
}

test "in the JSON, only the lines for other pay have a kind" with scenarios {
  with_tool(() => {
    output = run_with_other_pay(`"kind": "severance", "amount": 5`, "--json").stdout
    expect output.count(`"kind"`) == 1
    expect output.contains(`{"payee":"Cleo Marsh","kind":"severance","period":`)
    expect output.contains(`"parts":[{"amount":5.00,"placement":{"excluded":"severance"}}]`)
  })
}

test "materials are refused if they're negative or more than the invoice" with scenarios {
  with_tool(() => {
    expect run_changed("12000", `12000, "materials": 12000`).exit_code == 0
    expect run_changed("12000", `12000, "materials": 12000.01`) == refusal(
      `records: "subcontractors[0].invoices[0]": materials can't be more than the amount`
    )
    expect run_changed("12000", `12000, "materials": -0.01`)
      == refusal(`records: "subcontractors[0].invoices[0].materials": can't be negative`)
  })
}

test "the minimum for labor is from 0 to 100, with up to two decimals" with scenarios {
  with_tool(() => {
    field = `9000, "minimum_labor_percent": `
    expect run_changed("9000", field + each("0", "33.33", "100"))
      == CommandResult { stdout: example_statement }
    expect run_changed("9000", field + each("-0.01", "100.01"))
      == refusal(`policy: "minimum_labor_percent": must be 0 to 100`)
    expect run_changed("9000", field + "33.333")
      == refusal(`policy: "minimum_labor_percent": must have at most 2 digits after the point`)
  })
}

test "a file that can't be read, or a wrong command line, exits with 2" with scenarios {
  with_tool(() => {
    expect run_command("policy records.json") == CommandResult {
      exit_code: 2,
      stderr: "premium-audit: \"records.json\": no such file or folder\n",
    }

    expect run_command("policy").exit_code == 2
  })
}

test "damaged records never cause a panic or a hang" (position: u16, new_byte: u8) {
  var input = copy example_records.bytes
  input[Int(position) % input.size] = new_byte
  records = json.decode_strict<Records>(input) catch json.Error(_) { return }
  policy = json.decode_strict<Policy>(example_policy)
  _ = tasks.isolated(limits: tasks.Limits { cpu: :total(1s), memory: 1 << 28 }, () => {
    result = audit.run(policy, records) catch _ { return "" }
    report.statement(policy, result) + report.ledger_table(result.ledger)
  })
}

test "a reader that goes away ends the tool with 141" with scenarios {
  with_tool(() => {
    process = start_command("policy records")
    process.close_output()
    expect process.wait_for_exit(1m) == 141
  })
}
