// These tests run the real main on a simulated machine.
import tasks
import server/scenarios { CommandResult, run_command, start_command }

const example: Str = embed "../examples/books.json"
const example_output: Str = embed "../examples/corrections.json"

fn with_tool(scene: fn()) {
  scenarios.run(main, autostart: false, files: [("books.json", example)], scene)
}

// Runs the example with one mistake in it, and returns the message.
fn message_for(right: Str, wrong: Str) -> Text {
  outcome = run_command("", input: example.replace(right, wrong))
  expect outcome.exit_code == 1 and outcome.stdout == ""
  outcome.stderr.trim_prefix("mailroom: ").trim_end()
}

test "the example, from a file or standard input" with scenarios {
  with_tool(() => {
    expect run_command("books.json") == CommandResult { stdout: example_output }
    expect run_command(each("", "-"), input: example) == CommandResult { stdout: example_output }
  })
}

test "the example's output, posted as it was printed, leaves nothing to post" with scenarios {
  with_tool(() => {
    input = example.replace(`"budgets": [`, `"posted": [` + example_output + `], "budgets": [`)
    again = json.decode_strict<mailroom.Corrections>(run_command("", input: input).stdout)
    first = json.decode_strict<mailroom.Corrections>(example_output)
    expect again == mailroom.Corrections { ..first, entries: [], budget_transfers: [] }
  })
}

test "a null default owner is none, and a named one can be read back as a basis" with scenarios {
  with_tool(() => {
    unset = example.replace(`"budgets": [`, `"default_owner": null, "budgets": [`)
    expect run_command("", input: unset) == CommandResult { stdout: example_output }

    named = unset.replace(`"default_owner": null`, `"default_owner": "North"`)
    output = run_command("", input: named).stdout
    expect output.contains(`"basis": "default_owner"`)
    input = named.replace(`"budgets": [`, `"posted": [` + output + `], "budgets": [`)
    again = json.decode_strict<mailroom.Corrections>(run_command("", input: input).stdout)
    expect again.entries.is_empty() and again.unowned_charges.is_empty()
  })
}

test "books that contradict themselves are refused" with scenarios {
  with_tool(() => {
    expect message_for(`"North": 60`, `"North": 59`)
      == "the change on 2026-01-01 can't be made: Sales is split into shares that don't add up to 100"
    expect message_for(`"2026-01-01", "to": "South"`, `"2025-12-02", "to": "South"`)
      == "the move of ann on 2025-12-02 can't be made: South hasn't opened yet"
    expect message_for(`"North": 60`, `"Print": 60`)
      == "the change on 2026-01-01 can't be made: Print has ended by then"
    expect message_for(`"to": "North"`, `"to": "Nort"`)
      == "the move of expo on 2026-01-01 can't be made: Nort isn't among the departments"
    expect message_for(`"c2"`, `"c1"`) == "charge c1 is listed twice"
    expect message_for(
      `"changes": [`,
      `"changes": [{"type": "close", "on": "2026-01-01", "department": "Sales"},`,
    ) == "the change on 2026-01-01 can't be made: Sales has more than one change that day"
    expect message_for(`"to": "South"`, `"to": "South"}, {"on": "2026-01-01", "to": null`)
      == "the move of ann on 2026-01-01 can't be made: another move that day disagrees"
    expect message_for(
      `"budgets": [`,
      `"budgets": [{"department": "Sales", "month": "2026-01", "amount": 1},`,
    ) == "Sales has two budgets for 2026-01"
    expect message_for(`"sender": "ann"`, `"sender": "ann", "owner": "Print"`)
      == "charge c1 can't have that owner: Print has ended by then"
    expect message_for(`"Sales", "amount": 80.00`, `"Slaes", "amount": 80.00`)
      == "charge c1 was billed to Slaes, which isn't among the departments"
    expect message_for(`"budgets": [`, `"default_owner": "Finanse", "budgets": [`)
      == "the default owner Finanse isn't among the departments"
    expect message_for(
      `"budgets": [`,
      `"posted": [{"budget_transfers": [{"month": "2026-01", "posted_in": "2026-05"}]}], "budgets": [`,
    ) == "a posted transfer for 2026-01 has no lines"
    expect message_for("10.01", "92233720368547758.07")
      == "the charges add up to more than 92233720368547758.07"
  })
}

test "malformed books are refused, with the place of the mistake" with scenarios {
  with_tool(() => {
    expect message_for(`"sender"`, `"sendr"`)
      == `"charges[0]": line 16: sendr isn't allowed here. Did you mean sender?`
    expect message_for("10.01", "10.015")
      == `"charges[2].amount": must have at most 2 digits after the point`
    expect message_for("2026-04-30", "2026-04-31")
      == `"charges[3].date": must be a date, such as 2026-01-02`
    expect message_for(`"North": 60`, `"North": 101`)
      == `"changes[0].into.*, line 10": must be 0 to 100`
    expect message_for(`"Print": {}`, `"Sales": {}`) == `"departments.*, line 5": appears twice`
    expect message_for(`"c1"`, `""`) == `"charges[0].id": can't be blank`
    expect message_for(`"budgets": [`, `"default_owner": "", "budgets": [`)
      == `"default_owner": can't be blank`
    expect message_for(`"first_open_month": "2026-05",`, "") == `"first_open_month": is needed`
  })
}

test "a missing file, and help" with scenarios {
  with_tool(() => {
    expect run_command("x")
      == CommandResult { exit_code: 2, stderr: "mailroom: \"x\": no such file or folder\n" }
    expect run_command("--help").stdout.contains("usage")
  })
}

test "lost output is reported" with scenarios {
  with_tool(() => {
    process = start_command("books.json")
    process.close_output()
    expect process.wait_for_exit(1m) == 3
  })
}

// Changes one byte of a valid input, or truncates the input there.
test "damaged input doesn't hang or crash the library" (position: u16, new_byte: u8?) {
  var input = copy example.bytes
  index = Int(position) % input.size
  if new_byte is some(byte) { input[index] = byte } else { input.truncate(index) }
  _ = tasks.isolated(limits: tasks.Limits { cpu: :total(1s), memory: 1 << 28 }, () => {
    mailroom.correct(json.decode_strict<Books>(input)).entries.size catch _ { 0 }
  })
}
