// These tests run the real main on a simulated machine.
import tasks
import server/scenarios { CommandResult, run_command, start_command, write_file }
import ./overhead/helpers {
  each_march, invoiced, locked_b, near, partly_final, spent_by_b, with_invoices,
}
import ./overhead/overhead { Award, Money, Reclassification }
import ./overhead/worlds { Cents, Entry, Invoicing, World }

// ---- Books and helpers that several sections use ----

const example: Str = embed "../examples/books.json"

// The example, with fiscal years that start in July. Only CORAL is invoiced beyond its ceiling.
fn invoiced_example() -> Text {
  invoices = """
    "invoices": [
      \{"id": "I1", "award": "CORAL", "amount": 500000.01, "fiscal_year": 2024},
      \{"id": "I2", "award": "GLACIER", "amount": 152000, "fiscal_year": 2024},
      \{"id": "I3", "award": "POLLEN", "amount": -700, "fiscal_year": 2023}
    ],
    """

  example
    .replace(`"first_portion"`, `"fiscal_year_starts": 7, "first_portion"`)
    .replace(`"expenses"`, invoices + `"expenses"`)
}

// B has an invoice for a year before any spending, and C has nothing at all.
fn three_awards() -> Text {
  var books = with_invoices(partly_final(), [(2023, -2000)])
  books.awards.push(locked_b)
  books.expenses.push(spent_by_b("2024-05-01", 20_000))
  books = with_invoices(books, [(2022, 700)], award: "B")
  books.awards.push(Award { id: "C", ceiling: 1000, rate: :activity("research") })
  books.reclassifications.push(Reclassification {
    expense: "B 2024-05-01",
    amount: 5000,
    category: "equipment",
  })

  json.encode(books)
}

fn with_tool(scene: fn()) {
  scenarios.run(main, autostart: false, files: [("books.json", example)], scene)
}

// Changes the example's text, and expects it to be refused with nothing printed.
fn expect_refusal(original: Str, changed: Str, message: Str) {
  expect run_command("", input: example.replace(original, changed))
    == CommandResult { exit_code: 1, stderr: "overhead: {message}\n" }
}

// ---- Options, input and output ----

test "the books come from a file or from standard input" with scenarios {
  with_tool(() => {
    result = run_command("books.json --json")
    expect result == run_command("--json", input: example)
    expect json.decode<List<overhead.Settlement>>(result.stdout)
        .map(settlement => settlement.adjustment)
      == [4270, 1000, -1200]
  })
}

test "a missing file exits with 2" with scenarios {
  with_tool(() => {
    expect run_command("x")
      == CommandResult { exit_code: 2, stderr: "overhead: \"x\": no such file or folder\n" }
  })
}

test "a reader that goes away ends the tool with 141" with scenarios {
  with_tool(() => {
    process = start_command("books.json")
    process.close_output()
    expect process.wait_for_exit(1m) == 141
  })
}

test "--help lists the options" with scenarios {
  expected = """
    usage: overhead [options] [FILE]
    Replaces provisional overhead rates with final ones. Reads the books from FILE or standard input.
      --award ID  show how this one award's figures were reached
      --json      print every figure and each expense's charge, as JSON
      --years     show what's billable, invoiced and due for each fiscal year
      --to-send   list the invoices to send for the years whose rates are final
      -h, --help
    """

  with_tool(() => {
    expect run_command(each("--help", "-h")) == CommandResult { stdout: expected + "\n" }
  })
}

test "an option that's given twice is refused" with scenarios {
  with_tool(() => {
    for (options, name) in [
      ("--to-send --award A --award B", "--award"),
      ("--award A --award A", "--award"),
      ("--award=A --json --award=B", "--award"),
      ("--json --json", "--json"),
      ("--years --years", "--years"),
      ("--to-send --json --to-send", "--to-send"),
    ] {
      result = run_command(options, input: json.encode(helpers.with_advances()))
      expect (result.exit_code, result.stdout) == (2, "")
      expect result.stderr.contains("{name} was given twice")
    }
  })
}

test "a value or a file that's spelled like an option isn't a repeat" with scenarios {
  with_tool(() => {
    expect run_command("books.json --json --award=--json").stderr
      == "overhead: there's no award --json\n"
    write_file("--json", example)
    expect run_command("--json -- --json") == run_command("--json books.json")
  })
}

// The ways to write each option that --help lists, with a value if it takes one.
fn listed_options() -> List<List<Text>> {
  run_command("--help").stdout.lines().filter(line => line.starts_with("  -")).map(line => {
    (usage, _) = line.trim().cut_text("  ")
    match usage.cut(' ') {
      _ if usage.contains(", ") => usage.split_text(", ").map(name => "{name}")
      (name, some(_)) => ["{name} B", "{name}=B"]
      (name, none) => ["{name}"]
    }
  })
}

// Each pick is one of the listed options, and one of the ways to write it.
test "a command line is refused just if it has an option twice" (picks: List<(u8, u8)>)
    with scenarios {
  with_tool(() => {
    options = listed_options()
    chosen = picks.first_items(4).map(((option, way)) => (options[option % options.size], way))
    words = chosen.map(((ways, way)) => ways[way % ways.size])
    result = run_command(words.join(" "), input: json.encode(helpers.with_advances()))
    repeated = options.filter(ways => chosen.count(pick => pick.0 == ways) > 1)
    if repeated.is_empty() {
      expect result.exit_code == 0
    } else {
      expect (result.exit_code, result.stdout) == (2, "")
      expect repeated.any(
        ways => result.stderr.contains("{ways[ways.size - 1].cut('=').0} was given twice")
      )
    }
  })
}

// ---- The summary and the worksheet ----

test "the summary has a row for each award" with scenarios {
  expected = """
    Award    Final base  Adjustment   Remaining  For research  Absorbed overhead  Absorbed expenses
    CORAL *  145,000.00    4,270.00  212,330.00    139,690.78               0.00               0.00
    GLACIER  100,000.00    1,000.00        0.00          0.00           2,500.00               0.00
    POLLEN    36,799.50   -1,200.00   37,520.55     34,109.59               0.00               0.00
    Total    281,799.50    4,070.00  249,850.55    173,800.37           2,500.00               0.00

    * Some of its expenses have no final rate yet, and keep the provisional one.
    """

  with_tool(() => {
    expect run_command("books.json") == CommandResult { stdout: expected + "\n" }
  })
}

test "a worksheet shows how an award's figures were reached" with scenarios {
  expected = """
    Award CORAL           Provisional       Final
    Expenses               208,000.00  208,000.00
    Overhead                75,400.00   79,670.00
    Absorbed overhead            0.00        0.00
    Absorbed expenses            0.00        0.00
    Billed                 283,400.00  287,670.00
    Ceiling                500,000.00  500,000.00
    Remaining              216,600.00  212,330.00
    Adjustment                           4,270.00
    For research, at 52%               139,690.78

    As booked                 Rate         Percent    Expenses        Base   Overhead
    2023-10-31 to 2025-09-30  provisional      52%  208,000.00  145,000.00  75,400.00

    As settled                Rate         Percent    Expenses        Base   Overhead
    2023-10-31 to 2024-05-20  final          55.5%  158,000.00  118,000.00  65,490.00
    2024-11-04 to 2024-11-04  final            54%   30,000.00    7,000.00   3,780.00
    2025-09-30 to 2025-09-30  provisional      52%   20,000.00   20,000.00  10,400.00
    """

  with_tool(() => {
    expect run_command("books.json --award CORAL") == CommandResult { stdout: expected + "\n" }
  })
}

// Its expenses pass the ceiling even without overhead, which none of the example's do.
const overspent = """
  \{
    "rules": \{"categories": \{"pay": "charged", "kit": "excluded"}, "first_portion": 0},
    "provisional_rates": [\{"activity": "lab", "from": "2023-01-01", "percent": 50}],
    "final_rates": [\{"activity": "lab", "from": "2023-01-01", "percent": 12.3456}],
    "awards": [\{"id": "A", "ceiling": 900, "rate": \{"activity": "lab"}}],
    "expenses": [\{"id": "E", "award": "A", "date": "2023-05-06", "amount": 1000, "category": "pay"}],
    "reclassifications": [\{"expense": "E", "amount": 200, "category": "kit"}]
  }
  """

test "the tables keep absorbed overhead and absorbed expenses apart" with scenarios {
  summary = """
    Award  Final base  Adjustment  Remaining  For research  Absorbed overhead  Absorbed expenses
    A          800.00        0.00       0.00          0.00              98.76             100.00
    Total      800.00        0.00       0.00          0.00              98.76             100.00
    """

  worksheet = """
    Award A                    Provisional     Final
    Expenses                      1,000.00  1,000.00
    Overhead                        500.00     98.76
    Absorbed overhead               500.00     98.76
    Absorbed expenses               100.00    100.00
    Billed                          900.00    900.00
    Ceiling                         900.00    900.00
    Remaining                         0.00      0.00
    Adjustment                                  0.00
    For research, at 12.3456%                   0.00

    As booked                 Rate         Percent  Expenses      Base  Overhead
    2023-05-06 to 2023-05-06  provisional      50%  1,000.00  1,000.00    500.00

    As settled                Rate    Percent  Expenses    Base  Overhead
    2023-05-06 to 2023-05-06  final  12.3456%  1,000.00  800.00     98.76
    """

  with_tool(() => {
    expect run_command("", input: overspent) == CommandResult { stdout: summary + "\n" }
    expect run_command("--award A", input: overspent) == CommandResult { stdout: worksheet + "\n" }
  })
}

test "with invoices, the summary shows what's invoiced and due" with scenarios {
  expected = """
    Award  Final base  Adjustment  Remaining  For research  Absorbed overhead  Absorbed expenses    Invoiced        Due
    A *    300,000.00    3,000.00  47,000.00     31,333.33               0.00               0.00  418,000.00  35,000.00
    B       15,000.00     -500.00  28,500.00     25,909.09               0.00               0.00      700.00  20,800.00
    C            0.00        0.00   1,000.00        645.16               0.00               0.00        0.00       0.00
    Total  315,000.00    2,500.00  76,500.00     57,887.58               0.00               0.00  418,700.00  55,800.00

    * Some of its expenses have no final rate yet, and keep the provisional one.
    """

  with_tool(() => {
    expect run_command("", input: three_awards()) == CommandResult { stdout: expected + "\n" }
  })
}

test "the summary marks an award that's invoiced beyond its ceiling" {
  var books = with_invoices(near(300_000), [(2025, 0.01)])
  expected = """
    Award  Final base  Adjustment  Remaining  For research  Absorbed overhead  Absorbed expenses    Invoiced    Due
    A * !  200,000.00        0.00       0.00          0.00           5,000.00               0.00  300,000.01  -0.01
    Total  200,000.00        0.00       0.00          0.00           5,000.00               0.00  300,000.01  -0.01

    * Some of its expenses have no final rate yet, and keep the provisional one.
    ! It has been invoiced beyond its ceiling.
    """

  expect output_for(json.encode(books).bytes, Options {}).stdout == expected + "\n"

  books.expenses.clear()
  output = output_for(json.encode(books).bytes, Options {}).stdout
  expect output.contains("\nA !  ")
  expect output.ends_with("-300,000.01\n\n! It has been invoiced beyond its ceiling.\n")
}

test "only the summary has a !, and a credit for any year clears it" with scenarios {
  over = invoiced(each_march([2024], 100_000), [(2023, 500_000.01)])
  with_tool(() => {
    expect run_command("", input: json.encode(over)).stdout.contains("\nA !  ")
    for (options, books) in [("--years", over), ("", with_invoices(over, [(2030, -0.01)]))] {
      result = run_command(options, input: json.encode(books))
      expect result.exit_code == 0 and not result.stdout.contains("!")
    }
  })
}

test "books with invoices and no awards still get the new columns" {
  books = Books { ..invoiced([]), awards: [] }
  expect output_for(json.encode(books).bytes, Options {}).stdout
    .contains("expenses  Invoiced   Due\n")
}

test "a worksheet ends with its award's years and their total" with scenarios {
  glacier = """
    Award    Year    Expenses   Overhead  Absorbed    Billable  Adjustment    Invoiced       Due
    GLACIER  2024  100,000.00  55,500.00  2,500.00  153,000.00    1,000.00  152,000.00  1,000.00
    Total          100,000.00  55,500.00  2,500.00  153,000.00    1,000.00  152,000.00  1,000.00
    """

  coral = """
    Award  Year      Expenses   Overhead  Absorbed    Billable  Adjustment    Invoiced          Due
    CORAL  2024    158,000.00  65,490.00      0.00  223,490.00    4,130.00  500,000.01  -276,510.01
    CORAL  2025     30,000.00   3,780.00      0.00   33,780.00      140.00        0.00    33,780.00
    CORAL  2026 *   20,000.00  10,400.00      0.00   30,400.00        0.00        0.00    30,400.00
    Total          208,000.00  79,670.00      0.00  287,670.00    4,270.00  500,000.01  -212,330.01

    * Some of that year's expenses have no final rate yet, and keep the provisional one.
    """

  with_tool(() => {
    for (id, years) in [("GLACIER", glacier), ("CORAL", coral)] {
      expect run_command("--award {id}", input: invoiced_example()).stdout
        == run_command("books.json --award {id}").stdout + "\n{years}\n"
    }
  })
}

// ---- The table of years ----

test "--years has each award's rows, a total for each year and a grand total" with scenarios {
  expected = """
    Award  Year      Expenses    Overhead  Absorbed    Billable  Adjustment    Invoiced        Due
    A      2023    100,000.00   48,000.00      0.00  148,000.00   -2,000.00  148,000.00       0.00
    A      2024    100,000.00   55,000.00      0.00  155,000.00    5,000.00  150,000.00   5,000.00
    A      2025 *  100,000.00   50,000.00      0.00  150,000.00        0.00  120,000.00  30,000.00
    B      2022          0.00        0.00      0.00        0.00        0.00      700.00    -700.00
    B      2024     20,000.00    1,500.00      0.00   21,500.00     -500.00        0.00  21,500.00
    Total  2022          0.00        0.00      0.00        0.00        0.00      700.00    -700.00
    Total  2023    100,000.00   48,000.00      0.00  148,000.00   -2,000.00  148,000.00       0.00
    Total  2024    120,000.00   56,500.00      0.00  176,500.00    4,500.00  150,000.00  26,500.00
    Total  2025    100,000.00   50,000.00      0.00  150,000.00        0.00  120,000.00  30,000.00
    Total          320,000.00  154,500.00      0.00  474,500.00    2,500.00  418,700.00  55,800.00

    * Some of that year's expenses have no final rate yet, and keep the provisional one.
    """

  with_tool(() => {
    expect run_command("--years", input: three_awards())
      == CommandResult { stdout: expected + "\n" }
  })
}

test "--years needs invoices, and otherwise gives way to --award and --json" with scenarios {
  refusal = CommandResult {
    exit_code: 1,
    stderr: `overhead: --years needs books with "invoices" and "fiscal_year_starts"` + "\n",
  }

  with_tool(() => {
    expect run_command("books.json --years") == refusal
    for others in ["--json", "--award CORAL", "--json --award CORAL"] {
      expect run_command("books.json --years {others}") == refusal
      expect run_command("--years {others}", input: invoiced_example())
        == run_command(others, input: invoiced_example())
    }
  })
}

// ---- The invoices to send ----

fn expect_output(options: Str, books: Books, expected: Str) {
  expect run_command(options, input: json.encode(books))
    == CommandResult { stdout: expected + "\n" }
}

test "--to-send lists the dues of the final years, and overrides --years" with scenarios {
  expected = """
    Award  Year     Amount
    A      2023  -2,000.00
    A      2024   5,000.00
    Total         3,000.00
    """

  with_tool(() => {
    expect_output("--to-send", partly_final(), expected)
    expect_output("--to-send --years", partly_final(), expected)
    expect run_command("", input: json.encode(partly_final())).stdout
      .contains("420,000.00  33,000.00\n")
  })
}

fn with_locked_award_first() -> Books {
  var books = partly_final()
  books.awards.insert(0, locked_b)
  books.expenses.push(spent_by_b("2025-05-01", 20_000))
  with_invoices(books, [(2022, 700)], award: "B")
}

test "--to-send goes by the awards' order, or lists just one award" with scenarios {
  both = """
    Award  Year     Amount
    B      2022    -700.00
    B      2025  22,000.00
    A      2023  -2,000.00
    A      2024   5,000.00
    Total        24,300.00
    """

  one = """
    Award  Year     Amount
    B      2022    -700.00
    B      2025  22,000.00
    Total        21,300.00
    """

  as_json = `[{"award":"B","fiscal_year":2022,"amount":-700.00},`
    + `{"award":"B","fiscal_year":2025,"amount":22000.00}]`
  with_tool(() => {
    expect_output("--to-send", with_locked_award_first(), both)
    expect_output("--to-send --award B", with_locked_award_first(), one)
    expect_output("--to-send --award B --json", with_locked_award_first(), as_json)
  })
}

test "the JSON lines only need ids to be entered, and then there's nothing to send" with scenarios {
  with_tool(() => {
    input = json.encode(partly_final())
    with_ids = run_command("--to-send --json", input: input).stdout
      .replace(`"fiscal_year":2023`, `"id":"N1","fiscal_year":2023`)
      .replace(`"fiscal_year":2024`, `"id":"N2","fiscal_year":2024`)
    entered = input.replace(`"invoices":[`, `"invoices":` + with_ids.replace("]", ","))
    books = json.decode_strict<Books>(entered)
    expect_output("--to-send", books, "Award  Year  Amount\nTotal          0.00")
    expect_output("--to-send --json", books, "[]")
  })
}

test "--to-send needs invoices, an award that exists and books with no mistake" with scenarios {
  no_invoices = `--to-send needs books with "invoices" and "fiscal_year_starts"`
  valid = partly_final()
  with_tool(() => {
    for (options, books, message) in [
      ("", helpers.books_of([]), no_invoices),
      ("--years --json", helpers.books_of([]), no_invoices),
      ("", Books { ..helpers.books_of([]), awards: [] }, no_invoices),
      ("--award Z", valid, "there's no award Z"),
      ("", Books { ..valid, awards: valid.awards + valid.awards }, "award A is listed twice"),
    ] {
      expect run_command("--to-send {options}", input: json.encode(books))
        == CommandResult { exit_code: 1, stderr: "overhead: {message}\n" }
    }
  })
}

// ---- What's held back ----

test "--to-send says what the ceiling holds back" with scenarios {
  expected = """
    Award  Year    Amount
    A      2024  2,000.00
    Total        2,000.00

    Held back  Year    Amount  Reason
    A          2024  3,000.00  ceiling
    """

  with_tool(() => expect_output("--to-send", near(302_000), expected))
}

test "with --json, what's held back goes to standard error" with scenarios {
  with_tool(() => {
    expect run_command("--to-send --json", input: json.encode(near(302_000))) == CommandResult {
      stdout: `[{"award":"A","fiscal_year":2024,"amount":2000.00}]` + "\n",
      stderr: "Held back  Year    Amount  Reason\nA          2024  3,000.00  ceiling\n",
    }
  })
}

test "what's held back is shown even if there's nothing to send" with scenarios {
  expected = """
    Award  Year  Amount
    Total          0.00

    Held back  Year    Amount  Reason
    A          2024  5,000.00  ceiling
    """

  with_tool(() => expect_output("--to-send", near(300_000), expected))
}

test "advances are held back in the awards' order, or for just one award" with scenarios {
  list = """
    Award  Year     Amount
    B      2022    -700.00
    B      2025  22,000.00
    Total        21,300.00
    """

  both = """
    Held back  Year      Amount  Reason
    A          2023  -10,000.00  advance
    B          2026   -5,000.00  advance
    """

  one = """
    Held back  Year     Amount  Reason
    B          2026  -5,000.00  advance
    """

  with_tool(() => {
    expect_output("--to-send", helpers.with_advances(), "{list}\n\n{both}")
    expect_output("--to-send --award B", helpers.with_advances(), "{list}\n\n{one}")
  })
}

test "--to-send overrides --years, and still goes by --json and --award" with scenarios {
  var books = with_invoices(helpers.invoiced_ahead(), [(2026, 5000)], award: "B")
  books.awards.push(locked_b)
  books.expenses.push(spent_by_b("2024-03-01", 20_000))
  with_tool(() => {
    result = run_command("--to-send --json --years --award B", input: json.encode(books))
    expect result == CommandResult {
      stdout: `[{"award":"B","fiscal_year":2024,"amount":22000.00}]` + "\n",
      stderr: "Held back  Year     Amount  Reason\nB          2026  -5,000.00  advance\n",
    }
  })
}

test "with nothing held back, there's no second table" with scenarios {
  expected = """
    Award  Year      Amount
    A      2024  -15,500.00
    Total        -15,500.00
    """

  as_json = `[{"award":"A","fiscal_year":2024,"amount":-15500.00}]`
  with_tool(() => {
    expect_output("--to-send", helpers.all_refunded(), expected)
    expect_output("--to-send --json", helpers.all_refunded(), as_json)
  })
}

// Adds up the amounts in all of the printed rows for an award's year.
fn printed_for(award: Str, year: Int, printed: Str) -> Money {
  printed.lines()
    .map(line => line.words().list())
    .filter(cells => cells.get(0) == award and cells.get(1) == "{year}")
    .sum(cells => json.decode<Money>(cells[2].replace(",", "")))
}

test "--to-send accounts for all that's due in each year without a *" (
  world: World,
  entries: [Entry; 12],
  invoicing: Invoicing,
  room: Cents,
) with scenarios {
  books = worlds.prepaid(world, entries, invoicing, room).books()
  with_tool(() => {
    printed = run_command("--to-send", input: json.encode(books)).stdout
    for settlement in overhead.finalize(books) {
      account = settlement.account else panic("the world has invoices")
      for row in account.years {
        expected: Money = if row.awaits_final_rates { 0 } else { row.due }
        expect printed_for(settlement.award, row.year, printed) == expected
      }
    }
  })
}

// ---- The JSON ----

test "the JSON holds all that the library worked out" (world: World) {
  books = world.books()
  output = output_for(json.encode(books).bytes, Options { json: true }).stdout
  expect json.decode_strict<List<overhead.Settlement>>(output) == overhead.finalize(books)
}

test "the JSON has an account just if the books have invoices" with scenarios {
  account = `"account":{"invoiced":700.00,"due":20800.00,"over_ceiling":false,"years":[`
    + `{"year":2022,"direct":0.00,"overhead":0.00,"absorbed":0.00,"billable":0.00,`
    + `"adjustment":0.00,"invoiced":700.00,"due":-700.00,"awaits_final_rates":false,`
    + `"has_expenses":false},`
    + `{"year":2024,"direct":20000.00,"overhead":1500.00,"absorbed":0.00,"billable":21500.00,`
    + `"adjustment":-500.00,"invoiced":0.00,"due":21500.00,"awaits_final_rates":false,`
    + `"has_expenses":true}]}}`
  with_tool(() => {
    expect run_command("--json --award B", input: three_awards()).stdout.ends_with(account + "\n")
    expect not run_command("books.json --json").stdout.contains("account")
  })
}

test "one award can be had as JSON, if it exists" with scenarios {
  with_tool(() => {
    output = run_command("books.json --award GLACIER --json").stdout
    expect json.decode<overhead.Settlement>(output).final.billing.absorbed_overhead == 2500
    expect run_command("books.json --award ICE")
      == CommandResult { exit_code: 1, stderr: "overhead: there's no award ICE\n" }
  })
}

// ---- Books that are refused ----

test "a mistake in the books is named" with scenarios {
  with_tool(() => {
    expect_refusal(`"id": "POLLEN"`, `"id": "CORAL"`, "award CORAL is listed twice")
    expect_refusal(`"E2"`, `"E1"`, "expense E1 is listed twice")
    expect_refusal(
      `"on-campus"}}`,
      `"moon"}}`,
      "award GLACIER: its activity has no provisional rate",
    )
    expect_refusal(`"award": "GLACIER"`, `"award": "ICE"`, "expense E6: there's no award ICE")
    expect_refusal(`"equipment":`, `"kit":`, "expense E2: the rules have no category equipment")
    expect_refusal(`["reef-lab"]`, "[]", "expense E3: its award has no subcontract reef-lab")
    expect_refusal(
      `, "subcontract": "reef-lab"`,
      "",
      "expense E3: its category needs a subcontract",
    )
    expect_refusal("2023-10-31", "2023-06-30", "expense E1: no provisional rate covers 2023-06-30")
    expect_refusal(`"expense": "E7"`, `"expense": "E9"`, "there's no expense E9 to reclassify")
    expect_refusal(
      "12000",
      "50001",
      "expense E7: its reclassifications need the same sign as it, and can't add up to more",
    )
    expect_refusal(
      "100000",
      "90000000000000000",
      "award CORAL: its amounts are too large to add up",
    )
  })
}

test "missing invoices are named before a mistake, and an unknown award after it" with scenarios {
  twice = List.filled(2, helpers.spent("E", "2024-03-01", 1, "supplies"))
  needs = `needs books with "invoices" and "fiscal_year_starts"`
  with_tool(() => {
    for (options, books, message) in [
      ("--to-send", invoiced(twice), "expense E is listed twice"),
      ("--years --to-send", helpers.books_of(twice), "--to-send {needs}"),
      ("--years", helpers.books_of(twice), "--years {needs}"),
    ] {
      expect run_command("{options} --award Z", input: json.encode(books))
        == CommandResult { exit_code: 1, stderr: "overhead: {message}\n" }
    }
  })
}

test "a mistake in the rates is named" with scenarios {
  with_tool(() => {
    expect_refusal("2024-06-30", "2024-07-01", "two final rates for on-campus cover 2024-07-01")
    expect_refusal(
      "2025-06-30",
      "2024-06-30",
      "the final rate for on-campus from 2024-07-01 ends before it starts",
    )
    expect_refusal(
      `on-campus", "from": "2024`,
      `moon", "from": "2024`,
      "moon has a final rate, but no provisional one",
    )
  })
}

test "a reclassification has to say whether a cost leaves its subcontract" with scenarios {
  original = `"expense": "E7", "amount": 12000, "category": "equipment"`
  moved = `"expense": "E4", "category": "supplies"`
  with_tool(() => {
    expect_refusal(
      original,
      moved + each("", `, "leaves_subcontract": false`),
      `reclassification of expense E4: it was booked to subcontract reef-lab, so either name a "subcontract" or say "leaves_subcontract": true`,
    )
    expect_refusal(
      original,
      moved + `, "leaves_subcontract": true, "subcontract": "reef-lab"`,
      `reclassification of expense E4: it can't both name subcontract reef-lab and say "leaves_subcontract": true`,
    )
    input = example.replace(original, moved + `, "leaves_subcontract": true`)
    expect run_command("", input: input).stdout.contains("CORAL *  168,000.00")
  })
}

test "a mistake in a refund is named" with scenarios {
  original = `"award": "POLLEN", "date": "2024-09-02", "amount": -1200.50, "category": "supplies"`
  linked = original + `, "reverses": "E7"`
  with_tool(() => {
    for (right, wrong, message) in [
      ("E7", "E9", "E9: there's no such expense"),
      ("E7", "E8", "E8: it can't reverse itself or another refund"),
      ("-1200", "1200", "E7: its amount has to be negative"),
      ("09-02", "08-14", "E7: its date can't be earlier than the expense's"),
      ("POLLEN", "CORAL", "E7: it needs the same award as the expense"),
      ("supplies", "salaries", "E7: it needs the same category as the expense"),
      (
        `"reverses"`,
        `"subcontract": "x", "reverses"`,
        "E7: it needs the same subcontract as the expense, or none if that has none",
      ),
      ("1200", "50000", "E7: the expense's refunds can't add up to more than it"),
    ] {
      expect_refusal(original, linked.replace(right, wrong), "refund E8 of expense {message}")
    }

    expect_refusal(
      original,
      linked.replace("1200", "38000"),
      "reclassification of expense E7: the amounts that are moved can't add up to more than the expense less its refunds",
    )
    input = example.replace(original, linked).replace(`"expense": "E7"`, `"expense": "E8"`)
    expect run_command("", input: input).stderr
      == "overhead: reclassification of expense E8: it's a refund, so reclassify its expense E7 instead\n"
  })
}

test "invoices and a fiscal year are refused without each other" with scenarios {
  with_tool(() => {
    expect_refusal(
      `"expenses"`,
      `"invoices": [], "expenses"`,
      `the books have "invoices", so their rules need "fiscal_year_starts"`,
    )
    expect_refusal(
      `"first_portion"`,
      `"fiscal_year_starts": 7, "first_portion"`,
      `the rules have "fiscal_year_starts", so the books need "invoices", even if it's empty`,
    )
  })
}

test "a mistake in an invoice or the fiscal year is named" with scenarios {
  with_tool(() => {
    for (right, wrong, message) in [
      (`starts": 7`, `starts": 0`, `"rules.fiscal_year_starts": must be 1 to 12`),
      (`starts": 7`, `starts": 13`, `"rules.fiscal_year_starts": must be 1 to 12`),
      (`"I2"`, `"I1"`, "invoice I1 is listed twice"),
      (`"I2"`, `" "`, `"invoices[1].id": can't be blank`),
      (`"I2", "award": "GLACIER"`, `"I2", "award": "ICE"`, "invoice I2: there's no award ICE"),
      (`year": 2023`, `year": 2023.5`, `"invoices[2].fiscal_year": must be a whole number`),
    ] {
      expect run_command("", input: invoiced_example().replace(right, wrong))
        == CommandResult { exit_code: 1, stderr: "overhead: {message}\n" }
    }
  })
}

test "an invoice may share an expense's id" with scenarios {
  with_tool(() => {
    expect run_command("", input: invoiced_example().replace(`"I1"`, `"E1"`)).exit_code == 0
  })
}

test "a value that would have to be skipped or rounded is refused" with scenarios {
  with_tool(() => {
    expect_refusal(
      "reclassifications",
      "reclasifications",
      "line 34: reclasifications isn't allowed here. Did you mean reclassifications?",
    )
    expect_refusal(
      "1200.50",
      "1200.505",
      `"expenses[7].amount": must have at most 2 digits after the point`,
    )
    expect_refusal("55.5", "-55.5", `"final_rates[0].percent": must be at least 0`)
    expect_refusal("153000", "-1", `"awards[1].ceiling": must be at least 0`)
    expect_refusal(
      "2024-02-12",
      "2024-02-30",
      `"expenses[1].date": must be a date, such as 2026-01-02`,
    )
    expect_refusal(
      `"subcontract": "reef-lab"`,
      `"subcontract": ""`,
      `"expenses[2].subcontract": can't be blank`,
    )
    expect_refusal(`"tuition"`, `"supplies"`, `"rules.categories.*, line 7": appears twice`)
  })
}

test "totals that don't fit are refused" with scenarios {
  with_tool(() => {
    expect_refusal(
      `"ceiling": `,
      `"ceiling": 50000000000`,
      "the awards' amounts are too large to add up",
    )
  })
}

test "a total of invoices that doesn't fit is refused" {
  bills: List<(Int, Money)> = [(2024, 50_000_000_000_000_000)]
  var books = invoiced(each_march([2024], 1) + [spent_by_b("2024-03-01", 1)], bills)
  books.awards.push(Award { ..books.awards[0], id: "B" })
  books = with_invoices(books, bills, award: "B")
  options = each(Options {}, Options { years: true }, Options { to_send: true })
  expect output_for(json.encode(books).bytes, options) fails report.TotalTooLarge {}
}

// ---- Damaged input ----

// Changes one byte of the example, or cuts it off there.
test "damaged input doesn't crash or hang the program" (position: u16, new_byte: u8?) {
  var input = copy example.bytes
  index = Int(position) % input.size
  if new_byte is some(byte) { input[index] = byte } else { input.truncate(index) }
  _ = tasks.isolated(
    limits: tasks.Limits { cpu: :total(1s), memory: 1 << 28 },
    () => (output_for(input, Options {}).stdout catch e { "{e}" }).size,
  )
}

test "damaged invoices don't crash the table of years" (position: u16, new_byte: u8) {
  var input = invoiced_example().into_bytes()
  input[Int(position) % input.size] = new_byte
  _ = output_for(input, Options { years: true }).stdout catch e { "{e}" }
}

test "damaged invoices don't crash the list to send" (position: u16, new_byte: u8) {
  var input = invoiced_example().into_bytes()
  input[Int(position) % input.size] = new_byte
  _ = output_for(input, Options { to_send: true }).stdout catch e { "{e}" }
}

// ---- README.md's examples ----

const readme: Str = embed "../README.md"
const first_year: Str = embed "../examples/first-year.json"
const first_year_sent: Str = embed "../examples/first-year-sent.json"
const second_year: Str = embed "../examples/second-year.json"

// Returns README.md's first example of JSON after these words.
fn json_after(words: Str) -> Str {
  rest = readme.cut_text(words).1 else panic("README.md has the words")
  block = rest.cut_text("```json\n").1 else panic("an example follows them")
  block.cut('\n').0
}

test "README.md's yearly job enters the example's rate, and then the line that's listed" {
  expect first_year.contains(json_after("**1. "))
  expect first_year_sent.replace(",\n    " + json_after("**3. "), "") == first_year

  sent = json.decode_strict<Books>(first_year_sent).invoices?.last() else panic("it has invoices")
  expect overhead.to_send(overhead.finalize(json.decode_strict<Books>(first_year)))
    == [overhead.Draft { award: sent.award, fiscal_year: sent.fiscal_year, amount: sent.amount }]

  table = output_for(first_year_sent.bytes, Options { to_send: true }).stdout
  expect readme.contains("first-year-sent.json --to-send\n\n```text\n{table}```")
}

test "README.md shows the example's summary" {
  expect readme.contains("```text\n{output_for(example.bytes, Options {}).stdout}```")
}

test "README.md shows what the two yearly runs print" {
  options = each(Options { years: true }, Options { to_send: true })
  table = output_for(each(first_year, second_year).bytes, options).stdout
  expect readme.contains("```text\n{table}```")
}

test "README.md shows what's held back" {
  var books = helpers.invoiced_ahead()
  books.awards[0].ceiling = 232_000
  tables = output_for(json.encode(books).bytes, Options { to_send: true }).stdout
  expect readme.contains("```text\n{tables}```")
}
