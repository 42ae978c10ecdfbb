// The marks that keep a spreadsheet from running or converting a name in CSV.
import csv
import server/scenarios
import ../layout { Name }
import ../main { with_server }
import ../ring { Mapping }
import ../samples { add, drop, through }
import ./calls { a_to_c, cells, maps_of, push, push_all }
import ./setup { set_up_metro, with_unchanged_ring }

with scenarios

test "a spreadsheet neither runs nor converts a circuit's name" {
  with_server(() => {
    admin = set_up_metro()
    (circuit, cell) = each(("=1+1", "'=1+1"), ("007", "'007"), (`a,"b"`, `a,"b"`))
    expect push_all(admin, a_to_c(circuit, 7)).status() == 204
    expect csv.rows(admin.get("/rings/metro/export.csv").body, ',')[1][2] == cell

    trace = admin.get("/rings/metro/trace.csv?circuit={circuit.percent_encode()}")
    expect csv.rows(trace.body, ',')[1][0] == cell
  })
}

test "what could begin a formula after a semicolon is marked there, and JSON has it exactly" {
  with_unchanged_ring(admin => {
    expect cells(admin, "export.csv") == [
      "a|add|ops;'@hq|east|||b|1",
      "b|through|ops;'@hq|east|a|1|c|1",
      "c|drop|ops;'@hq|east|b|1||",
    ]

    expect cells(admin, "circuits.csv") == ["ops;'@hq|east|a|c|2|0"]
    expect cells(admin, "trace.csv?circuit=ops%3B%40hq")
      == ["ops;'@hq|east|1|a|b|1", "ops;'@hq|east|2|b|c|1"]

    export = admin.get("/rings/metro/export")
    for at in 0..3 {
      expect export.text_at("nodes.{at}.mappings.0.circuit") == "ops;@hq"
    }

    expect admin.get("/rings/metro/trace?circuit=ops%3B%40hq").text_at("circuit") == "ops;@hq"
  })
}

test "a spreadsheet doesn't convert a node's name in any column, and JSON has it exactly" {
  with_server(() => {
    admin = set_up_metro(["007", "1E5", "3-4"])
    maps: List<(Str, List<Mapping>)> = [
      ("007", [add("x", :west, 1)]),
      ("1E5", [drop("x", :west, 2)]),
      ("3-4", [through("x", :west, 1, 2)]),
    ]

    expect push_all(admin, maps).status() == 204
    expect cells(admin, "export.csv") == [
      "'007|add|x|west|||'3-4|1",
      "'1E5|drop|x|west|'3-4|2||",
      "'3-4|through|x|west|'007|1|'1E5|2",
    ]

    expect cells(admin, "trace.csv?circuit=x") == ["x|west|1|'007|'3-4|1", "x|west|2|'3-4|'1E5|2"]
    expect admin.get("/rings/metro/export").body
      == `{"name":"metro","slots":63,` + maps_of(maps)[1..]
    expect admin.get("/rings/metro/trace?circuit=x").json_at("hops")
      == `[{"from":"007","to":"3-4","slot":1},{"from":"3-4","to":"1E5","slot":2}]`
  })
}

test "a spreadsheet doesn't turn the node MAR1 or the circuit jan-1 into a date" {
  with_server(() => {
    admin = set_up_metro(["MAR1", "LYO1"])
    expect push(admin, "LYO1", [drop("jan-1", :east, 1)]).status() == 204
    expect push(admin, "MAR1", [add("jan-1", :east, 1)]).status() == 204
    expect cells(admin, "export.csv")
      == ["'MAR1|add|'jan-1|east|||LYO1|1", "LYO1|drop|'jan-1|east|'MAR1|1||"]
  })
}

// Checks each cell of the CSV files, for a circuit between two nodes. `mark` is what should come
// before `node` and `circuit`, wherever they are.
fn expect_in_sheets(node: Str, circuit: Str, mark: Str) {
  admin = set_up_metro([node, "b"])
  expect push_all(admin, [
    (node, [add(circuit, :east, 1), drop("back", :east, 2)]),
    ("b", [drop(circuit, :east, 1), add("back", :east, 2)]),
  ]).status() == 204

  (shown_node, shown_circuit) = (mark + node, mark + circuit)
  expect cells(admin, "export.csv") == [
    "{shown_node}|add|{shown_circuit}|east|||b|1",
    "{shown_node}|drop|back|east|b|2||",
    "b|drop|{shown_circuit}|east|{shown_node}|1||",
    "b|add|back|east|||{shown_node}|2",
  ]

  expect cells(admin, "trace.csv?circuit={circuit.percent_encode()}")
    == ["{shown_circuit}|east|1|{shown_node}|b|1"]
  expect cells(admin, "trace.csv?circuit=back") == ["back|east|1|b|{shown_node}|2"]

  listed = cells(admin, "circuits.csv")
  expect listed.has("{shown_circuit}|east|{shown_node}|b|1|0")
    and listed.has("back|east|b|{shown_node}|1|0")
  expect cells(admin, "spans.csv")[..2]
    == ["{shown_node}|b|east|1|0|62", "b|{shown_node}|east|1|0|62"]
}

test "a name that a spreadsheet shows unchanged has no mark" {
  (node, circuit) = each(
    ("LYO1", "bank-1"),
    ("a1", "101/T1"),
    ("AM1", "pm-2"),
    ("1a", "p 2"),
    ("MARS1", "market 12"),
    ("ma1", "1 Marköbel"),
    ("may", "MAR1-LYO1"),
    ("12", "12"),
  )

  with_server(() => expect_in_sheets(node, circuit, mark: ""))
}

// The ways to write a date or a time. M is a month, D a day, H an hour, and _ is a gap.
table DateShape | pattern: Str {
  month_day     | "M_D"
  day_month     | "D_M"
  month_year    | "M_2027"
  day_first     | "D_M_27"
  year_first    | "2027_M_D"
  in_words      | "M D, 2027"
  in_figures    | "2027-01-D"
  iso           | "2027-01-07TH:30:00"
  with_time     | "D M 2027 H:30 pm"
  hour          | "Ham"
  spaced_hour   | "H pm"
  short_hour    | "H a"
  short_minutes | "H:30p"
}

table Gap | text: Str {
  absent  | ""
  dash    | "-"
  space   | " "
  slash   | "/"
  dot     | "."
}

type Case = upper | lower | mixed
type OneTo12 = Int where 1 <= it <= 12
type Day = Int where 1 <= it <= 31
type MonthLetters = Int where 3 <= it <= 9

data DateLike {
  shape: DateShape,
  month: OneTo12,
  letters: MonthLetters,
  day: Day,
  hour: OneTo12,
  gap: Gap,
  case: Case,
}

fn DateLike.spelled(self) -> Text {
  months = "January February March April May June July August September October November December"
  text = @shape.pattern
    .replace("D", "{@day}")
    .replace("H", "{@hour}")
    .replace("_", @gap.text)
    .replace("M", months.words().list()[@month - 1].first_bytes(@letters))
  match @case {
    :upper => text.upper_ascii()
    :lower => text.lower_ascii()
    :mixed => text
  }
}

test "a name that's written like a date or a time is marked in every cell" (date: DateLike) {
  set_time_limit(120s)
  name = date.spelled()
  node = if Name.of(name) is none { "007" } else { name[..] }
  with_server(() => expect_in_sheets(node, name, mark: "'"))
}
