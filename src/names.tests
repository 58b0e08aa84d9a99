// When two names or invoice numbers are the same, and so are refused as listed twice.
import ./employee { Employee }
import ./outcomes { complaint, statement_or_refusal }
import ./samples { ana, certificate, dates, days, rigger }
import ./wage { Multiplier, Overtime, Wage }

fn named(name: Str) -> Employee { Employee { ..ana([]), name } }

test "nobody and no invoice is listed twice, however it's capitalized" {
  expect complaint([ana([]), named("ANA")], []) == "ANA: is listed twice"
  expect complaint([], [rigger("Riggers"), rigger("Riggers")]) == "Riggers: is listed twice"
  expect complaint([], [rigger("Riggers", ["a1", "b", "A1"])])
    == "Riggers: invoice A1 is listed twice"
}

test "nobody and no invoice is listed twice, however it's spaced" {
  gap = each("  ", "\t", "\u{a0}", "\u{202f}", "\u{3000}", "\r\n", " \u{a0}\t")
  name = each("a{gap}b c", "A B{gap}C", "{gap}A{gap}B{gap}C{gap}")
  expect complaint([named("A B C"), named(name)], []) == "{name}: is listed twice"
  expect complaint([], [rigger(name), rigger("A B C")]) == "A B C: is listed twice"
  expect complaint([], [rigger("Riggers", ["A B C", name])])
    == "Riggers: invoice {name} is listed twice"
}

test "a certificate under a name with two spaces isn't taken for another subcontractor's" {
  invoiced = rigger("Granite Rigging", ["G 17"])
  insured = rigger("Granite  Rigging", [], [certificate(days(1, 365))])
  expect complaint([], [invoiced, insured]) == "Granite  Rigging: is listed twice"
  expect complaint([], [rigger("Riggers", ["G 17", "G\u{a0}17"])])
    == "Riggers: invoice G\u{a0}17 is listed twice"
}

test "a space still tells two names or invoices apart" {
  names: List<Text> = ["ABC", "A BC", "AB C"]
  employees = names.map(name => named(name))
  expect complaint(employees, names.map(name => rigger(name, names))) is none
}

// The ways to type what a reader sees as one character. No two rows look the same.
const spellings: List<List<Text>> = [
  ["i", "I", "ı", "İ", "I\u{307}", "i\u{307}"],
  ["í", "Í", "ı\u{301}", "İ\u{301}"],
  ["ị", "Ị", "ı\u{323}", "İ\u{323}"],
  ["e", "E"],
  ["é", "É", "e\u{301}", "e\u{200d}\u{301}"],
  ["z", "Z"],
  ["ż", "Ż", "z\u{307}"],
  ["-", "\u{2010}", "\u{2011}", "\u{2012}", "\u{2013}", "\u{2014}", "\u{2015}", "\u{2212}"],
  ["'", "\u{2018}", "\u{2019}"],
  ["\u{2016}"],
  ["\u{201a}"],
  ["a b", "A\u{a0}B", "a \u{200b} b"],
  ["ab", "A\u{200b}B"],
]

// Whether the two are refused as employees, as subcontractors and as invoice numbers.
fn refusals(first: Str, second: Str) -> List<Bool> {
  names: List<Text> = [first, second]
  [
    complaint(names.map(name => named(name)), []) == "{second}: is listed twice",
    complaint([], names.map(name => rigger(name))) == "{second}: is listed twice",
    complaint([], [rigger("Riggers", names)]) == "Riggers: invoice {second} is listed twice",
  ]
}

test "two spellings are one name just if they look the same" {
  for i, firsts in spellings {
    for j, seconds in spellings {
      for first in firsts {
        for second in seconds { expect refusals(first, second) == List.filled(3, i == j) }
      }
    }
  }
}

const invisibles: List<Text> = ["", "\u{ad}", "\u{200b}", "\u{2060}", "\u{fe0f}", "\u{e0020}"]

// Which spelling of a character is used, and what's hidden before it.
data Typing { spelling: u8, invisible: u8 }

fn Typing.of_row(self, row: u8) -> Text {
  choices = spellings[Int(row) % spellings.size]
  invisibles[Int(@invisible) % invisibles.size] + choices[Int(@spelling) % choices.size]
}

test "a name is listed twice however each of its characters is typed" (
  name: List<(u8, Typing, Typing)>,
) {
  first = name.map(((row, typing, _)) => typing.of_row(row)).join("")
  second = name.map(((row, _, typing)) => typing.of_row(row)).join("")
  expect refusals(first, second) == [true, true, true]
}

test "no invisible character tells two names apart, wherever it is" {
  ranges = unicode.property_ranges("Default_Ignorable_Code_Point") else panic("Unicode has that")
  for range in ranges.chunks(2) {
    for code in range[0]..=range[1] {
      hidden = Char.of(u32(code)) else panic("it's a character")
      expect refusals("A BC", "{hidden} A {hidden} B{hidden}C {hidden}") == [true, true, true]
    }
  }
}

// All of their pay is 1,500.00 of overtime.
fn on_overtime(name: Str, multiplier: Multiplier) -> Employee {
  overtime = [Overtime { pay: 1500, multiplier }]
  wage = Wage { period: dates("2026-06-01", "2026-06-07"), regular: 0, overtime }
  Employee { name, classes: Set.of(["rope"]), wages: [wage] }
}

test "a multiplier of 5 is accepted, and an accent tells two names apart" {
  expect statement_or_refusal([on_overtime("Jose", 5), on_overtime("José", 1.5)]) == """
    Premium audit for 2026-01-01 to 2026-12-31

    Pay
      rope: Rope                  1,300.00
      Excluded: overtime premium  1,700.00
      Total                       3,000.00

    Premium
      rope: 1,300.00 at 18.5 per 100   240.50
      Audited premium                  240.50
      Estimated premium, already paid  500.00
      Refund                           259.50

    """
}

test "a Turkish name that's repeated in capitals is refused" {
  subcontractors = [rigger("Yılmaz Rigging", ["1"]), rigger("YILMAZ RIGGING", ["1"])]
  expect statement_or_refusal([], subcontractors) == "YILMAZ RIGGING: is listed twice"
}

test "an invoice that's repeated with lookalike and invisible characters is refused" {
  again = "O\u{2019}Neil \u{200b} G\u{2011}17"
  expect statement_or_refusal([], [rigger("Granite", ["O'Neil G-17", again])])
    == "Granite: invoice {again} is listed twice"
}
