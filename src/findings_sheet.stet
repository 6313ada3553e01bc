// The findings as a spreadsheet, for a report or a coordination meeting. It has no single
// interview, and leaves a percentage or a gap blank wherever the page would leave it out.
import csv
import server/backend { Staff }
import server/http { Request }
import server/sheets
import server/verbs { Verbs }
import ../share/comparison { Comparison }
import ../share/survey { Question }
import ./access { Viewer }
import ./findings { VillageFinding }
import ./state { database, State }

pub fn add_route(edit router: backend.Router) {
  router.read(
    "GET /findings.csv",
    (staff: Staff, request: Request) => database.read(request, db => {
      var sheet = csv.Writer.for_people(',', [:words, :words, :words])
      sheet.write_row(headings)
      for row in rows(db, access.staff_viewer(staff)) { sheet.write_row(row) }
      sheets.download("findings.csv", sheet)
    }),
  )
}

const headings: List<Text> = [
  "Village",
  "District",
  "Finding",
  "Interviews by distributors",
  "Independent interviews",
  "Enough: % yes to distributors",
  "Enough: % yes to independent listeners",
  "Enough: gap",
  "Fair: % yes to distributors",
  "Fair: % yes to independent listeners",
  "Fair: gap",
  "Latest delivery",
]

fn rows(db: State, viewer: Viewer) -> List<List<Text>> {
  proved require viewer.is_coordinator
  spec all_found = findings.for_every_village(db, viewer)
  claim result.size == all_found.size and every i, row in result { shows(row, all_found[i]) }

  findings.for_every_village(db, viewer).map(cells)
}

fn cells(found: VillageFinding) -> List<Text> {
  claim shows(result, found)
  claim (result[2] == "Satisfied") == (found.comparison.finding is :satisfied)

  VillageFinding { village, comparison, .. } = found
  var row: List<Text> = [
    village.name,
    village.district,
    comparison.finding.title(),
    "{comparison.distributors.interviews}",
    "{comparison.independent.interviews}",
  ]

  for question in Question.all {
    row.push(or_blank(comparison.distributors.percent_yes(question)))
    row.push(or_blank(comparison.independent.percent_yes(question)))
    row.push(or_blank(comparison.gap?.on(question)))
  }

  row.push(if village.latest_delivery is some(day) { "{day}" } else { "" })
  row
}

fn or_blank(figure: Int?) -> Text {
  if figure is some(number) { "{number}" } else { "" }
}

// ## What the claims mean

spec fn shows(row: [Text], found: VillageFinding) -> Bool {
  Comparison { distributors, independent, gap, finding } = found.comparison
  row.size == 12
    and row[0] == found.village.name
    and row[1] == found.village.district
    and row[2] == finding.title()
    and holds(row[3], distributors.interviews)
    and holds(row[4], independent.interviews)
    and holds(row[5], distributors.percent_yes(:enough))
    and holds(row[6], independent.percent_yes(:enough))
    and holds(row[7], gap?.enough)
    and holds(row[8], distributors.percent_yes(:fair))
    and holds(row[9], independent.percent_yes(:fair))
    and holds(row[10], gap?.fair)
    and if found.village.latest_delivery is some(day) {
      row[11] == "{day}"
    } else {
      row[11].is_empty()
    }
}

spec fn holds(cell: Str, figure: Int?) -> Bool {
  if figure is none { cell.is_empty() } else { cell.to_int() == figure }
}
