// The findings as a spreadsheet, for a report or a coordination meeting. It has no single
// interview, and leaves a percentage or a gap blank wherever the page would leave it out.
import csv
import server/backend { Staff }
import server/http { Request }
import server/sheets
import server/verbs { Verbs }
import ../share/survey { Question }
import ./access
import ./findings { VillageFinding }
import ./state { database }
import ./villages

pub fn add_route(edit router: backend.Router) {
  router.read(
    "GET /findings.csv",
    (staff: Staff, request: Request) => database.read(request, db => {
      viewer = access.staff_viewer(staff)
      var sheet = csv.Writer.for_people(',', [:words, :words, :words])
      sheet.write_row(headings)
      for village in villages.by_name(db) {
        sheet.write_row(cells(findings.finding_for(db, viewer, village)))
      }

      sheets.download("findings.csv", sheet)
    }),
  )
}

const headings: List<Text> = [
  "Village",
  "District",
  "Finding",
  "Interviews by distributors",
  "Independent interviews",
  "Enough: % yes to distributors",
  "Enough: % yes to independent listeners",
  "Enough: gap",
  "Fair: % yes to distributors",
  "Fair: % yes to independent listeners",
  "Fair: gap",
]

fn cells(found: VillageFinding) -> List<Text> {
  VillageFinding { village, comparison } = found
  var row: List<Text> = [
    village.name,
    village.district,
    comparison.finding.title(),
    "{comparison.distributors.interviews}",
    "{comparison.independent.interviews}",
  ]

  for question in Question.all {
    row.push(or_blank(comparison.distributors.percent_yes(question)))
    row.push(or_blank(comparison.independent.percent_yes(question)))
    row.push(or_blank(comparison.gap?.on(question)))
  }

  row
}

fn or_blank(figure: Int?) -> Text {
  if figure is some(number) { "{number}" } else { "" }
}
