// The log: a field worker's own interviews, or all of them for a coordinator.
import icons { Icon }
import locale
import extra/data_table { Column, DataTable, FilterOption, Query }
import ../../share/places
import ../../share/survey { Answer, Asker }
import ../../src/account
import ../../src/interview_log { LogRow }
import ../../src/villages { ListedVillage }
import ./badges { AnswerBadge, AskerLabel }
import ./layout { Shell }
import ./wording

view InterviewsScreen(
  edit search: Text = "",
  edit filter: Text = "",
  edit sort: Text = "",
  edit page: Int = 1,
  edit page_size: Int = 25,
) at "/interviews" in Shell {
  live me = await Server.account.me()
  live villages = await Server.villages.list()
  live query = query_of(@search, @filter, @sort, @page, @page_size)

  // Stet runs an awaited query before the view exists, so this one can't be given `@query`.
  live found = await Server.interview_log.page(query_of(@search, @filter, @sort, @page, @page_size))
  live columns = log_columns(@villages, @me.is_coordinator)
  live table = data_table.table(
    @found.rows,
    row => row.id,
    @columns,
    @query,
    default_sort: "-date",
    server_total: @found.total,
    is_loading: @found.query != @query,
    on.query: (@search, @filter, @sort, @page, @page_size) = value.parts(),
  )
  live heading = if @me.is_coordinator { "All interviews" } else { "Your interviews" }

  <title>{@heading}</title>
  <header>
    <hgroup>
      <h1>{@heading}</h1>
      if @me.is_coordinator {
        <p>"Only the person who entered an interview can change it."</p>
      } else {
        <p>"Only you and the coordinators can read these."</p>
      }
    </hgroup>
    <a class="button primary" href="/record"><Icon name={icons.plus}/>"New interview"</a>
  </header>
  <DataTable table={@table} label={@heading} empty="No interviews yet." cell={Cell}/>
}

fn query_of(search: Str, filter: Str, sort: Str, page: Int, page_size: Int) -> Query {
  Query { search, filter, sort, page, page_size }
}

fn log_columns(villages: [ListedVillage], shows_workers: Bool) -> List<Column> {
  names =
    villages.map(it => FilterOption { value: it.id, label: places.full_name(it.name, it.district) })
  askers = Asker.all.map(it => FilterOption { value: it.name, label: wording.asker(it) })
  answers = Answer.all.map(it => FilterOption { value: it.name, label: wording.answer(it).english })
  columns: List<Column> = [
    data_table.column("village", "Village", options: names),
    data_table.column("date", "Date"),
    data_table.column("worker", "Worker"),
    data_table.column("counts_as", "Counts as", options: askers),
    data_table.column("enough", "Enough", options: answers),
    data_table.column("fair", "Fair", options: answers),
    data_table.column("needs", "Still needs", sortable: false, cell_class: "wrap"),
    data_table.actions_column("Correct"),
  ]

  columns.filter(column => shows_workers or column.field != "worker")
}

view Cell(row: LogRow, field: Text) {
  match field {
    "village" => "{places.full_name(row.village, row.district)}"
    "date" => "{locale.date(row.date)}"
    "worker" => "{row.worker}"
    "counts_as" => <AskerLabel asker={row.counts_as}/>
    "enough" => <AnswerBadge answer={row.enough}/>
    "fair" => <AnswerBadge answer={row.fair}/>
    "needs" => "{row.needs.map(need => copy wording.need(need).english).join(", ")}"
    else => if row.is_mine { <CorrectLink row={row}/> }
  }
}

view CorrectLink(row: LogRow) {
  <a
    class="button ghost icon small"
    href="/interviews/{row.id}"
    aria-label="Correct the interview in {row.village}"
  >
    <Icon name={icons.pencil}/>
  </a>
}
