// The list for the yard. It's the only thing that prints, whichever screen is open.
import icons { Icon }
import locale
import extra/data_table { Query, column }
import ../rules/yard_list { Round, Sheet, from_tack_room, to_tack_room }

const columns = [
  column("horse", "Horse", sortable: false, cell_class: "wrap"),
  column("saddle", "Saddle", sortable: false, cell_class: "wrap"),
  column("source", "Where it is", sortable: false, cell_class: "wrap"),
  column("rider", "Rider", sortable: false, cell_class: "wrap"),
  column("afterwards", "Afterwards", sortable: false, cell_class: "wrap"),
]

pub view PrintBar() {
  <div class="row print-bar">
    <p class="muted">"This is what prints, from any screen. Riders' weights are never on it."</p>
    <button class="primary end" on.click={Window.print()}>
      <Icon name={icons.printer}/>"Print"
    </button>
  </div>
}

pub view YardSheet(sheet: Sheet, is_out_of_date: Bool) {
  <article class="yard-sheet">
    <header><h1>"Yard list"</h1><p>{locale.date(sheet.date, style: :full)}</p></header>
    if is_out_of_date {
      <p>
        <strong class="danger">
          "This list is out of date. Another tab has changed the school."
        </strong>
      </p>
    }
    if not sheet.lame.is_empty() {
      <p>
        <strong class="danger">"Lame, and not to be ridden: {locale.list(sheet.lame)}."</strong>
      </p>
    }
    for round in sheet.rounds { <RoundSection round={round}/> }
    if sheet.rounds.is_empty() { <p>"There's nothing to saddle on this day."</p> }
  </article>
}

view RoundSection(round: Round) {
  // Paper has no button for the next page, so one page holds every row.
  live query = Query { page_size: round.jobs.size + 1 }
  live table =
    data_table.table(round.jobs, job => "{job.horse}, {job.rider}", columns, query: @query)

  <section class="round">
    <h2>"Saddle at {round.saddle_at} "<small>{round.heading}</small></h2>
    if not round.jobs.is_empty() {
      <data_table.Table table={@table} label={round.heading}>
        view cell(job, field) {
          match field {
            "horse" => <b class="to-tick">{job.horse}</b>
            "source" if job.source != from_tack_room => <mark>{job.source}</mark>
            "afterwards" if job.afterwards != to_tack_room => <mark>{job.afterwards}</mark>
            else => "{@table.cell_text(job, field)}"
          }
        }
      </data_table.Table>
    }
    if not round.waiting.is_empty() {
      <p class="warning">"No horse yet for {locale.list(round.waiting)}."</p>
    } else if round.jobs.is_empty() {
      <p class="muted">"Nobody is riding."</p>
    }
  </section>
}
