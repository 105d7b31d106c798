// Each horse's work on each day of the week that's on show.
import fields
import locale
import time { Date }
import extra/data_table { Column, Query, column }
import ../rules/week { DayWork, week_of, work_in_week }
import ../rules/yard { Coat, HorseId }
import ../state
import ../state/calendar
import ../state/store
import ./day_heading { WeekArrows }
import ./portrait { Portrait }

data Row { id: HorseId, name: Text, coat: Coat, days: List<DayWork>, limit: Int? }
Row is fields.Fields

fn field_for(date: Date) -> Text { "day{date.weekday()}" }

fn day_label(date: Date) -> Text { "{locale.date(date, style: :short_weekday)} {date.day}" }

fn columns_for(week: [Date]) -> List<Column> {
  [column("name", "Horse", sortable: false)]
    + week.map(date => column(field_for(date), day_label(date), has_data: false))
    + [column("total", "Total", has_data: false), column("limit", "Limit", sortable: false)]
}

pub view WeekScreen(on.open_day: Date) {
  live week = week_of(calendar.date)
  live work = work_in_week(store.school, calendar.date, calendar.now)
  live rows = state.horses_by_name.map(((id, horse)) => Row {
    id,
    name: horse.name,
    coat: horse.coat,
    days: @work[id],
    limit: horse.seven_day_limit,
  })

  live columns = columns_for(@week)
  live one_page = Query { page_size: max(1, @rows.size) }
  live table = data_table.table(@rows, row => "{Int(row.id)}", @columns, query: @one_page)

  <div class="stack">
    <header class="row">
      <hgroup>
        <h1>"Week of {locale.date(@week[0], style: :long)}"</h1>
        <p>"Each horse's points, done and planned. Choose a day to open its board."</p>
      </hgroup>
      <nav class="end" aria-label="Weeks">
        <WeekArrows>
          <button disabled={@week.has(calendar.today)} on.click={calendar.show_day(calendar.today)}>
            "This week"
          </button>
        </WeekArrows>
      </nav>
    </header>
    <div class="card week">
      <data_table.Table
        table={@table}
        label="The week's work"
        empty="There are no horses yet."
        cards={false}
      >
        view header(index, column) {
          if @week.first_where(date => field_for(date) == column.field) is some(date) {
            <th scope="col" class="day">
              <button
                class="plain"
                aria-label="Open {locale.date(date, style: :full)}"
                aria-current={if date == calendar.today { "date" }}
                on.click={on.open_day(date)}
              >
                {column.label}
              </button>
            </th>
          } else {
            <data_table.Header table={@table} index={index} column={column}/>
          }
        }
        view cell(row, field) {
          match field {
            "name" => <span class="horse"><Portrait coat={row.coat}/><b>{row.name}</b></span>
            "total" => <Total row={row}/>
            "limit" => <span class="limit">
              if row.limit is some(limit) {
                <span class="narrow">"Limit "</span>"{limit}"
              } else {
                "No limit"
              }
            </span>
            else => if row.days.first_where(day => field_for(day.date) == field) is some(day) {
              <DayCell day={day} on.open={on.open_day(day.date)}/>
            }
          }
        }
      </data_table.Table>
    </div>
  </div>
}

view Total(row: Row) {
  total = row.days.sum(day => day.points())

  <span class="total" class.danger={row.limit is some(limit) and total > limit}>
    <span class="narrow">"Total "</span><b>"{total}"</b>
  </span>
}

// The keyboard opens a day by its heading, and so needn't stop at every horse.
view DayCell(day: DayWork, on.open) {
  <button
    class="plain work"
    class.done={day.done > 0}
    class.planned={day.planned > 0}
    tabindex="-1"
    on.click={on.open()}
  >
    <small class="narrow">{locale.date(day.date, style: :short_weekday)}</small>
    <b class.muted={day.points() == 0}>"{day.points()}"</b>
    if day.done > 0 and day.planned > 0 {
      <small>"{day.done} done"</small><small>"{day.planned} planned"</small>
    } else if day.done > 0 {
      <small>"done"</small>
    } else if day.planned > 0 {
      <small>"planned"</small>
    }
    if day.is_day_off { <small class="off">"Day off"</small> }
    if day.is_lame { <small class="danger">"Lame"</small> }
  </button>
}
