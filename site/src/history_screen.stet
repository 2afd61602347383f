// Everything that has been done to a sequence, newest first.
import locale
import extra/data_table
import extra/data_table { FilterOption, Query }
import ../../src/history { Deed }
import ./sequence_layout { SequenceLayout }

pub table deed_words(deed: Deed) -> Str {
  :started          => "Started"
  :described        => "Edited details"
  :archived         => "Archived"
  :restored         => "Restored"
  :added            => "Added"
  :reworded         => "Reworded"
  :made_rest        => "Made the rest state"
  :removed          => "Removed"
  :proposed         => "Proposed"
  :revised          => "Edited a proposal"
  :withdrew         => "Withdrew a proposal"
  :agreed           => "Agreed"
  :objected         => "Objected"
  :lifted           => "Lifted an objection"
  :dismissed        => "Dismissed a proposal"
  :took_back        => "Took back an agreement"
  :commented        => "Commented"
  :requested        => "Requested a release"
  :withdrew_request => "Withdrew a request"
  :declined         => "Declined a request"
  :lapsed           => "Made a request lapse"
  :signed           => "Signed a release"
}

view HistoryScreen(
  id: Text,
  edit search: Text = "",
  edit filter: Text = "",
  edit sort: Text = "",
  edit page: Int = 1,
  edit page_size: Int = 25,
) at "/sequences/{id}/history" in SequenceLayout {
  // An awaited query runs before the view exists, so it can only use the view's parameters. That's
  // why this can't be given `@query`, which the table needs too. Keep the two the same.
  live found = await Server.history.search(id, Query {
    search: @search,
    filter: @filter,
    sort: @sort,
    page: @page,
    page_size: @page_size,
  })

  live query = Query {
    search: @search,
    filter: @filter,
    sort: @sort,
    page: @page,
    page_size: @page_size,
  }

  live deeds = Deed.all.map(deed => FilterOption { value: deed.name, label: deed_words(deed) })
  live columns = [
    data_table.column("subject", "About", sortable: false, cell_class: "wrap"),
    data_table.column("deed", "What", sortable: false, options: @deeds),
    data_table.column("detail", "Detail", sortable: false, cell_class: "wrap"),
    data_table.column("actor", "Who", sortable: false),
    data_table.column("at", "When", sortable: false),
  ]
  live table = data_table.table(
    @found.rows,
    line => line.id,
    @columns,
    @query,
    server_total: @found.total,
    is_loading: @found.query != @query,
    on.query: (@search, @filter, @sort, @page, @page_size) = value.parts(),
  )

  <data_table.DataTable table={@table} label="History">
    view cell(line, field) {
      match field {
        "deed" => "{deed_words(line.deed)}"
        "at" => <span class="muted">{locale.date_time(line.at)}</span>
        else => "{@table.cell_text(line, field)}"
      }
    }
  </data_table.DataTable>
}
