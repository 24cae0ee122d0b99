// Long lists are shown a page at a time, so that an edit has little to redraw. A printout has all.
import extra/data_table { Query }
import extra/data_table/pagination { Pagination }
import ../customer_file { max_customers }
import ../viewing

pub const usual_page_size = 50

// A table can't be told to show all of its rows, only how many. Each has at most a row for every
// customer, so a page of this size holds them all.
const every_row = max_customers

// `items` draws those from `from` up to `until`.
pub view Paged(
  count: Size,
  label: Str,
  page_size: Size = usual_page_size,
  items: view(Size, Size),
) {
  var chosen = 1
  live page_count = if viewing.is_printing { 1 } else { max(1, count.ceil_div(page_size)) }

  // An edit can shorten the list.
  live page = min(@chosen, @page_count)

  items((@page - 1) * page_size, if @page == @page_count { count } else { @page * page_size })
  if @page_count > 1 {
    <Pagination
      class="pages"
      label={label}
      page={@page}
      page_count={@page_count}
      on.change={@chosen = value}
    />
  }
}

// The same, for a table.
pub fn whole_if_printing(query: Query) -> Query {
  if viewing.is_printing { Query { ..query, page: 1, page_size: every_row } } else { query }
}
