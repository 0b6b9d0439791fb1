// Searching and paging the lists of containers that are too long to send whole.
import text_search
import extra/data_table { Query, ServerPage }
import ./state { State }
import ./summaries { name_of }

// One page of the containers among `numbers` that match the search, in the order given. Only that
// page's rows are built.
pub fn page_of<T: Owned>(
  db: State,
  take numbers: List<Int>,
  query: Query,
  row_of: fn(Int) -> T,
) -> ServerPage<T> {
  words = query.search_words()
  numbers.retain(number => has_words(db, number, words))
  page = query.page_of(numbers)
  ServerPage { rows: page.rows.map(number => row_of(number)), total: page.total, query: page.query }
}

// Whether each word of a search is in a container's number, name or supplier.
fn has_words(db: State, number: Int, words: [Text]) -> Bool {
  if words.is_empty() { return true }
  container = db.container(number)
  text = "#{number} {name_of(db, container)} {container.delivery()?.supplier else ""}"
  words.all(word => text_search.contains(text, word))
}
