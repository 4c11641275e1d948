// What goes around a list that comes a page at a time.
import web

// Each list's words, and the parameter of its screen's address that has its cursor.
pub table PagedList | parameter: Str | label: Str | first_link: Str | next_link: Str
    | no_more: Str {
  notes        | "before" | "Pages"                 | "Newest notes"   | "Older notes"    | "No older notes."
  place_notes  | "after"  | "Pages"                 | "Oldest notes"   | "Later notes"    | "No later notes."
  reports      | "after"  | "Pages of reports"      | "Oldest reports" | "Later reports"  | "No later reports."
  hidden_notes | "before" | "Pages of hidden notes" | "Latest hidden"  | "Hidden earlier" | "None hidden earlier."
}

// `cursor` is "" on the first page, and `next` is none on the last.
pub data Paging { list: PagedList, cursor: Text, next: Text? }

// The children are only for the first page, since a later one says nothing about those before it.
pub view EmptyPage(paging: Paging, children: view()) {
  <p class="empty">
    if paging.cursor == "" { children() } else { {paging.list.no_more} }
  </p>
}

// The links change only this list's cursor in `address`, so they keep its filters.
pub view PageLinks(paging: Paging, address: Href) {
  list = paging.list

  <nav class="row" aria-label={list.label}>
    if paging.cursor != "" {
      <a class="button" href={web.with_query_param(address, list.parameter, none)}>
        {list.first_link}
      </a>
    }
    if paging.next is some(next) {
      <a class="button end" href={web.with_query_param(address, list.parameter, next)}>
        {list.next_link}
      </a>
    }
  </nav>
}
