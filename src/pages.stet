// A long list is sent a page at a time. Its query takes a cursor, which is "" for the first page,
// and gives the `next` one, which is none on the last.

pub const page_size = 24
