// Cuts a list into pages, which are numbered from 1. An empty list has one page.

// The page has the items from `start` up to `end`, and is one of `count` pages.
pub data Page { number: Size, count: Size, start: Size, end: Size }

// Gives the nearest page if there's no such page.
pub fn Page.new(list_size: Size, page_size: Size, wanted: Int) -> Page {
  count = max(1, list_size.ceil_div(page_size))
  number = wanted.clamp(1, count)
  Page { number, count, start: (number - 1) * page_size, end: min(number * page_size, list_size) }
}

expect Page(0, 5, each(-1, 1, 2)) == Page { number: 1, count: 1, start: 0, end: 0 }
expect Page(10, 5, each(2, 3)) == Page { number: 2, count: 2, start: 5, end: 10 }
expect Page(11, 5, 3) == Page { number: 3, count: 3, start: 10, end: 11 }
