// How a request asks for one page of a list.
import server/http

const page_size = 1_000

// For a list of stored rows. `from` is the `next` that the store gave with the page before.
pub data Cursor { from: Text = "" }
pub Cursor is http.Query

// For a list that's worked out afresh. `from` is the number of items to skip.
pub data Offset { from: Size = 0 }
pub Offset is http.Query

// Whether these are the items that come next after `from` of them, with at least one if any is
// left. So following `next` reaches each item once.
pub spec fn is_page<T: Exact>(all: [T], from: Int, items: [T], next: Int?) -> Bool {
  end = from + items.size
  items.is_empty() == (from >= all.size)
    and (every at, item in items { all.get(from + at) == item })
    and if end < all.size { next is some(given) and given == end } else { next is none }
}

// Returns one page's items, and the `from` of the next page if there is one.
pub fn cut<T: Copy + Equal>(all: [T], from: Size, size: Size = page_size) -> (List<T>, Int?) {
  require size > 0
  claim is_page(all, from, result.0, result.1)

  if from >= all.size { return ([], none) }
  items = copy all[from..].first_items(size)
  end = from + items.size
  (items, if end < all.size { end } else { none })
}
