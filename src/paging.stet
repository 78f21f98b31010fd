// Lists are sent a page at a time. A page's `next` is the `from` that asks for the following one.
import json { Json }
import server/http
import server/store

pub type PageSize = Int where 1 <= it <= 200

pub data Wanted is http.Query { from: Text = "", limit: PageSize = 50 }

pub data Page<T> { items: List<T>, next: Text? }
pub Page<T: Json> is Json { writes_null = true }

pub fn reply<T: Owned>(take page: store.Page<T>) -> Page<T> {
  Page { items: page.items, next: page.next }
}
