// Long lists are sent in pages. A page's `next` is the `from` of the following one.
import json { Json }
import server/http
import server/store

pub type PageSize = Int where 1 <= it <= 200
pub data Wanted { from: Text = "", limit: PageSize = 50 }
pub Wanted is http.Query

data Listing<Item> { items: List<Item>, next: Text? }
Listing<Item: Json> is Json { writes_null = true }

pub fn respond<Item: Json + Owned>(take page: store.Page<Item>) -> http.Response {
  http.json_of(200, Listing { items: take page.items, next: take page.next })
}
