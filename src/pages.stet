// The shape of every list that's sent in pages.
import json { Json }
import server/store

pub type PageSize = Int where 1 <= it <= 1_000
pub const usual_size = 100

pub data Page<Item> { items: List<Item>, next: Text? }
pub Page<Item: Json> is Json { writes_null = true }

pub fn of<Item: Owned>(take page: store.Page<Item>) -> Page<Item> {
  Page { items: page.items, next: page.next }
}
