// Reads lists, sheets and reviews out of replies.
import json { Json }
import server/scenarios { Reply }
import /src/submission { NearRelease }

pub fn ids_in(list: Reply) -> List<Text> {
  List.filled_by(list.int_at("items.size"), at => list.text_at("items.{at}.id"))
}

// A reply's `sheet` has counts, and its `percentages` has the same form.
pub data SentRow<T> { label: Text, counts: List<T?>, total: T? }
pub SentRow<T: Json> is Json

pub data SentSheet<T> {
  columns: List<Text>,
  rows: List<SentRow<T>>,
  column_totals: List<T?>,
  total: T?,
}

pub SentSheet<T: Json> is Json

pub fn sheet_in(reply: Reply) -> SentSheet<Int> { json.decode(reply.json_at("sheet")) }

pub fn percentage_sheet_in(reply: Reply) -> SentSheet<F64> {
  json.decode(reply.json_at("percentages"))
}

// Each row with its total, and then the row of totals.
pub fn SentSheet.lines<T: Plain>(self) -> List<List<T?>> {
  @rows.map(it => it.counts + [it.total]) + [@column_totals + [@total]]
}

// The lines, with an x for each null and a slash between rows.
pub fn SentSheet.picture<T: Plain + Shown>(self) -> Text {
  @lines().map(line => line.map(cell => cell.map(n => "{n}") else "x").join(" ")).join(" / ")
}

pub fn counts_in(reply: Reply) -> Text { sheet_in(reply).picture() }

pub fn near_releases_in(review: Reply) -> List<NearRelease> {
  json.decode(review.json_at("near_releases"))
}

pub fn near_ids(review: Reply) -> List<Text> { near_releases_in(review).map(it => it.table) }

pub fn is_clear(review: Reply) -> Bool {
  review.json_at("giveaways") == "[]" and review.json_at("near_releases") == "[]"
}

pub fn is_outdated(reply: Reply) -> Bool {
  reply.status() == 409 and reply.text_at("error") == "protection_outdated"
}
