// What every list's route takes and sends.
import json { Json }

pub type PageSize = Int where 1 <= it <= 200

// To get the next page, a client passes `next` as `from`. It's null on the last page.
pub data Listing<T> { items: List<T>, next: Text? }
pub Listing<T: Json> is Json { writes_null = true }
