// So many pieces of a part, as both the server and the page write them.
import ../src/counts { Count }

// `part` is the part's name.
pub data PartCount { key part_id: Text, part: Text, count: Count }

pub fn PartCount.in_words(self) -> Text { "{@count} × {@part}" }

// As in "3 × Lid, 6 × Water pan".
pub fn listed(pieces: [PartCount]) -> Text { pieces.map(it => it.in_words()).join(", ") }
