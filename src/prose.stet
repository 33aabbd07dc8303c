// What a person writes in their own words, such as a question or a reason.
pub type Prose = Text where it.size <= 4_000 and not it.is_blank(), "must be 1 to 4,000 bytes"
