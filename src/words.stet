// The sizes of the text that people write.

// A name, a title or an address.
pub type Label = Text where not it.is_blank() and it.size <= 200, "must have 1 to 200 bytes"

// A description, a comment or a reason.
pub type Remark = Text where not it.is_blank() and it.size <= 4_000, "must have 1 to 4,000 bytes"
