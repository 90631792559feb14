// A department that reviews plans, such as fire or zoning.

pub const max_departments = 50

const name_letters = ascii_set("abcdefghijklmnopqrstuvwxyz0123456789-")

// Capitals aren't allowed, so that "Fire" can't become a second department beside "fire".
pub type DepartmentName = Text
  where 1 <= it.size <= 40 and it.skip(0, name_letters) == it.size,
    "must be 1 to 40 lower-case letters, digits or hyphens"

pub type ReviewDays = Int where 1 <= it <= 3_650

pub data Department { review_days: ReviewDays }
