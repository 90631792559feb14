// A sheet is one drawing of a plan, which keeps its number from one revision to the next.
import json { Json }
import ./words { Label }

pub const max_sheets = 1_000
pub const max_revisions = 1_000

const number_letters = ascii_set("ABCDEFGHIJKLMNOPQRSTUVWXYZ0123456789.-")
const hex_digits = ascii_set("0123456789abcdef")
const url_letters = ascii_set_where(c => c is '!'..='~')

// Only capitals are allowed, so that "a-101" can't arrive as a new sheet in place of a revision of
// "A-101".
pub type SheetNumber = Text
  where 1 <= it.size <= 20 and it.skip(0, number_letters) == it.size,
    "must be 1 to 20 capitals, digits, dots or hyphens"

pub type Link = Text
  where it.starts_with("https://") and 8 < it.size <= 1_000 and it.skip(0, url_letters) == it.size,
    "must be an https address of up to 1,000 bytes"

pub type Sha256 = Text
  where it.size == 64 and it.skip(0, hex_digits) == it.size, "must be 64 lower-case hex digits"

// The file itself is kept elsewhere. Its hash says which file is meant, whatever the link leads to
// later.
pub data Drawing { title: Label, url: Link, sha256: Sha256 }
pub Drawing is Json

// What an applicant sends in at one time.
pub type Drawings = Map<SheetNumber, Drawing>
  where 1 <= it.size <= max_sheets, "must have 1 to 1,000 sheets"

pub type Revision = Int where 1 <= it <= max_revisions

// The revision of each sheet that a reviewer looked at.
pub type Revisions = Map<SheetNumber, Revision>
  where 1 <= it.size <= max_sheets, "must have 1 to 1,000 sheets"

pub data Sheet { revision: Revision, drawing: Drawing }
