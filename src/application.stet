// An application for a permit, and every step that it can take. Nothing here asks who the caller
// is or reads the clock.
import server/store
import ./sheet { Drawings, Sheet, SheetNumber }
import ./words { Label, Remark }

pub type Application {
  pub readonly applicant: Text,  // a user's id
  pub readonly address: Label,
  pub readonly description: Remark,
  pub readonly submitted_at: Moment,
  pub readonly sheets: Map<SheetNumber, Sheet>,
}

pub Application is store.Row

pub fn Application.new(
  applicant: Str,
  address: Label,
  description: Remark,
  drawings: Drawings,
  now: Moment,
) -> Application {
  var sheets = Map<SheetNumber, Sheet>()
  for number, drawing in drawings { sheets[number] = Sheet { revision: 1, drawing } }

  Application { applicant, address, description, submitted_at: now, sheets }
}
