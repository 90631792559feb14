// What clients are sent about an application. These are apart from the stored types, so that a new
// stored field isn't sent by accident.
import json { Json }
import ./application { Application }

pub data SheetView { revision: Int, title: Text, url: Text, sha256: Text }

pub data ApplicationView {
  id: Text,
  applicant: Text,
  address: Text,
  description: Text,
  submitted_at: Moment,
  sheets: Map<Text, SheetView>,
}

pub ApplicationView is Json

pub fn in_full(id: Str, application: Application) -> ApplicationView {
  var sheets = Map<Text, SheetView>()
  for number, sheet in application.sheets {
    drawing = sheet.drawing
    sheets[number] = SheetView {
      revision: sheet.revision,
      title: drawing.title,
      url: drawing.url,
      sha256: drawing.sha256,
    }
  }

  ApplicationView {
    id,
    applicant: application.applicant,
    address: application.address,
    description: application.description,
    submitted_at: application.submitted_at,
    sheets,
  }
}

pub data Summary { id: Text, address: Text, submitted_at: Moment }
pub Summary is Json

pub fn summary(id: Str, application: Application) -> Summary {
  Summary { id, address: application.address, submitted_at: application.submitted_at }
}
