// What each viewer may learn about the applications. Nothing here runs: it's only for proofs.
part of state

// The application, if there is one and the viewer may see it. This doesn't call `may_see`, or a
// mistake there would change the rule along with the code.
pub spec fn State.visible_row(self, viewer: Viewer, id: Str) -> Application? {
  application = try @applications.row(id)
  is_visible = match viewer.standing {
    :clerk => true
    :applicant => application.applicant == viewer.id
    :reviewer(department) =>
      application.reviews.get(department) is some(review) and not review.sheets.is_empty()
  }

  if is_visible { application } else { none }
}
