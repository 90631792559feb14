// The proof that an application which is hidden from a viewer makes no difference to them. Nothing
// here runs.
part of state

// The application, if there is one and the viewer may see it. This doesn't call `may_see`, or a
// mistake there would change the rule along with the code.
pub spec fn State.visible_row(self, viewer: Viewer, id: Str) -> Application? {
  application = try @applications.row(id)
  is_visible = match viewer.standing {
    :clerk => true
    :applicant => application.applicant == viewer.id
    :reviewer(department) =>
      application.reviews.get(department) is some(review) and not review.sheets.is_empty()
  }

  if is_visible { application } else { none }
}

// What a viewer may ask about one application.
pub type Question = show | take_step(Action, Signature)

type Outcome = replied(Application) | refused(error.Error)

fn State.outcome(self, viewer: Viewer, id: Str, question: Question) -> Outcome {
  application = match question {
    :show => @application(viewer, id)
    :take_step(action, signature) => @attempt(viewer, id, action, signature)
  } catch refusal {
    return :refused(refusal)
  }

  :replied(application)
}

// Adding an application that the viewer may not see, or changing one in any way that leaves it
// hidden, makes no difference to what they're told, even if they ask for it by its id. `fails
// nothing` makes sure that refusals are compared too.
pub fn hidden_application_changes_no_outcome(
  edit state: State,
  viewer: Viewer,
  id: Str,
  question: Question,
  hidden_id: Str,
  hidden: Application,
) -> ProofOnly<Bool> fails nothing {
  claim result

  spec was_visible = state.visible_row(viewer, hidden_id) is not none
  before = state.outcome(viewer, id, question)
  state.applications.put(hidden_id, hidden)
  spec is_visible = state.visible_row(viewer, hidden_id) is not none
  after = state.outcome(viewer, id, question)

  proof_only(was_visible or is_visible or identical(before, after))
}
