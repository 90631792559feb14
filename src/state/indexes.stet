// The indexes of the tables, which the lists and the limits go by.
part of state

pub data UserIndexes { token_hash: store.Index<Text> }

pub UserIndexes is store.Indexes<Text, User> {
  fn add_keys(edit self, _id: Text, user: User) {
    if user.token_hash is some(hash) { @token_hash.add_unique(hash) }
  }
}

// Whose daily limit something counts toward, and on which day in UTC.
type CallersDay = (Text, time.Date)

data ApplicationIndexes {
  applicant: store.Index<Text>,
  department: store.Index<Text>,  // each one that has sheets to approve
  waiting_on: store.Index<Text>,  // each department whose clock is running, and `any_department`
  submitted: store.Index<CallersDay>,
  needs_assigning: store.Index<Bool>,  // whether it has a sheet that no department has
}

const any_department = "*"  // No department can have this name.

ApplicationIndexes is store.Indexes<Text, Application> {
  fn add_keys(edit self, _id: Text, application: Application) {
    claim every key: Text {
      @applicant.has(key) == ((old @applicant).has(key) or key == application.applicant)
    }

    claim every key: Text {
      @department.has(key)
        == ((old @department).has(key) or any name, review in application.reviews {
          name == key and not review.sheets.is_empty()
        })
    }

    claim every key: Text {
      @waiting_on.has(key)
        == ((old @waiting_on).has(key) or any name, review in application.reviews {
          (key == name or key == any_department) and review.stage is :in_review
        })
    }

    claim every key: CallersDay {
      @submitted.has(key)
        == ((old @submitted).has(key)
          or key == (application.applicant, time.date(application.submitted_at)))
    }

    claim every key: Bool {
      @needs_assigning.has(key)
        == ((old @needs_assigning).has(key) or key == application.has_unassigned_sheet())
    }

    @applicant.add(application.applicant)
    @needs_assigning.add(not application.unassigned_sheets().is_empty())
    @submitted.add((application.applicant, time.date(application.submitted_at)))
    for department, review in application.reviews {
      invariant every key: Text {
        @department.has(key)
          == ((old @department).has(key) or any name, done in application.reviews {
            not _rest.has(name) and name == key and not done.sheets.is_empty()
          })
      }

      invariant every key: Text {
        @waiting_on.has(key)
          == ((old @waiting_on).has(key) or any name, done in application.reviews {
            not _rest.has(name) and name == key and done.stage is :in_review
          })
      }

      if review.stage is not :not_required { @department.add(department) }
      if review.stage is :in_review { @waiting_on.add(department) }
    }

    if application.reviews.any((_, review) => review.stage is :in_review) {
      @waiting_on.add(any_department)
    }
  }
}

data EventIndexes {
  order: store.Index<Text>,            // by id, which is the order of saving whatever the clock did
  sheets_sent: store.Index<Text>,      // counted for each applicant
  requested: store.Index<CallersDay>,  // each request for corrections
}

EventIndexes is store.Indexes<(Text, Text), Event> {
  fn add_keys(edit self, key: (Text, Text), event: Event) {
    claim every day: CallersDay {
      @requested.has(day)
        == ((old @requested).has(day)
          or (event.action is :request_corrections(_)
            and day == (event.signature.by, time.date(event.signature.at))))
    }

    @order.add(key.1)
    if event.action is :submit_sheets(submission) {
      @sheets_sent.add_amount(event.signature.by, submission.sheets.size)
    }

    if event.action is :request_corrections(_) {
      @requested.add((event.signature.by, time.date(event.signature.at)))
    }
  }
}
