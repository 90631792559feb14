// Runs generated steps on the server and on a plain model, and compares them after each one. The
// model is written from the spec and README.md, and calls none of the server's code.
import json
import server/scenarios { Reply, TestClient, day, kill, move_clock, start }
import ./scenes {
  applicant, apply_for_permit, approve_as, assign_sheets, charge_fee, clerk, days_used, issue,
  object_as, pay_fee, reviewer, send_versions, set_review_days, waive_fee, with_server,
}

with scenarios

type Office = fire | zoning

table Page | number: Str {
  first    | "A1"
  second   | "A2"
  third    | "A3"
}

type Few = Int where 1 <= it <= 3

type Step =
  | assign(Office, List<Page>)
  | approve(Office)
  | approve_stale(Office)
  | object(Office, Page, Page)
  | revise(Map<Page, Few>)  // each with one of three drawings
  | charge(Few)
  | pay(Few, Few)  // a fee's number, and cents
  | waive(Few)
  | issue
  | set_days(Office, Few)
  | pass_days(Few)
  | crash

type Steps = List<Step> where it.size <= 30

const first_review_days = 3

data Desk {
  pages: List<Page> = [],
  wanted: List<Page> = [],  // what the applicant was asked to correct
  has_approved: Bool = false,
  days: Int = 0,
}

fn Desk.status(self) -> Text {
  if @pages.is_empty() { return "not_required" }
  if @has_approved { return "approved" }
  if @wanted.is_empty() { "in_review" } else { "awaiting_applicant" }
}

data Model {
  drawings: List<List<Int>> = [[1], [1], []],  // every drawing that each page has had
  desks: List<Desk> = [Desk {}, Desk {}],
  owed: List<Int> = [],
  is_issued: Bool = false,
  review_days: List<Int> = [first_review_days, first_review_days],
}

fn Model.revision(self, page: Page) -> Int { @drawings[Int(page)].size }

fn Model.is_ready(self) -> Bool {
  Page.all.all(page => @revision(page) == 0 or @desks.any(desk => desk.pages.has(page)))
    and @desks.all(desk => desk.pages.is_empty() or desk.has_approved)
    and @owed.sum() == 0
}

// Returns whether the step is accepted.
fn Model.follow(edit self, step: Step) -> Bool {
  if @is_issued and step is not :set_days(_, _) | :pass_days(_) | :crash { return false }

  match step {
    :assign(office, pages) => {
      if pages.any(page => @revision(page) == 0) { return false }
      edit desk = @desks[Int(office)]
      if pages.is_empty() or pages.any(page => not desk.pages.has(page)) {
        desk.has_approved = false
      }

      desk.wanted.retain(page => pages.has(page))
      desk.pages = pages
    }
    :approve(office) => {
      edit desk = @desks[Int(office)]
      if desk.pages.is_empty() or desk.has_approved { return false }
      desk.has_approved = true
      desk.wanted = []
    }
    :approve_stale(_) => return false
    :object(office, one, other) => {
      edit desk = @desks[Int(office)]
      if not (desk.pages.has(one) and desk.pages.has(other)) { return false }
      desk.has_approved = false
      desk.wanted = [one, other]
    }
    :revise(sent) => {
      changed = sent.filter((page, drawing) => @drawings[Int(page)].last() != drawing)
      if changed.is_empty() { return false }
      for page, drawing in changed {
        @drawings[Int(page)].push(drawing)
        for edit desk in @desks {
          if desk.pages.has(page) { desk.has_approved = false }
          desk.wanted.retain(wanted => wanted != page)
        }
      }
    }
    :charge(cents) => @owed.push(cents)
    :pay(fee, cents) => {
      if fee > @owed.size or cents > @owed[fee - 1] { return false }
      @owed[fee - 1] -= cents
    }
    :waive(fee) => {
      if fee > @owed.size or @owed[fee - 1] == 0 { return false }
      @owed[fee - 1] = 0
    }
    :issue => {
      if not @is_ready() { return false }
      @is_issued = true
    }
    :set_days(office, days) => @review_days[Int(office)] = days
    :pass_days(days) => for edit desk in @desks {
      if desk.status() == "in_review" { desk.days += days }
    }
    :crash => {}
  }

  true
}

// The pages' revisions as JSON, counting `back` from the current ones.
fn Model.revisions(self, pages: [Page], back: Int = 0) -> Text {
  named = Page.all.filter(page => pages.has(page))
  json.encode(Map.of(named, page => ("{page.number}", @revision(page) - back)))
}

data Client { path: Text, ann: TestClient, reviewers: List<TestClient> }

// Returns whether the server accepts the step.
fn Client.send(self, model: Model, step: Step, step_number: Int) -> Bool {
  reply = match step {
    :assign(office, pages) => {
      numbers = Page.all.filter(page => pages.has(page)).map(page => page.number)
      assign_sheets(@path, office.name, numbers)
    }
    :approve(office) | :approve_stale(office) => {
      seen =
        model.revisions(model.desks[Int(office)].pages, if step is :approve(_) { 0 } else { 1 })
      approve_as(@reviewers[Int(office)], @path, office.name, seen)
    }
    :object(office, one, other) =>
      object_as(@reviewers[Int(office)], @path, office.name, model.revisions([one, other]))
    :revise(sent) =>
      send_versions(@ann, @path, sent.map((page, drawing) => ("{page.number}", Int(drawing))))
    :charge(cents) => charge_fee(@path, cents)
    :pay(fee, cents) => pay_fee(@path, fee, cents, "R{step_number}")
    :waive(fee) => waive_fee(@path, fee)
    :issue => issue(@path)
    :set_days(office, days) => {
      set_review_days(office.name, days)
      return true
    }
    :pass_days(days) => {
      // The extra minute keeps a review from ending a step just on its deadline.
      move_clock(day * days + 1m)
      return true
    }
    :crash => {
      kill()
      start([])
      return true
    }
  }

  expect reply.status() < 500
  reply.status() == 200
}

fn expect_agreement(model: Model, shown: Reply, overdue: Reply) {
  for office in Office.all {
    desk = model.desks[Int(office)]
    expect shown.text_at("reviews.{office}.status") == desk.status()
    expect days_used(shown, office.name) == desk.days
    expect overdue.contains("\"{office}\"")
      == (desk.status() == "in_review" and desk.days >= model.review_days[Int(office)])
  }

  for page in Page.all {
    drawing = model.drawings[Int(page)].last() else continue
    expect shown.int_at("sheets.{page.number}.revision") == model.revision(page)
    expect shown.text_at("sheets.{page.number}.sha256") == drawing.hex(64)
  }

  for at, cents in model.owed { expect shown.int_at("fees.{at}.cents_owed") == cents }
  expect shown.contains("\"permit_withheld\"") != model.is_ready()
  expect shown.contains("\"permit\"") == model.is_issued
}

test "the server agrees with a plain model" (is_approved: Bool, steps: Steps) {
  set_time_limit(120s)
  with_server(() => {
    ann = applicant("ann")
    reviewers = Office.all.map(office => reviewer(office.name))
    for office in Office.all { set_review_days(office.name, first_review_days) }
    client = Client { path: apply_for_permit(ann, ["A1", "A2"]), ann, reviewers }

    // Starting from an approved plan makes reopening and issuing common.
    var opening: List<Step> = [:assign(:fire, [:first, :second]), :assign(:zoning, [:second])]
    if is_approved { opening += [:approve(:fire), :approve(:zoning)] }

    var model = Model {}
    for number, step in opening + steps {
      was_accepted = client.send(model, step, number)
      expect was_accepted == model.follow(step)
      if number >= 1 {
        expect_agreement(model, ann.get(client.path), clerk().get("/reviews/overdue"))
      }
    }
  })
}
