// Runs generated steps on the server and on a plain model, and compares them after each one. The
// model is written from the spec and README.md, and calls none of the server's code.
import json
import time
import server/scenarios { Reply, TestClient, day, kill, move_clock, start }
import ./scenes {
  accept_as, answer_as, reject_as, request_path, applicant, apply_for_permit, approve_as,
  assign_sheets, charge_fee, clerk, days_used, issue, request_corrections_as, pay_fee, reviewer,
  send_versions, set_review_days, waive_fee, with_server, withdraw_as,
}

with scenarios

type Office = fire | zoning
type Owner = ann | bo

table Page | number: Str {
  first    | "A1"
  second   | "A2"
  third    | "A3"
}

// The applications, in the order that they're submitted.
table Site | owner: Owner {
  porch    | :ann
  garage   | :bo
  shed     | :ann
}

type Few = Int where 1 <= it <= 3

// One of three drawings, or 0 to leave the page out.
type Choice = Int where 0 <= it <= 3
data Sent { first: Choice, second: Choice, third: Choice }

// Which of its department's requests a decision withdraws.
type Withdrawal = nothing | every_open | numbered(Few)

type Reason = no_reason | with_reason

// How a reviewer's acceptance differs from the right one, if it does.
type Slip = no_slip | other_answer | stale_drawings

// What's done to one application.
type Move =
  | assign(Office, List<Page>, Reason)
  | approve(Office, Withdrawal)
  | approve_stale(Office)
  | request_corrections(Office, Page, Page, Withdrawal)
  | answer(Office, Few, List<Page>)  // a request's number, and the cited pages
  | accept(Office, Few, Slip)
  | reject(Office, Few)
  | revise(Sent)
  | withdraw_page(Page)
  | charge(Few)
  | pay(Few, Few)  // a fee's number, and cents
  | waive(Few)
  | issue

type Step = work_on(Site, Move, Move, Move) | set_days(Office, Few) | pass_days(Few) | crash

type Steps = List<Step> where it.size <= 30

fn by_page(sent: Sent) -> Map<Page, Choice> {
  choices = [sent.first, sent.second, sent.third]
  Map.of(Page.all, page => (page, choices[Int(page)])).filter((_, drawing) => drawing != 0)
}

const first_review_days = 3

// A request for corrections. `pages` is those that are outstanding, and `cited` has an item for
// each answer.
data Asked {
  number: Int,
  named: List<Page>,
  pages: List<Page>,
  cited: List<List<Page>> = [],
  rejections: Int = 0,
  status: Text = "waiting",
}

data Desk {
  pages: List<Page> = [],
  asked: List<Asked> = [],  // the open requests
  ended: List<Asked> = [],
  last_number: Int = 0,
  has_approved: Bool = false,
  days: Int = 0,
}

fn Desk.status(self) -> Text {
  if @pages.is_empty() { return "not_required" }
  if @has_approved { return "approved" }
  if @asked.any(request => request.status == "waiting") {
    "awaiting_applicant"
  } else {
    "in_review"
  }
}

fn Desk.end(edit self, numbers: List<Int>, status: Text) {
  @ended += @asked
    .filter(request => numbers.has(request.number))
    .map(request => Asked { ..request, status })
  @asked.retain(request => not numbers.has(request.number))
}

fn Desk.stop_waiting_for(edit self, page: Page, status: Text) {
  for edit request in @asked { request.pages.retain(other => other != page) }
  @end(@asked.filter(request => request.pages.is_empty()).map(request => request.number), status)
}

// The pages that each answer to an open request has cited.
fn Desk.answers(self, number: Int) -> List<List<Page>> {
  @asked.first_where(request => request.number == number)?.cited else []
}

fn Desk.numbers(self, withdrawal: Withdrawal) -> List<Int> {
  match withdrawal {
    :nothing => []
    :every_open => @asked.map(request => request.number)
    :numbered(number) => [number]
  }
}

// The requests that would be left open, or none if it names one that isn't.
fn Desk.left_after(self, withdrawal: Withdrawal) -> List<Asked>? {
  numbers = @numbers(withdrawal)
  left = @asked.filter(request => not numbers.has(request.number))
  if left.size + numbers.size == @asked.size { left } else { none }
}

data Plan {
  drawings: List<List<Int>> = [[1], [1], []],  // every drawing that each page has had
  withdrawn: List<Page> = [],
  desks: List<Desk> = [Desk {}, Desk {}],
  owed: List<Int> = [],
  is_issued: Bool = false,
}

fn Plan.revision(self, page: Page) -> Int { @drawings[Int(page)].size }

fn Plan.has(self, page: Page) -> Bool { @revision(page) > 0 and not @withdrawn.has(page) }

fn Plan.unassigned(self) -> List<Page> {
  Page.all.filter(page => @has(page) and not @desks.any(desk => desk.pages.has(page)))
}

fn Plan.is_ready(self) -> Bool {
  @unassigned().is_empty()
    and @desks.all(desk => desk.pages.is_empty() or desk.has_approved)
    and @owed.sum() == 0
}

// Returns whether the move is accepted.
fn Plan.follow(edit self, move: Move) -> Bool {
  if @is_issued { return false }

  match move {
    :assign(office, pages, reason) => {
      if pages.any(page => not @has(page)) { return false }
      edit desk = @desks[Int(office)]
      takes_outstanding = desk.asked.any(request => request.pages.any(page => not pages.has(page)))
      if takes_outstanding and reason is :no_reason { return false }
      if pages.is_empty() or pages.any(page => not desk.pages.has(page)) {
        desk.has_approved = false
      }

      for page in Page.all.filter(page => not pages.has(page)) {
        desk.stop_waiting_for(page, "removed")
      }

      desk.pages = pages
    }
    :approve(office, withdrawal) => {
      edit desk = @desks[Int(office)]
      if desk.pages.is_empty() or desk.has_approved { return false }
      if desk.left_after(withdrawal) is not some([]) { return false }
      desk.has_approved = true
      desk.end(desk.numbers(withdrawal), "withdrawn")
    }
    :approve_stale(_) => return false
    :request_corrections(office, one, other, withdrawal) => {
      edit desk = @desks[Int(office)]
      if not (desk.pages.has(one) and desk.pages.has(other)) { return false }
      left = desk.left_after(withdrawal) else return false
      if left.size == 20 { return false }
      desk.end(desk.numbers(withdrawal), "withdrawn")
      desk.has_approved = false
      desk.last_number += 1
      pages = Page.all.filter(page => page == one or page == other)
      desk.asked.push(Asked { number: desk.last_number, named: pages, pages })
    }
    :answer(office, number, pages) => {
      if pages.any(page => not @has(page)) { return false }
      edit request =
        @desks[Int(office)].asked.first_where(it => it.number == number) else return false
      if request.status != "waiting" or request.cited.size == 3 { return false }
      request.cited.push(Page.all.filter(page => pages.has(page)))
      request.status = "answered"
    }
    :accept(office, number, slip) => {
      edit desk = @desks[Int(office)]
      if not desk.asked.any(it => it.number == number and it.status == "answered") { return false }
      cited = desk.answers(number).last() else []
      if cited.any(page => not desk.pages.has(page)) { return false }
      if slip is :other_answer or (slip is :stale_drawings and not cited.is_empty()) {
        return false
      }

      desk.end([number], "accepted")
    }
    :reject(office, number) => {
      edit request =
        @desks[Int(office)].asked.first_where(it => it.number == number) else return false
      if request.status != "answered" { return false }
      request.rejections += 1
      request.status = "waiting"
    }
    :revise(sent) => {
      changed = by_page(sent)
        .filter((page, drawing) => not @has(page) or @drawings[Int(page)].last() != drawing)
      if changed.is_empty() { return false }
      for page, drawing in changed {
        @drawings[Int(page)].push(drawing)
        @withdrawn.retain(other => other != page)
        for edit desk in @desks {
          if desk.pages.has(page) { desk.has_approved = false }
          desk.stop_waiting_for(page, "revised")
        }
      }
    }
    :withdraw_page(page) => {
      if not @has(page) or Page.all.count(other => @has(other)) == 1 { return false }
      if @desks.any(desk => Set.of(desk.pages).keys() == [page]) { return false }
      if @desks.any(desk => desk.asked.any(request => request.pages.has(page))) { return false }
      @withdrawn.push(page)
      for edit desk in @desks {
        if desk.pages.has(page) { desk.has_approved = false }
        desk.pages.retain(other => other != page)
      }
    }
    :charge(cents) => @owed.push(cents)
    :pay(fee, cents) => {
      if fee > @owed.size or cents > @owed[fee - 1] { return false }
      @owed[fee - 1] -= cents
    }
    :waive(fee) => {
      if fee > @owed.size or @owed[fee - 1] == 0 { return false }
      @owed[fee - 1] = 0
    }
    :issue => {
      if not @is_ready() { return false }
      @is_issued = true
    }
  }

  true
}

// The pages' revisions as JSON, counting `back` from the current ones.
fn Plan.revisions(self, pages: [Page], back: Int = 0) -> Text {
  named = Page.all.filter(page => pages.has(page))
  json.encode(Map.of(named, page => ("{page.number}", @revision(page) - back)))
}

data Model {
  plans: List<Plan> = [Plan {}, Plan {}, Plan {}],
  review_days: List<Int> = [first_review_days, first_review_days],
}

fn Model.desk(self, site: Site, office: Office) -> Desk { @plans[Int(site)].desks[Int(office)] }

// It's none unless the review's clock is running.
fn Model.days_left(self, site: Site, office: Office) -> Int? {
  desk = @desk(site, office)
  if desk.status() == "in_review" { @review_days[Int(office)] - desk.days } else { none }
}

fn Model.is_overdue(self, site: Site, office: Office) -> Bool {
  @days_left(site, office) is some(days) and days <= 0
}

data Client { paths: List<Text>, owners: List<TestClient>, reviewers: List<TestClient> }

// Returns whether the server accepts the move.
fn Client.send(self, site: Site, plan: Plan, move: Move, reference: Str) -> Bool {
  path = @paths[Int(site)]
  reply = match move {
    :assign(office, pages, reason) => {
      numbers = Page.all.filter(page => pages.has(page)).map(page => page.number)
      assign_sheets(
        path,
        office.name,
        numbers,
        if reason is :with_reason { "Moved." } else { none },
      )
    }
    :approve(office, withdrawal) => {
      desk = plan.desks[Int(office)]
      seen = plan.revisions(desk.pages)
      approve_as(@reviewers[Int(office)], path, office.name, seen, desk.numbers(withdrawal))
    }
    :approve_stale(office) => {
      desk = plan.desks[Int(office)]
      seen = plan.revisions(desk.pages, back: 1)
      approve_as(@reviewers[Int(office)], path, office.name, seen, desk.numbers(:every_open))
    }
    :request_corrections(office, one, other, withdrawal) => {
      numbers = plan.desks[Int(office)].numbers(withdrawal)
      request_corrections_as(
        @reviewers[Int(office)],
        path,
        office.name,
        plan.revisions([one, other]),
        numbers,
      )
    }
    :answer(office, number, pages) => {
      cited = Page.all.filter(page => pages.has(page)).map(page => page.number)
      answer_as(@owners[Int(site.owner)], request_path(path, office.name, number), cited)
    }
    :accept(office, number, slip) => {
      answers = plan.desks[Int(office)].answers(number)
      cited = answers.last() else []
      seen = plan.revisions(cited, back: if slip is :stale_drawings { 1 } else { 0 })
      accept_as(
        @reviewers[Int(office)],
        request_path(path, office.name, number),
        if slip is :other_answer { answers.size - 1 } else { answers.size },
        if cited.is_empty() { none } else { seen[..] },
      )
    }
    :reject(office, number) => {
      latest = plan.desks[Int(office)].answers(number).size
      reject_as(@reviewers[Int(office)], request_path(path, office.name, number), latest)
    }
    :revise(sent) => {
      versions = by_page(sent).map((page, drawing) => ("{page.number}", Int(drawing)))
      send_versions(@owners[Int(site.owner)], path, versions)
    }
    :withdraw_page(page) => withdraw_as(@owners[Int(site.owner)], path, page.number)
    :charge(cents) => charge_fee(path, cents)
    :pay(fee, cents) => pay_fee(path, fee, cents, reference)
    :waive(fee) => waive_fee(path, fee)
    :issue => issue(path)
  }

  expect reply.status() < 500
  reply.status() == 200
}

// Takes the step on both the server and the model.
fn Client.play(self, edit model: Model, step: Step, step_number: Int) {
  match step {
    :work_on(site, first, second, third) => for at, move in [first, second, third] {
      was_accepted = @send(site, model.plans[Int(site)], move, "R{step_number}.{at}")
      expect was_accepted == model.plans[Int(site)].follow(move)
      @expect_agreement(model)
    }
    :set_days(office, days) => {
      set_review_days(office.name, days)
      model.review_days[Int(office)] = days
    }
    :pass_days(days) => {
      // The extra minute keeps a review from ending a step just on its deadline.
      move_clock(day * days + 1m)
      for edit plan in model.plans {
        for edit desk in plan.desks {
          if desk.status() == "in_review" { desk.days += days }
        }
      }
    }
    :crash => {
      kill()
      start([])
    }
  }
}

fn Client.expect_same_plan(self, model: Model, site: Site) {
  plan = model.plans[Int(site)]
  shown = @owners[Int(site.owner)].get(@paths[Int(site)])
  body = json.parse(shown.body)
  for office in Office.all {
    desk = plan.desks[Int(office)]
    expect shown.text_at("reviews.{office}.status") == desk.status()
    expect shown.json_at("reviews.{office}.revisions") == plan.revisions(desk.pages)
    expect days_used(shown, office.name) == desk.days

    expect_same_requests(desk, body.at("reviews").at(office.name).at("corrections"))

    clock = body.at("reviews").at(office.name).at("time")
    expect clock.at("overdue").bool() == model.is_overdue(site, office)
    expect clock.at("due_at").opt_text().map(due => days_until(due))
      == model.days_left(site, office)
  }

  pages = Page.all.filter(page => plan.has(page))
  expect body.at("sheets").decode<Map<Text, json.RawJson>>().keys().sorted() == numbers_of(pages)
  expect body.at("unassigned_sheets").decode<List<Text>>().sorted() == numbers_of(plan.unassigned())
  for page in pages {
    drawing = plan.drawings[Int(page)].last() else panic("it was sent")
    expect shown.int_at("sheets.{page.number}.revision") == plan.revision(page)
    expect shown.text_at("sheets.{page.number}.sha256") == drawing.hex(64)
  }

  expect shown.int_at("fees.size") == plan.owed.size
  for at, cents in plan.owed { expect shown.int_at("fees.{at}.cents_owed") == cents }
  expect shown.contains("\"permit_withheld\"") != plan.is_ready()
  expect shown.contains("\"permit\"") == plan.is_issued
  expect_same_list(plan, clerk().get("{@paths[Int(site)]}/corrections?limit=100"))
}

data ShownRequest is json.Json { number: Int, outstanding: List<Text>, status: Text }

fn expect_same_requests(desk: Desk, corrections: json.Node) {
  expect (corrections.at("comment").opt_text() is none) == desk.asked.is_empty()
  if desk.asked.is_empty() { return }

  expected = desk.asked.map(request => ShownRequest {
    number: request.number,
    outstanding: numbers_of(request.pages),
    status: request.status,
  })

  expect corrections.at("requests").decode<List<ShownRequest>>() == expected
  expect corrections.at("outstanding").decode<List<Text>>().sorted()
    == Set.of(expected.flat_map(request => request.outstanding)).keys().sorted()
}

fn numbers_of(pages: [Page]) -> List<Text> { pages.map(page => "{page.number}") }

data ListedAnswer { sheets: List<Text>, accepted: json.RawJson?, rejected: json.RawJson? }

data ListedRequest is json.Json {
  department: Text,
  number: Int,
  sheets: List<Text>,
  status: Text,
  answers: List<ListedAnswer>,
}

fn expect_same_list(plan: Plan, list: Reply) {
  expected = Office.all.flat_map(office => {
    desk = plan.desks[Int(office)]
    (desk.asked + desk.ended).sorted_by(request => request.number).map(request => (office, request))
  })

  shown = json.parse(list.body).at("requests").decode<List<ListedRequest>>()
  expect shown.size == expected.size
  for at, (office, request) in expected {
    ListedRequest { department, number, sheets, status, answers } = shown[at]
    expect department == office.name and number == request.number and status == request.status
    expect sheets == numbers_of(request.named)
    expect answers.map(answer => answer.sheets) == request.cited.map(pages => numbers_of(pages))
    for earlier, answer in answers {
      expect (answer.rejected is not none) == (earlier < request.rejections)
      expect (answer.accepted is not none)
        == (status == "accepted" and earlier == request.rejections)
    }
  }
}

// To the nearest day.
fn days_until(timestamp: Str) -> Int {
  moment = time.parse(timestamp) else panic("it's a time")
  (moment - Clock.now() + 12h).seconds().floor_div(86_400)
}

// An application in a list, and the departments or the unassigned sheets that are shown with it.
data Listed { path: Text, offices: List<Text> = [], unassigned: List<Text> = [] }

data ShownEntry is json.Json {
  id: Text,
  reviews: Map<Text, json.RawJson> = Map(),
  unassigned_sheets: List<Text> = [],
}

// Reads a list to its end, one item at a time.
fn whole_list(reader: TestClient, list: Str) -> List<Listed> {
  var items = List<Listed>(), from = ""
  loop {
    reply = reader.get("{list}?limit=1&from={from}")
    page = json.parse(reply.body)
    for entry in page.at("applications").decode<List<ShownEntry>>() {
      items.push(Listed {
        path: "/applications/{entry.id}",
        offices: entry.reviews.keys(),
        unassigned: entry.unassigned_sheets.sorted(),
      })
    }

    expect items.size <= Site.all.size
    from = page.at("next").opt_text() else return items
  }
}

// The list that has just these reviews.
fn Client.list_of(self, is_shown: fn(Site, Office) -> Bool) -> List<Listed> {
  Site.all.filter_map(site => {
    offices = Office.all.filter(office => is_shown(site, office)).map(office => "{office}")
    if offices.is_empty() { none } else { some(Listed { path: @paths[Int(site)], offices }) }
  })
}

fn Client.expect_same_queues(self, model: Model, reader: TestClient, offices: [Office]) {
  expect whole_list(reader, "/reviews/open")
    == @list_of((site, office) => offices.has(office) and model.days_left(site, office) is not none)
  expect whole_list(reader, "/reviews/overdue")
    == @list_of((site, office) => offices.has(office) and model.is_overdue(site, office))
}

// Compares every application, and every list as each person sees it.
fn Client.expect_agreement(self, model: Model) {
  for site in Site.all { @expect_same_plan(model, site) }

  expect whole_list(clerk(), "/applications") == @list_of((_, _) => true)
  @expect_same_queues(model, clerk(), Office.all)
  expect whole_list(clerk(), "/reviews/unassigned")
    == Site.all
      .map(site => Listed {
        path: @paths[Int(site)],
        unassigned: numbers_of(model.plans[Int(site)].unassigned()),
      })
      .filter(listed => not listed.unassigned.is_empty())

  for owner in Owner.all {
    expect whole_list(@owners[Int(owner)], "/applications")
      == @list_of((site, _) => site.owner == owner)
  }

  for office in Office.all {
    reader = @reviewers[Int(office)]
    expect whole_list(reader, "/applications")
      == @list_of((site, _) => not model.desk(site, office).pages.is_empty())
    @expect_same_queues(model, reader, [office])
  }
}

// Each application starts at a different stage, which makes reopening, resuming, sending again and
// issuing common.
fn opening(site: Site) -> List<Move> {
  assignments: List<Move> = [
    :assign(:fire, [:first, :second], :no_reason),
    :assign(:zoning, [:second], :no_reason),
  ]
  match site {
    :porch => assignments + [
      :approve(:fire, :nothing),
      :approve(:zoning, :nothing),
      :revise(Sent { first: 0, second: 0, third: 1 }),
      :withdraw_page(:third),
    ]
    :garage => assignments
      + [:request_corrections(:fire, :first, :second, :nothing), :approve(:zoning, :nothing)]
    :shed => assignments
      + [:request_corrections(:zoning, :second, :second, :nothing), :answer(:zoning, 1, [:second])]
  }
}

test "the server agrees with a plain model" (steps: Steps) {
  set_time_limit(5m)
  with_server(() => {
    owners = Owner.all.map(owner => applicant(owner.name))
    reviewers = Office.all.map(office => reviewer(office.name))
    for office in Office.all { set_review_days(office.name, first_review_days) }
    paths = Site.all.map(site => apply_for_permit(owners[Int(site.owner)], ["A1", "A2"]))
    client = Client { paths, owners, reviewers }

    var model = Model {}
    for site in Site.all {
      edit plan = model.plans[Int(site)]
      for move in opening(site) {
        expect client.send(site, plan, move, "") and plan.follow(move)
      }
    }

    client.expect_agreement(model)
    for number, step in steps {
      client.play(edit model, step, number)
      client.expect_agreement(model)
    }
  })
}
