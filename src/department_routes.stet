// A clerk sets up the departments, and anyone who is signed in may list them.
import error
import json { Json }
import server/http { Request, Response, SignedIn, Staff }
import server/verbs { Verbs }
import ./department { Department, DepartmentName, ReviewDays }
import ./state { database }

pub fn add_routes(edit router: http.Router<Text>) {
  router.read("GET /departments", list)
  router.write("PUT /departments/:name", set_up)
}

data DepartmentView is Json { name: Text, review_days: Int }
data DepartmentList is Json { departments: List<DepartmentView> }

fn list(_: SignedIn<Text>, request: Request) -> DepartmentList {
  database.read(request, state => {
    departments = state.departments.all()
      .to_list()
      .map(((name, department)) => { DepartmentView { name, review_days: department.review_days } })

    DepartmentList { departments }
  })
}

data DepartmentBody is Json { review_days: ReviewDays }

// Adds a department, or changes its allowed days.
fn set_up(clerk: Staff<Text>, request: Request, name: Str, allowance: DepartmentBody) -> Response {
  valid_name = error.check_field(
    "name",
    DepartmentName.of(name),
    "must be 1 to 40 lower-case letters, digits or hyphens",
  )

  database.write(request, clerk, (state, _) => {
    state.departments.put(valid_name, Department { review_days: allowance.review_days })
    http.json_of(200, DepartmentView { name, review_days: allowance.review_days })
  })
}
