// A clerk assigns sheets to departments, which then review them.
import json { Json }
import server/http { Request, Response, Staff }
import server/verbs { Verbs }
import ./acting { act }
import ./action { Assignment }
import ./department { DepartmentName }
import ./sheet { SheetNumber }

pub fn add_routes(edit router: http.Router<Text>) {
  router.write("PUT /applications/:id/reviews/:department", assign)
}

data SheetList is Json { sheets: Set<SheetNumber> }

fn assign(
  clerk: Staff<Text>,
  request: Request,
  id: Str,
  department: DepartmentName,
  list: SheetList,
) -> Response {
  act(http.caller_of_staff(clerk), request, id, :assign(Assignment {
    department,
    sheets: list.sheets,
  }))
}
