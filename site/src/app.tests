// The scenes in src/ test the page with the real server. This is for what that can no longer save.
import test_server { TestRequest, TestResponse }
import test_tabs { css, open_tab }

type WithOldDuplicate {}

WithOldDuplicate is Server {
  fn handle(edit self, request: TestRequest) -> TestResponse? {
    body: Text = match request.path.cut('?').0 {
      "/_calls/account/me" => olga
      "/_calls/jobs/list" => "[]"
      "/_calls/policies/entered_twice" => "[{duplicate}]"
      else => return none
    }

    TestResponse { status: 200, body, headers: [("content-type", "application/json")] }
  }
}

const olga =
  `{"name": "Olga", "employer": null, "is_office": true, "is_admin": false, "policies_to_do": 0}`

const duplicate = """
  \{
    "id": "twin", "revision": 2, "company": \{"id": "acme", "name": "Acme"},
    "coverage_type": "auto", "review": "verified", "underlying": null, "counted": null,
    "terms": \{
      "insurer": "Granite", "number": "GL-1", "kind": \{"ordinary": "auto"}, "limit": "100",
      "period": \{"first_day": "2027-01-01", "last_day": "2027-12-31"}
    }
  }
  """

test "the first screen warns of a policy that's on file twice"
    with test_tabs, Server = WithOldDuplicate {} {
  set_time_limit(2m)
  tab = open_tab("/")
  expect tab.has_text(css(".alert.danger"), "Acme's GL-1 is on file twice as Auto liability")
  expect tab.attribute("Acme's GL-1", "href") == "/policies/twin"
}
