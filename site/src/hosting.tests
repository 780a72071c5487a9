// A site on which the tests can publish a list.
import test_server { TestRequest, TestResponse, text_response }
import ./catalog { Catalog }
import ./list_file

// With no reply, the connection breaks.
pub data FakeSite { reply: TestResponse? = text_response(404, "") }

pub FakeSite is Server {
  fn handle(edit self, request: TestRequest) -> TestResponse? {
    if request.path == "/bin-list.csv" { @reply } else { text_response(404, "") }
  }
}

pub fn download_of(list: Catalog) -> TestResponse { text_response(200, list_file.write(list)) }
