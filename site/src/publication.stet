// What a browser makes of the site's reply, when it asks for the published list.
import web { Response, SendResult }
import ./catalog { Catalog }
import ./list_file

// A published list, with the text that it was read from.
pub data Edition { file: Text, list: Catalog }

pub fn Edition.read(take file: Text) -> Edition {
  list = list_file.read(file)
  Edition { file, list }
}

// `missing` is what a site says when nothing has been published. Each reason is for the caretaker.
pub type Reply = good(Edition) | missing(reason: Text) | failed(reason: Text)

pub const request = web.Request {
  timeout: 5s,
  max_body: list_file.max_bytes + 1,
  truncate_body: true,
}

pub fn Reply.of(sent: SendResult) -> Reply {
  match sent {
    :response(response) => Reply.of_response(response)
    :timed_out | :not_sent(:timed_out) | :truncated(_, :timed_out | :stalled | :out_of_time) =>
      :failed("It didn’t arrive within five seconds.")
    :truncated(_, _) => :failed(broke_off)
    else => :failed("The site couldn’t be reached.")
  }
}

const broke_off = "Only a part of it arrived."

fn Reply.of_response(response: Response) -> Reply {
  if response.status is 404 | 410 {
    return :missing("It isn’t in the page’s folder on the site.")
  }

  if response.status != 200 {
    return :failed("The site answered with status {response.status}.")
  }

  if response.truncated and response.body.size <= list_file.max_bytes { return :failed(broke_off) }

  // A good list is used whatever type the site gives it.
  edition = Edition.read(list_file.text_of(response.body)) catch refusal {
    if is_web_page(response) { return :missing("The site sent a web page in its place.") }
    return :failed(refusal.reason)
  }

  :good(edition)
}

// A site may label a page wrongly, or a list, so the label doesn't decide by itself.
fn is_web_page(response: Response) -> Bool {
  body = response.body.strip_prefix("\u{feff}") else response.body
  label = (response.header("content-type") else "").lower_ascii()
  body.trim().starts_with("<") or (label.contains("html") and body.contains("<"))
}
