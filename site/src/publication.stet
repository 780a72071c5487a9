// What a browser knows of the published list, and what it makes of the site's reply.
import web { Response, SendResult }
import ./catalog { Catalog }
import ./list_file

// A published list, with the text that it was read from.
pub data Edition { file: Text, list: Catalog }

pub fn Edition.read(take file: Text) -> Edition {
  list = list_file.read(file)
  Edition { file, list }
}

// `missing` is what a site says when nothing has been published. Each reason is for the caretaker.
pub type Reply = good(Edition) | missing(reason: Text) | failed(reason: Text)

pub const request = web.Request {
  timeout: 5s,
  max_body: list_file.max_bytes + 1,
  truncate_body: true,
}

pub fn Reply.of(sent: SendResult) -> Reply {
  // No list is made from an error's body, or from a part of a file.
  claim if result is :good(edition) {
    sent is :response(response)
      and response.status == 200
      and not response.truncated
      and edition.file.bytes == (response.body.strip_prefix("\u{feff}") else response.body)
      and edition.list == list_file.read(edition.file)
  }

  match sent {
    :response(response) => Reply.of_response(response)
    :timed_out | :not_sent(:timed_out) => :failed("It didn’t arrive within five seconds.")
    :truncated(_, _) => :failed(broke_off)
    else => :failed("The site couldn’t be reached.")
  }
}

const broke_off = "Only a part of it arrived."

fn Reply.of_response(response: Response) -> Reply {
  if response.status is 404 | 410 {
    return :missing("It isn’t in the page’s folder on the site.")
  }

  if response.status != 200 {
    return :failed("The site answered with status {response.status}.")
  }

  if response.truncated and response.body.size <= list_file.max_bytes { return :failed(broke_off) }

  // A good list is used whatever type the site gives it.
  edition = Edition.read(list_file.text_of(response.body)) catch refusal {
    if is_web_page(response) { return :missing("The site sent a web page in its place.") }
    return :failed(refusal.reason)
  }

  :good(edition)
}

// A site may label a page wrongly, or a list, so the label doesn't decide by itself.
fn is_web_page(response: Response) -> Bool {
  body = response.body.strip_prefix("\u{feff}") else response.body
  label = (response.header("content-type") else "").lower_ascii()
  body.trim().starts_with("<") or (label.contains("html") and body.contains("<"))
}

// `at` is when the list was asked for, so the later of two is the one that the site had last.
pub data Load { edition: Edition, at: Moment }

pub type Publication {
  // The last good load, in this visit or an earlier one.
  pub readonly latest: Load?,
  pub readonly is_awaited: Bool = true,
  // Why this visit's load failed.
  pub readonly failure: Text? = none,
}

pub fn Publication.new(take latest: Load?) -> Publication { Publication { latest } }

pub fn Publication.hear(edit self, take reply: Reply, asked_at: Moment) {
  // Only a good list takes another's place, and it does so whole.
  claim if reply is :good(edition) {
    @latest == Load { edition, at: asked_at }
  } else {
    @latest == old @latest
  }

  claim (@failure is not none)
    == (reply is :failed(_) or (reply is :missing(_) and @latest is not none))
  claim not @is_awaited

  (@is_awaited, @failure) = (false, none)
  match reply {
    :good(edition) => @latest = Load { edition, at: asked_at }
    :missing(reason) => if @latest is not none { @failure = reason }
    :failed(reason) => @failure = reason
  }
}
