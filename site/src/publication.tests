import ./examples { small_list }

fn sent(status: u16, body: [u8], label: Str = "text/csv", truncated: Bool = false) -> SendResult {
  headers = web.Headers.of([("content-type", label)])
  :response(Response { status, headers, body, truncated })
}

fn outcome(result: SendResult) -> Text {
  match Reply.of(result) {
    :good(edition) => "{edition.list.parts.size} parts"
    :missing(reason) => "missing: {reason}"
    :failed(reason) => "failed: {reason}"
  }
}

fn download() -> Text { list_file.write(small_list()) }

test "a download is read as its list, whatever the site labels it" {
  label = each("text/csv", "application/octet-stream", "text/html")
  expect Reply.of(sent(200, download(), label: label)) is :good(edition)
    and edition.list == small_list()
}

test "only a 404 or a 410 says that the file is missing, and only a 200 has the list" {
  status: u16 = each(204, 206, 301, 304, 401, 403, 404, 410, 429, 500, 503)
  expect outcome(sent(status, download())) == match status {
    404 | 410 => "missing: It isn’t in the page’s folder on the site."
    else => "failed: The site answered with status {status}."
  }
}

test "a web page stands for a missing file, whatever its label, its size and its encoding" {
  missing = "missing: The site sent a web page in its place."
  page = "<!doctype html><title>Haus</title>"
  expect outcome(sent(200, page, label: "text/html; charset=utf-8")) == missing
  expect outcome(sent(200, "\u{feff}\n  <HTML>")) == missing
  expect outcome(sent(200, "Notice: <b>Not here</b>", label: "Text/HTML")) == missing
  expect outcome(sent(200, concat([page, [0x4d, 0xfc]]))) == missing
  expect outcome(sent(200, page.pad_end(1_000_001), truncated: true)) == missing
}

test "an unusable file fails with the reason that “Open a list” gives" {
  green = sent(200, download().replace("take_back", "green"), label: each("text/csv", "text/html"))
  expect outcome(green).starts_with("failed: bin: ") and outcome(green).ends_with("on line 9")
  expect outcome(sent(200, [0x4d, 0xfc, 0x6c, 0x6c])) == "failed: Save it as “CSV UTF-8”."
  expect outcome(sent(200, download().lines()[0])) == "failed: It lists no objects."
  expect outcome(sent(200, "")).starts_with("failed: ")
}

test "a file of 1 MB is used, and one that's a byte longer isn't" {
  full = concat([download(), "\n".repeat(1_000_000 - download().size)])
  expect outcome(sent(200, full)) == "12 parts"
  expect outcome(sent(200, concat([full, "\n"]), truncated: each(true, false)))
    == "failed: It is over 1 MB."
}

test "a file that broke off isn't used, though what came is a good list" {
  expect outcome(sent(200, download(), truncated: true)) == "failed: Only a part of it arrived."
  expect outcome(:truncated(200, :ended_early)) == "failed: Only a part of it arrived."
  expect outcome(:timed_out) == "failed: It didn’t arrive within five seconds."
  expect outcome(:lost(:no_response)) == "failed: The site couldn’t be reached."
}
