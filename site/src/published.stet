// The list that the caretaker has put on the site, which every load of the page asks for.
import web
import ./publication { Publication, Reply }

var known = Publication(none)

pub live list = @known.latest?.edition.list
pub live is_awaited = @known.is_awaited

task load {
  asked_at = Clock.now()

  // The address is in the page's own folder, and a request doesn't use the browser's cache.
  reply = Reply.of(await web.send("./bin-list.csv", publication.request))
  @known.hear(reply, asked_at)
}
