// The list that the caretaker has put on the site, which every load of the page asks for.
import json { Json }
import storage
import web
import ./publication { Edition, Load, Publication, Reply }

// The browser's copy of the last good load. The file takes a third of the room that its list would
// as JSON, which leaves room for an own list and the answers.
data SavedCopy { file: Text, loaded_at: Moment }
SavedCopy is Json { is_saved = true }

const storage_key = "published"

var known = Publication(saved_load())
live other_tabs = storage.watch(storage_key, on.outside_change: catch_up())

pub live list = @known.latest?.edition.list
pub live is_known = @known.latest is not none
pub live loaded_at = @known.latest?.at
pub live is_awaited = @known.is_awaited
pub live failure = @known.failure

task load {
  // A load writes its copy and nothing else, so it can't alter an own list or the answers.
  claim before Storage.set(_, key, _) { key == "published" }

  asked_at = Clock.now()

  // The address is in the page's own folder, and a request doesn't use the browser's cache.
  reply = Reply.of(await web.send("./bin-list.csv", publication.request))
  catch_up()

  // Another tab has asked since, and was answered sooner. A copy from the future only shows that
  // the device's clock was wrong.
  if @known.latest is some(latest) and asked_at < latest.at <= Clock.now() {
    return @known.hear(:good(latest.edition), latest.at)
  }

  if reply is :good(edition) { save_copy(edition, asked_at) }
  @known.hear(reply, asked_at)
}

// Without room, the list still serves this visit, and any earlier copy stays.
fn save_copy(edition: Edition, at: Moment) {
  _ = Storage.set(:local, storage_key, json.encode(SavedCopy { file: edition.file, loaded_at: at }))
}

// A copy that can't be read is as good as none, and the next good load replaces it.
fn saved_load(after: Moment? = none) -> Load? {
  saved = try json.try_decode<SavedCopy>(try Storage.get(:local, storage_key))
  if after is some(earlier) and saved.loaded_at <= earlier { return none }
  edition = Edition.read(saved.file) catch _ { return none }
  Load { edition, at: saved.loaded_at }
}

// Tabs share the answers, so they judge them by the same list.
fn catch_up() {
  if saved_load(after: @known.latest?.at) is some(newer) {
    @known.hear(:good(newer.edition), newer.at)
  }
}
