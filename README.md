# Which Bin Is It

A waste sorting drill for the new residents of a German housing cooperative. You throw a dozen
household objects away, and the page works out the rule that you were really following, such as
“Anything plastic goes in yellow.” Then it hands you the things that break it, and prints a card for
your kitchen.

It's a web page with no server, written in Stet. Stet's pages are experimental, and this one has
been tried only in Chromium.

    stet run --watch    # serves it at http://127.0.0.1:8080 (needs Node 22.15 or later)
    stet test           # runs the tests, and with --scripts the built page in Chromium too
    stet prove          # proves the claims
    stet release        # writes the site to site/dist, which works in any folder

## Using it

- **Sort.** Pull off the lid and the sleeve, and drag each piece to a bin. You can also tap a piece
  and then a bin, or use the keys 1 to 6, P to pull and U to undo. Nothing is marked at the counter,
  so that you go on sorting as you would at home.
- **Your rules** states each rule, with the answers that it explains and its counterexamples. Those
  are marked as soon as you sort them, and the rules are fitted again. “New resident” starts over.
- **Kitchen card** has your rules, their exceptions and your other slips, laid out for A4.
- **Caretaker** edits the list: each part's material, purpose, dirt, right bin and a reason.

Edits and answers are saved in the browser, and anyone who uses it can edit its list. To move a list to
another device, download it as a CSV file, which a spreadsheet can edit, and open it there. The page
comes with site/src/sample.csv. That is only a sample, since the rules differ from town to town.

In a file, role, material, purpose, dirt, bin and picture may be spelled as in a download
(`take_back`) or in the page's English (“Take-back”), in any capitals. An empty picture gets the one
that the editor starts with for that role. Any other empty or unknown value there is refused, with
its column and line.

## Publishing the list

Press “Download” on the Caretaker screen, and put that file in the page's folder on the site, beside
index.html, under just the name bin-list.csv. There's nothing to rebuild. To correct the list, replace
the file. None comes with the page, so keep yours when you upload a new release.

- **The list in use** is this browser's own (a saved edit or an opened file), else the published one,
  else the sample. The first edit starts from the list in use, and makes an own list even if it's taken
  back later.
- **Every load fetches the file afresh,** and reads it as “Open a list” would. The browser keeps a copy
  of the last good one, and uses that at once. Without room for a copy, the list serves that visit. A
  browser that has only the sample shows “Loading the list…”, for five seconds at most.
- **A load fails** on an error, an unusable file, or five seconds without the whole reply. The Caretaker
  screen says why. Unless an own list is in use, so does a notice on every screen and the card, with
  the day of the copy on the device's calendar. A missing file (404 or 410), or a web page in its place,
  is a failure only if there's a copy. So taking the file away doesn't bring the sample back.
- **An own list that differs** from the last published one that the browser loaded says so, on every
  screen and the card. The Caretaker screen names each part that's Added, Removed or Changed, by exact
  name. Any column counts, but the order of objects doesn't. An own list that equals the published one
  is still kept, so later corrections reach that browser only after “Revert” or “Use the published
  list”.
- **“Revert”** on a difference takes the part's whole object from the published list that it was
  compared with. That's its object in the own list, or for a Removed part in the published one, and
  objects go by exact name. One that both lists have keeps its place, one that's only in the own list
  is removed, and one that's only published is added at the end. It doesn't ask, and its message offers
  Undo, which puts the caretaker's version back in its place. A double click reverts one object.
- **A Revert or its Undo is refused,** and says why, if it would bring in a name that another object
  has, as after a lid was moved or an object renamed. That other part has to be reverted or renamed
  first. It's also refused if the object has changed in the meantime, so Undo never drops a later edit.
- **“Changed since you sorted it”** heads “Your rules”, with each listed part whose bin differs from
  what it was at the resident's latest throw of it, however the list changed. Answers that were saved
  by earlier versions of the page are never flagged.

## Limits

- Answers go by a part's exact name, and don't follow a renaming.
- A site has one copy of the page, since copies share what's saved.
- A file may have 1 MB. A larger download comes with a warning that it can't be opened again.
- A page that's left open gets a newly published list when it, or another tab, is next loaded.

## How a rule is found

A rule names up to two of material, purpose and dirt, and one bin. It counts as a habit once it
explains three answers, and the resident has kept to it three times in four. Each answer that follows
it scores 1, each that goes against it costs 2, and a tie goes to the rule with fewer traits. The
best rule is taken, and the search goes on among the answers that it doesn't explain. The right bins
play no part in this.

Every throw is an answer, including a second try at the same part. Answers are kept by the part's
exact name, so they stop counting while that name isn't on the list.

## The rules that it keeps

**The list alone decides the right bin, and each separable part has exactly one.**
- Proved: no list has two parts of the same name, whatever their capitals, so looking a part up
  gives its one entry. Every answer is judged by a part that's on the list now.
- Proved: an edit saves what the editor holds for each part, and changes no other object.
- Proved: while the saved list can be read, an edit is refused only for a missing name or bin, a text
  that's too long, a name that's taken, or an object that has changed since its editor was opened, as
  it may in another tab. Such an object can't be removed from that editor either.
- Proved: a list and the rows of its file have the same parts, with the same bins, on the same
  objects. That holds for a download, and for any file that's accepted.
- Proved: each part of a dealt object stays on the counter until it's thrown, or another round
  begins. The object can be thrown just when its lid and its sleeve are off. A refused throw changes
  nothing.
- Proved: only the caretaker's screen calls the functions that change the list. Replacing the whole
  list, or starting over for a new resident, needs a yes in a dialog.
- Only tested: that a new part starts with no bin chosen, so that the page never guesses one.
- Only tested: turning rows into CSV text and back, with both spellings of every value, that a good
  file is accepted, and the 1 MB limit. Each download is read back as it's made, and comes with a
  warning if it would be refused.
- Only tested: which names count as taken because they look alike, as with a doubled space or a soft
  hyphen. An older saved list that has such a pair still loads, and its other objects can be edited.
  Neither of the pair can be saved, or brought back by Undo, while the other has its name.

**An edit changes only the fields that the caretaker changed.** The editor shows each line break in a
name or a reason as one space. Besides LF, CR and CR LF, that's Unicode's VT, FF, NEL, LS and PS.
- Proved: a field that's still as the editor first showed it is saved exactly as it was, on a lid or a
  sleeve too. Any other name or reason is saved as it stands in its field, without spaces at its ends.
- Only tested: how line breaks are shown, and that the browser's fields hand back what they were given.

**Opening an object and saving it unchanged never alters what the browser has saved, or which list is in
use.** A Save that would leave the object exactly as it is closes the editor, and says “Nothing was
changed.” It's refused wherever an edit would be. It doesn't try again to save an earlier edit that the
browser had no room for, which the next real edit does.
- Only tested: for generated objects and changes that are taken back before Save, with the sample, a
  published list, its copy, an own list, and one that couldn't be saved.

**The sample is never passed off as the cooperative's list, on screen or on paper.** While it's in
use, every screen and the card say “This is a sample list. Your cooperative’s bins may differ.” A
published list is the cooperative's, even if it equals the sample. So is a saved edit or an opened
file, until “Restore the sample”, which “Use the published list” replaces once one is known.
- Only tested: all four screens, on screen and in print, for nine ways to come by a list with nothing
  published, and on screen for a published list and for each way that its load can fail.

**A saved list that can't be read is never overwritten until the caretaker says yes to replacing it.**
The page warns, and uses the last list that it read, or after a reload the published one, else the
sample. Adding, saving, removing, Revert and Undo are refused, and what was typed stays, until the
caretaker opens a list, uses the published one or restores the sample. A refused Undo isn't offered
again.
- Only tested: those refusals, also in a tab that hasn't yet heard of the damage. A browser has no lock
  on its storage, so damage done in the same few milliseconds as an edit can be missed.

**Loading the published list never alters a browser's own list, readable or not, or its answers.**
- Proved: a load writes nothing to the browser's storage but its own copy.

**A published list is used whole or not at all, and a browser with a copy never falls back to the
sample.** If a newer list finds no room, the earlier copy stays, with its own day. A copy that can't be
read counts as none, until a good load replaces it.
- Proved: the site's reply only gives a list if its status is 200, the browser saw no sign that it broke
  off, and all that arrived passes as a file for “Open a list”. That list replaces the last good one
  whole, and no other reply changes or drops it. A missing file is a failure if there's a last good
  list, and not otherwise.
- Neither proved nor checked: that what arrived is all of the caretaker's file. One that's cut short
  between rows or inside a reason, as by a broken upload, can pass as a shorter list, with no notice.
  So look at the count of objects on the Caretaker screen after publishing.
- Only tested: that a good file is used, which list is in use, saving the copy and reading it back, the
  five seconds, what counts as missing, the notices, and two tabs that load at once. test/hosted.mjs
  tries the built page in a folder of a caching site, with 1 MB and with the storage full.

**An own list that differs from the published one always says so, and the caretaker is shown exactly
the parts that differ.**
- Proved: the differences are exactly the parts whose name is in only one of the two lists, or whose
  row in a download isn't the same in both. So no change of bin, trait, picture or reason is missed.
- Only tested: the notice, and the table with its pages.

**Revert and its Undo change no other object, and never the copy of the published list or a resident's
saved answers. After “Reverted”, that object is exactly as published, or gone if it isn't published.**
Where that would give two parts one name, Revert is refused. So two objects that have traded lids can't
be reverted until one of the lids has been renamed or taken off.
- Proved: Revert acts on the object that has the part in the own list, else in the published one. If
  it's accepted, that object is as published, in its place or at the end, or gone. Neither Revert nor
  Undo changes, adds, drops or reorders any other object.
- Proved: an Undo that's accepted straight after its Revert gives back the very same list. If other
  objects have come or gone in between, a removed object may come back in another place.
- Proved: while the saved list can be read, Revert and Undo are refused only for a name that's taken or
  an object that has changed. A refusal changes nothing.
- Only tested: that the copy and the answers stay the same byte for byte, which lists and which part
  the button passes on, saving, the messages, two tabs, and the buttons by keyboard in a window 390
  wide. Their names are checked, but no real screen reader has been tried. test/hosted.mjs reverts with
  two lists of 1 MB.

**Undo straight after a removal gives back the same objects in the same order.** As after Revert, the
object may come back in another place if others have come or gone in between. The own list stays. Undo
is still refused while the saved list can't be read, and for one of an older list's look-alike pair,
since a resident would see one part with two bins.
- Proved: a removal takes out just that object, and an Undo that's accepted straight after it gives back
  the very same list.
- Only tested: the button and saving, several removals that are undone with the latest first, and a tab
  that has missed another's edit.

**When the editor, Revert or an Undo refuses a name that another object has, it names the part that's in
the way,** as the list in use spells it.
- Proved: if a name is refused, and other objects have parts that look like the object's own, the
  refusal carries the exact name of one of those parts.
- Only tested: the sentences that show that name.

**A resident hears when a bin moves.**
- Proved: each throw saves the bin that the list gave its part at the time. “Changed since you sorted
  it” gets exactly the listed parts whose latest throw saved another bin than today's, in the list's
  order. Parts go by exact name, so nobody hears of one that was renamed as well as moved.
- Only tested: what the screen shows of them, and that earlier versions' answers still open.

**An inferred rule is shown with the true count of answers that it explains.**
- Proved: in “explains 3 of your 4 answers”, the second number counts the throws of listed parts that
  fit the rule's condition, and the first counts those of them that went in the rule's bin.
- Proved: the search follows “How a rule is found”, with those numbers. Each step takes a best habit,
  and the search goes on until none is left. The screen gets all of those habits, and each rule that
  the resident tested earlier and that still explains an answer.
- Tested for all 1,680 rules that can be written: a rule's sentence names its bin, and describes
  just the parts that fit its condition.
- Only tested: the order that rules are shown in, which of two equally good rules wins, and that a
  round from the sample is enough to catch someone who sorts by material.

**Every counterexample fits the rule's condition but belongs in another bin.**
- Proved: a rule's counterexamples are exactly the listed parts that do. Nothing else is dealt as
  one, lies on the counter as one, is marked as one or is put on the card as one, even if the list is
  edited mid-round.
- Proved: the card only says that a part caught you out if you once put it in a bin that's wrong by
  today's list, though it may have been right at the time. Every such part is on the card, or counted
  under “and N more”.
- Only tested: the order of the card's entries, its stamps and its key, and that a full card from the
  sample fits one sheet, even with a long name and its notices. Longer reasons may need a second.
- “Print the card” is tested to call the `Printer` port, whose provider is proved to ask the browser
  to print. No test opens the print dialog.

**A current habit that has caused a mistake never loses its place on the card to a rule that the
resident has outgrown.** The card has room for three rules with exceptions. Habits that explain a wrong
answer come first, the one with the most leading. Ties and all other rules go in this order: outgrown
rules, tested habits, other habits. A rule is skipped if all that breaks it is printed already.
- Proved: unless it's skipped in that way, such a habit only comes after, or is left off for, habits
  that have caused at least as many mistakes.
- Only tested: the order of ties and of the other rules.

**A search finds a row by any of the words that it shows,** in any capitals, in “All your answers” and on
the Caretaker screen. With several words, a row needs them all. “Wrong” finds the wrong answers too.
- Only tested: every word in both tables, for a list with each role, trait and bin.

**The editor keeps Save and Cancel in sight, without covering the field in use or a refusal. A tag
never covers the prompt, whatever its name.**
- Only tested: both, in Chromium at four window sizes each. No real phone's keyboard has been tried.

**Where the proofs stop.**
- They cover the calculations, which are in the files of site/src that have no vars or views. Which
  list and answers the page hands to them, and what it then shows, is only tested. So are dragging, the
  keys and saving. For twelve made-up residents and lists, audit.tests reads each rule off the screen,
  and works out its count and counterexamples again.
- Four rules are about the page itself, and rest on Stet's experimental model of a page: who changes
  the list, asking first, what a load writes, and printing.
- A proof says what holds if a calculation finishes. Only the search for rules is proved to finish.
- A saved list is checked for repeated names whenever it's loaded.
- No test judges whether a drawing looks like its object.

## The code

| In site/src | |
|-|-|
| waste, picture, catalog, list_file, spelling, draft | The cooperative's list, its file and its editing |
| publication, comparison, swap | The site's reply, how an own list differs from the published one, and reverting or removing an object, with Undo |
| rule, finding, inference, diagnosis | Rules, their evidence, and fitting them |
| drill, round, deal, standing, reminder | A resident's rounds, and their card |
| cooperative, published, resident, navigation, printer | The page's state, loading and printing |
| views/ | The screens, with the drawings in views/art/ |

It uses Stet's look, tabs, dialogs, toasts, shortcuts, icons, file button and data tables, and
extra/sortable's `dragging`. It leaves out `Sortable` itself, since a bin isn't a list with an order,
and extra/undo, since Undo only has to drop the last answer.
