# Which Bin Is It

This is a waste sorting drill for the new residents of a German housing cooperative. You throw a dozen
household objects away, and the page works out the rule that you were really following, such as
“Anything plastic goes in yellow.” Then it hands you the things that break that rule, and prints a card
for your kitchen. The caretaker keeps the list of objects and their right bins.

It's a web page with no server, written in Stet, so edits and answers are saved in the browser.

    stet run --watch    # serves it at http://127.0.0.1:8080 (needs Node 22.15 or later)
    stet test           # runs the tests, and with --scripts the built page in Chromium too
    stet prove          # proves the claims
    stet release        # writes the site to site/dist, which works in any folder

## An example

The page comes with a sample list, but this one is shorter. Save it as list.csv.

```csv
name,role,on,material,purpose,dirt,bin,picture,note
Yoghurt cup,body,,plastic,packaging,a_bit_dirty,yellow,cup,
Yoghurt sleeve,sleeve,Yoghurt cup,paper,packaging,clean,blue,band,
Carrier bag,body,,plastic,packaging,clean,yellow,carrier_bag,
Toothbrush,body,,plastic,hygiene,a_bit_dirty,black,toothbrush,It never packed anything.
Newspaper,body,,paper,stationery,clean,blue,newspaper,
```

1. Serve the page, and open it in a fresh browser. On “Caretaker”, press “Open a list”, choose the file,
   and press “Replace the list”.
2. On “Sort”, press “Start sorting” and then “Pull off the sleeve”. Throw the sleeve and the newspaper in
   blue, and the cup, the bag and the toothbrush in yellow, in whatever order they come.
3. Press “Show me my rule”. Among your answers, the page gives the rule, its count and its counterexample.

       The cooperative’s list agrees with 4 of your 5 answers.
       “Anything plastic goes in yellow.” It explains 3 of your 3 answers about such things.
       1 thing on the list fits the rule but belongs in another bin.
       Toothbrush Black

4. Press “Sort 1 counterexample”, and throw the toothbrush in black. That's marked “Right”.
5. Go to “Kitchen card”, where “Print the card” prints it on A4. The count now includes your last throw.

       For your kitchen
       “Anything plastic goes in yellow.” It explains 3 of your 4 answers about such things.
       Except
       Toothbrush Black It never packed anything.

To throw a piece, drag it to a bin, or tap it and then the bin. The keys 1 to 6 throw, P pulls off and U
undoes. Only counterexamples are marked at the counter, so that you go on sorting as you would at home.
“New resident”, on “Your rules”, starts over.

## Making and publishing a list

The bins differ from town to town, so a cooperative needs its own list.

1. Edit the sample on “Caretaker”, and press “Download”. A spreadsheet can edit that file too, and “Open a
   list” reads it on any device.
2. Put the file in the page's folder on the site, beside index.html, under just the name bin-list.csv.
   There's nothing to rebuild. No such file comes with the page, so keep yours when you upload a release.
3. Load the page in a browser with no list of its own, and check the count of objects on “Caretaker”.
4. To correct the list, replace the file. Each browser fetches it whenever it loads the page.

A file has a row for each part. Its role is `body`, `lid` or `sleeve`, and `on` names the object that a lid
or a sleeve is on. The note is the reason that residents read. Role, material, purpose, dirt, bin and
picture may be spelled as in a download (`take_back`) or as on the page (“Take-back”), in any capitals. An
empty picture gets the one that the editor starts with for that role. Any other empty or unknown value
there is refused, with its column and line.

A browser uses its **own list** if it has one, else the published one, else the sample. Opening a file
makes an own list. So does the first edit or removal, which starts from the list in use, even if it's then
taken back. “Use the published list” drops the own list. Until a published list is known, that button is
“Restore the sample”.

## How a rule is found

A rule names one bin, and up to two of material, purpose and dirt. It counts as a habit once it explains
three answers, and the resident has kept to it three times in four. Each answer that follows it scores 1,
each that goes against it costs 2, and a tie goes to the rule with fewer traits. The best rule is taken,
and the search goes on among the answers that it doesn't explain. The right bins play no part in this.
Every throw is an answer, including a second try at the same part.

## The rules, and what's proved of them

The first three are SPEC.md's. What's proved holds for every input, and what's tested has only been tried.

### 1. The list alone decides the right bin, and each separable part has exactly one

Names that only look alike, as with a doubled space or a soft hyphen, count as the same name. An older saved
list with such a pair loads, and its other objects can be edited. Neither of the pair can be saved, or
brought back by Undo, while the other has its name. A refusal by the editor, Revert or Undo names the part
that's in the way, as the list in use spells it.

- **Proved:** No list has two parts of the same name, whatever their capitals, and every answer is judged by
  a part that's on the list now. If other objects' parts look like a refused object's, the refusal carries
  the exact name of one of them. A list and the rows of its download, or of an accepted file, have the same
  parts, with the same bins, on the same objects.
- **Proved:** Each part of a dealt object stays on the counter until it's thrown, or another round begins.
  The object can be thrown just when its lid and its sleeve are off, and a refused throw changes nothing.
  Only the Caretaker screen calls the functions that change the list. Replacing the whole list, or starting
  over for a new resident, needs a yes in a dialog.
- **Only tested:** Tests cover which names look alike, the refusals' sentences, turning rows into CSV text
  and back, that a good file is accepted, and that a new part starts with no bin chosen.

### 2. An inferred rule is shown with the true count of answers that it explains

- **Proved:** In “explains 3 of your 4 answers”, the second number counts the throws of listed parts that fit
  the rule's condition, and the first counts those of them that went in the rule's bin. The search follows
  “How a rule is found” until no habit is left. The screen gets all of those habits, and each rule that the
  resident tested earlier and that still explains an answer.
- **Only tested:** For all 1,680 possible rules, the sentence names the bin and describes just the parts that
  fit. Tests also cover the order of the rules, which of two equally good ones wins, and that one round from
  the sample catches someone who sorts by material.

### 3. Every counterexample fits the rule's condition but belongs in another bin

- **Proved:** A rule's counterexamples are exactly the listed parts that do. Nothing else is dealt as one,
  lies on the counter as one, is marked as one or is put on the card as one, even if the list is edited
  mid-round.

### 4. The card shows the resident's mistakes, with today's habits first

It has room for three rules with exceptions. Habits that explain a wrong answer come first, the one with the
most leading. Ties and all other rules go in this order: outgrown rules, tested habits, other habits. A rule
is skipped if all that breaks it is printed already.

- **Proved:** Unless it's skipped in that way, a habit that has caused a mistake only comes after, or is left
  off for, habits that have caused at least as many. The card only says that a part caught you out if you
  once put it in a bin that's wrong by today's list. Every such part is on the card, or counted under “and N
  more”. The `Printer` port asks the browser to print.
- **Only tested:** Tests cover the rest of the order, the stamps, the key, that “Print the card” calls that
  port, and that a full card from the sample fits one sheet, even with a long name and its notices.

### 5. A resident hears when a bin moves

“Changed since you sorted it” heads “Your rules”, however the list changed. Answers that were saved by early
versions of the page are never flagged.

- **Proved:** Each throw saves the bin that the list gave its part at the time. That section gets exactly the
  listed parts whose latest throw saved another bin than today's, in the list's order.
- **Only tested:** Tests cover what the screen shows of them.

### 6. Save changes only what the caretaker changed

A Save that would leave the object as it is says “Nothing was changed.” and closes the editor, unless it's
refused as an edit would be. It never alters what the browser has saved or which list is in use, so it
doesn't retry an edit that found no room, as the next real edit does. The editor shows each line break as
one space, whether it's LF, CR, CR LF, or Unicode's VT, FF, NEL, LS or PS.

- **Proved:** An edit saves what the editor holds for each part, and changes no other object. A field that's
  still as the editor first showed it is saved exactly as it was. Any other name or reason loses the spaces
  at its ends.
- **Proved:** While the saved list can be read, an edit is refused only for a missing name or bin, a text
  that's too long, a name that's taken, or an object that has changed since its editor was opened, as it may
  in another tab. Such an object can't be removed from that editor either.
- **Only tested:** Tests cover the unchanged Save with every kind of list in use, how line breaks are shown,
  and that the browser's fields hand back what they were given.

### 7. A removal, a Revert and their Undo each change just one object

“Revert”, beside a difference from the published list, makes that part's whole object exactly as published.
Objects go by exact name. One that both lists have keeps its place, one that's only in the own list is
removed, and one that's only published goes last. Revert doesn't ask, and a double click reverts one object.
The message after a removal or a Revert offers Undo, which puts the caretaker's version back in its place.
None of these touches the answers or the copy of the published list.

- **Proved:** Revert acts on the object that has the part in the own list, else in the published one, and
  leaves it as published or gone. A removal takes out just its object. No other object is changed, added,
  dropped or reordered, and an Undo that's accepted straight afterwards gives back the very same list.
- **Proved:** While the saved list can be read, these are refused only for a name that's taken, as after a
  lid was moved, or for an object that has changed in the meantime. So Undo never drops a later edit. A
  refusal changes nothing.
- **Only tested:** Tests cover what the buttons pass on, saving, the messages, the answers and the copy,
  undoing several removals with the latest first, two tabs, and the keyboard in a window 390 wide.

### 8. The published list is used whole or not at all, and never alters an own list

Every load fetches the file afresh, and reads it as “Open a list” would. The browser keeps a copy of the last
good one, uses that at once, and then never falls back to the sample. Without room for a new copy, the list
serves that visit, and an earlier copy stays with its own day. A copy that can't be read counts as none. A
browser that has only the sample shows “Loading the list…”, for five seconds at most.

A load fails on an error, an unusable file, or five seconds without the whole reply. A missing file (404 or
410), or a web page in its place, is a failure only if there's a copy. The Caretaker screen says why. Unless
an own list is in use, every screen and the card have a notice too, with the day of the copy on the device's
calendar.

An own list that differs from the last published one that the browser loaded says so, on every screen and
the card. The Caretaker screen names each part that's Added, Removed or Changed.

- **Proved:** A reply only gives a list if its status is 200, the browser saw no sign that it broke off, and
  all that arrived passes as a file. That list replaces the last good one whole, and no other reply changes
  or drops it. A missing file is a failure just when there's a last good list. A load writes nothing to the
  browser's storage but its own copy.
- **Proved:** The differences are exactly the parts whose exact name is in only one list, or whose row in a
  download isn't the same in both. So every column counts, and the order of objects doesn't.
- **Only tested:** Tests cover that a good file is used, which list is in use, the copy, the five seconds,
  what counts as missing, the notices, the table of differences, and two tabs that load at once.

### 9. The sample is never passed off as the cooperative's list

While it's in use, every screen and the card say “This is a sample list. Your cooperative’s bins may differ.”
A published or an own list is the cooperative's, even if it equals the sample.

- **Only tested:** Tests read all four screens, and read them in print too while nothing is published.

### 10. A saved list that can't be read isn't overwritten until the caretaker says yes

The page warns, and uses the last list that it read, or after a reload the published one, else the sample.
Adding, saving, removing, Revert and Undo are refused until the caretaker replaces the list. What was typed
stays in the editor, but a refused Undo isn't offered again.

- **Only tested:** Tests cover those refusals, also in a tab that hasn't yet heard of the damage.

### 11. A search finds a row by any of the words that it shows

That holds in any capitals, in “All your answers” and on the Caretaker screen. With several words, a row needs
them all. “Wrong” finds the wrong answers too.

- **Only tested:** Tests search for every word in both tables, with each role, trait and bin.

### 12. Nothing covers what's in use

The editor keeps Save and Cancel in sight, without covering the field in use or a refusal. A tag never covers
the prompt, whatever its name.

- **Only tested:** Tests measure both in Chromium, at four window sizes each.

### Where the proofs stop

The proofs cover the calculations, which are in the files of site/src that have no vars or views. Which list
and answers the page hands to them, what it then shows, dragging, the keys and saving are only tested. The
four proofs about the page itself (who changes the list, asking first, what a load writes, and printing) rest
on Stet's experimental model of a page. A proof says what holds if a calculation finishes, and only the search
for rules is proved to finish. A saved list is checked for repeated names whenever it's loaded.

The page has been tried only in Chromium, and with no real phone, screen reader or print dialog. No test
judges whether a drawing looks like its object.

## Limits

For the caretaker:

- Anyone who uses a browser can edit its list. Corrections then reach that browser only by “Revert” or “Use
  the published list”, even if its own list equals the published one.
- A published file that's cut short, as by a broken upload, can pass as a shorter list with no notice.
- Taking the published file away doesn't bring the sample back to a browser that has a copy.
- A page that's left open gets a newly published list when it, or another tab, is next loaded.
- A site can have only one copy of the page. Two in different folders would get each other's bins.
- A file may have 1 MB. A download that couldn't be opened again comes with a warning.
- Answers go by a part's exact name, and stop counting while that name isn't on the list. So nobody hears of
  a part that was renamed as well as moved.
- Two objects that have traded lids can't be reverted until one lid has been renamed or taken off.
- Undo may put an object in another place if others have come or gone since, as when two Reverts are undone
  in the order they were made.
- If the name in the way differs only by a doubled space, the refusal seems to name the same part.
- With the browser's storage full, a change lasts until a reload. A notice says so, though the page may also
  say “Reverted”. If another tab saves the list meanwhile, the first saves no more edits until it's reloaded.
- A browser has no lock on its storage, so damage done in the same few milliseconds as an edit can be missed.

For a resident:

- The card may say that a part caught you out, though its bin was right when you threw it.
- Even a round with no mistake can show a rule that the card stamps “Mostly wrong”.
- Long reasons may take the card onto a second sheet.
- Saved answers that can't be read are dropped without a word.
- A quick second tap on the same bin is ignored as a double tap, and Escape doesn't call off a drag.
- On a phone on its side, you have to scroll to the bins first, since dragging doesn't scroll.

## The code

| In site/src | |
|-|-|
| waste, picture, catalog, list_file, spelling, draft | The cooperative's list, its file and its editing |
| publication, comparison, swap | The site's reply, the differences from it, and removal, Revert and Undo |
| rule, finding, inference, diagnosis | Rules, their evidence, and fitting them |
| drill, round, deal, standing, reminder | A resident's rounds, and their card |
| cooperative, published, resident, navigation, printer | The page's state, loading and printing |
| views/ | The screens, with the drawings in views/art/ |

A .tests file is named for the module or the subject that it tests. The tests share lists from examples.tests
and a fake site from hosting.tests. They open the page by visits.tests, edit by caretaking.tests, and read it
by screens.tests. audit.tests works out each rule's count and counterexamples again from the sentence on the
screen, by reading.tests, which shares nothing with the code. readme.tests runs the example above.
test/hosted.mjs tries the built page in a folder of a caching site, with lists of 1 MB and with the storage
full.

The page uses Stet's look, tabs, dialogs, toasts, shortcuts, icons, file button and data tables, and
extra/sortable's `dragging`. It leaves out `Sortable` itself, since a bin isn't a list with an order, and
extra/undo, since Undo only has to drop the last answer.
