# Reviews

## 9 January 2027, at 3cca46d

Three small bugs. No wrong bin, count or counterexample was found, and Revert's two must-holds held.
“Our list” is the sample with Rubber duck in yellow.

### What I tried

All of it was in the built page, in Chromium.

- 253 Reverts on random pairs of lists, with an Undo for each that was accepted, and 30 random residents'
  counts, counterexamples and moved parts. All agreed with a separate model.
- Revert by double click, double tap and a held Enter, also where its message comes up under the
  pointer. Several Undos on offer at once, Undo after “Use the published list”, and moved or traded lids.
- Full storage in one tab and in two, and a damaged list and damaged answers.
- 30 odd files, with each that was accepted downloaded and opened again. A published file that's cut
  short, a 500, and a sign-in page in the file's place.
- Four rounds in a window 390 wide, through to the printed card. Lists of 500 and 17,000 parts, where
  each screen took under a second.

### Bugs, worst first

**1. Changing just a part's bin can rename it, so residents lose its answers and don't hear that it moved.**
- Input: publish our list with a no-break space (U+00A0) after “Newspaper”, as text that's pasted from a
  web page into a spreadsheet can have. A resident throws Newspaper and Envelope in blue. The caretaker
  opens Newspaper, changes only its bin to black, saves, and publishes the download. The resident reloads.
- Right: one difference, “Newspaper Changed Blue to Black”. Then the resident sees Newspaper under
  “Changed since you sorted it”, and “agrees with 1 of your 2 answers”. README.md says that a resident
  hears when a bin moves, nobody touched the name, and this is what happens with an ordinary space there.
- Seen: the differences are “Newspaper Added” and “Newspaper Removed”, with no bins. The resident gets no
  “Changed since you sorted it”, and reads “agrees with 1 of your 1 answer”.

**2. Editing a reason that has two lines runs its words together.**
- Input: publish our list with Envelope's reason as “Take the letter out”, a line break, and “Window may
  stay in”. Open Envelope, type a full stop at the end of its reason, and save.
- Right: only the full stop is new. The file was accepted, and the table shows “out Window”.
- Seen: the field shows “Take the letter outWindow may stay in”, and it's saved like that.

**3. Undoing two Reverts in the order they were made swaps the objects.**
- Input: with our list published, add the objects A, B and C. Revert A, and then B. Press Undo on
  “Reverted “A”.”, and then on “Reverted “B”.”
- Right: A, B, C. README.md says that Undo puts the caretaker's version back in its place.
- Seen: the saved list ends B, A, C. Nothing is lost, and undoing the later one first gives A, B, C.

### For the owner to decide

Each of these was seen, and may be as intended.

- **A published file that's cut short can pass as the whole list.** Our list, cut in the middle of Broken
  hair dryer's reason as by a broken upload, gives 14 objects of 48, with no notice. Cut after its third
  line, it gives Yoghurt cup alone, without its sleeve. A reply that states no length and breaks off does
  the same, and replaces the browser's good copy. A file has nothing that marks its end. Should it?
- **One Save with nothing changed stops corrections from reaching a phone.** Anyone can open an object and
  press Save. After the next correction that phone goes on teaching the old bin. It says “This list differs
  from the published one.”, but not what to do. If the load fails, the resident gets no notice at all.
- **The card blames a resident for a bin that moved.** They throw Rubber duck in yellow while the list says
  yellow. Once it's published in black, the card has it under “These caught you out”. Only “Your rules”
  says that it changed.
- **Two objects that have traded lids can't be reverted,** as README.md says. With Jam jar's and Honey jar's
  traded, each refusal says “Revert or rename that part first”, and reverting that part is refused too.
- **With the storage full, the page still says “Reverted”,** beside its notice that changes couldn't be
  saved, and a reload brings the difference back. If another tab saves the list meanwhile, the first tab
  keeps that notice and saves nothing more, even once there's room.
- **Saved answers that can't be read are dropped without a word.** The resident gets the welcome screen,
  whereas an unreadable list gets a warning.

## 9 January 2027, a second look, at 6ef0951

Two small bugs. No wrong bin, count or counterexample was found, and no lost data. The code is the same as
above, and I didn't try that review's findings again.

### What I tried

All of it was in the built page, in Chromium, with touch emulated.

- The counter: all 62 parts dragged by their drawings, by mouse and by finger. Held keys, double taps, two
  fingers, the right button, keys in a dialog, two tabs, and an object removed mid-round.
- 150 random residents against a separate model of “How a rule is found”, and of the card's bins, stamps,
  order and “and N more”. All agreed, and each card made a PDF of one A4 page, from dark mode. So did a full
  card with reasons of 140 characters. With 3,000 answers, a screen took under half a second.
- Searching, sorting and paging the tables. Five removals in a row, and their Undos. Long German names in
  windows 320 and 390 wide, a phone on its side, and a browser that blocks storage.
- 35 more odd files, such as repeated or misspelt columns, stray quotes, and names that look like formulas
  or numbers. Each was refused with a reason, or opened and came back the same from its download.
- Sites that compress the list, redirect it, mislabel it, or want a cookie or a password.

### Bugs, worst first

**1. Searching “All your answers” finds nothing for words that its rows show, even a bin's name.**
- Input: on the sample, throw Flat battery in take-back, Olive oil bottle in the glass bank, and Carrier
  bag, Grape punnet and Toothbrush in yellow. On “Your rules”, search for “Take-back”, then “Glass bank”,
  then “Plastic”.
- Right: Flat battery, then Olive oil bottle, then the other three. Their rows show just those words, and
  the Caretaker screen's search finds both bins by them. “Plastic” is what a resident would type to check
  “Anything plastic goes in yellow. It explains 3 of your 3 answers”.
- Seen: “No results” each time. “Yellow”, “Glass” and “Take back” do find their rows.

**2. Undo of a removal puts the object last, so it can look as if nothing came back.**
- Input: publish the sample. On the Caretaker screen, open Toothbrush, which is row 13. Press “Remove this
  object”, and then Undo.
- Right: the list as it was, with Toothbrush in row 13. TICKET.md likens this Undo to Revert's, which
  keeps the place, and the page has no way to move an object back.
- Seen: the message goes, and Toothbrush is still missing from the page of the table that's showing. It's
  row 62, on page 3, and last in a download. Nothing is lost.

### For the owner to decide

Each of these was seen, and may be as intended.

- **Two buildings with a folder each get each other's bins.** README.md allows one copy on a site, but
  nothing enforces that. With Rubber duck black in one folder's list and yellow in the other's, opening
  the second in another tab turns the first tab's duck yellow, with no notice.
- **Trying Remove and Undo on the sample makes it “The cooperative’s list”.** No part has changed, but the
  sentence about the sample goes, and stays away until “Restore the sample”.
- **A resident with no mistake can get a card that's stamped “Mostly wrong”.** It happened in 1 of 40
  flawless first rounds. With 12 of 12 right, the card had “Any clean packaging goes in yellow.”, from
  Grape punnet, Carrier bag and Empty deodorant can, though they had put Egg box in blue.
- **On a phone on its side, no bin is in sight when a round begins,** at 844 by 390. Dragging to the edge
  doesn't scroll, so the resident has to let go and scroll first.
- **A quick second tap on the same bin is dropped without a sign,** as a double tap, even at 0.35 seconds.
  Someone who doesn't notice gives their next answer for the wrong piece.
- **Escape doesn't call off a drag.** Letting go over a bin still throws, and a counterexample has no Undo.
