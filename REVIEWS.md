# Reviews

## 9 January 2027, at 3cca46d

Three small bugs. No wrong bin, count or counterexample was found, and Revert's two must-holds held.
“Our list” is the sample with Rubber duck in yellow.

### What I tried

All of it was in the built page, in Chromium.

- 253 Reverts on random pairs of lists, with an Undo for each that was accepted, and 30 random residents'
  counts, counterexamples and moved parts. All agreed with a separate model.
- Revert by double click, double tap and a held Enter, also where its message comes up under the
  pointer. Several Undos on offer at once, Undo after “Use the published list”, and moved or traded lids.
- Full storage in one tab and in two, and a damaged list and damaged answers.
- 30 odd files, with each that was accepted downloaded and opened again. A published file that's cut
  short, a 500, and a sign-in page in the file's place.
- Four rounds in a window 390 wide, through to the printed card. Lists of 500 and 17,000 parts, where
  each screen took under a second.

### Bugs, worst first

**1. Changing just a part's bin can rename it, so residents lose its answers and don't hear that it moved.**
- Input: publish our list with a no-break space (U+00A0) after “Newspaper”, as text that's pasted from a
  web page into a spreadsheet can have. A resident throws Newspaper and Envelope in blue. The caretaker
  opens Newspaper, changes only its bin to black, saves, and publishes the download. The resident reloads.
- Right: one difference, “Newspaper Changed Blue to Black”. Then the resident sees Newspaper under
  “Changed since you sorted it”, and “agrees with 1 of your 2 answers”. README.md says that a resident
  hears when a bin moves, nobody touched the name, and this is what happens with an ordinary space there.
- Seen: the differences are “Newspaper Added” and “Newspaper Removed”, with no bins. The resident gets no
  “Changed since you sorted it”, and reads “agrees with 1 of your 1 answer”.

**2. Editing a reason that has two lines runs its words together.**
- Input: publish our list with Envelope's reason as “Take the letter out”, a line break, and “Window may
  stay in”. Open Envelope, type a full stop at the end of its reason, and save.
- Right: only the full stop is new. The file was accepted, and the table shows “out Window”.
- Seen: the field shows “Take the letter outWindow may stay in”, and it's saved like that.

**3. Undoing two Reverts in the order they were made swaps the objects.**
- Input: with our list published, add the objects A, B and C. Revert A, and then B. Press Undo on
  “Reverted “A”.”, and then on “Reverted “B”.”
- Right: A, B, C. README.md says that Undo puts the caretaker's version back in its place.
- Seen: the saved list ends B, A, C. Nothing is lost, and undoing the later one first gives A, B, C.

### For the owner to decide

Each of these was seen, and may be as intended.

- **A published file that's cut short can pass as the whole list.** Our list, cut in the middle of Broken
  hair dryer's reason as by a broken upload, gives 14 objects of 48, with no notice. Cut after its third
  line, it gives Yoghurt cup alone, without its sleeve. A reply that states no length and breaks off does
  the same, and replaces the browser's good copy. A file has nothing that marks its end. Should it?
- **One Save with nothing changed stops corrections from reaching a phone.** Anyone can open an object and
  press Save. After the next correction that phone goes on teaching the old bin. It says “This list differs
  from the published one.”, but not what to do. If the load fails, the resident gets no notice at all.
- **The card blames a resident for a bin that moved.** They throw Rubber duck in yellow while the list says
  yellow. Once it's published in black, the card has it under “These caught you out”. Only “Your rules”
  says that it changed.
- **Two objects that have traded lids can't be reverted,** as README.md says. With Jam jar's and Honey jar's
  traded, each refusal says “Revert or rename that part first”, and reverting that part is refused too.
- **With the storage full, the page still says “Reverted”,** beside its notice that changes couldn't be
  saved, and a reload brings the difference back. If another tab saves the list meanwhile, the first tab
  keeps that notice and saves nothing more, even once there's room.
- **Saved answers that can't be read are dropped without a word.** The resident gets the welcome screen,
  whereas an unreadable list gets a warning.
