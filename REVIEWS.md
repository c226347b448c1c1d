# Reviews

## 2027-01-08, at 1435def

I found two small bugs, and no wrong table, wrong answer or panic. I tried the built page in Chromium,
with phones emulated.

### Bugs

1. **After a click on a tab, Shift with an arrow changes the strategy.**
   - Input: open the page, click the tab "Robin Hood", and press Shift+→.
   - Right answer: it finishes the operation, at "Added “lamb”" in Robin Hood. README.md says that
     Shift with an arrow takes a whole operation, and that the tabs keep only the *plain* arrows. The
     slider, the Python and the comparison, which are in the same sentence, do pass it on.
   - What it did: it switched to Chaining, and stayed at step 1, "Hash “lamb”". Shift+← switches to
     Linear probing.
2. **Turning a narrow phone loses the search in a large table.**
   - Input: at 320 × 568, use linear probing, 16 slots and 10%, and add w1 to w100. Go to step 2 of
     operation 100, "Slot 538 is empty". Turn the phone to 568 × 320.
   - Right answer: slot 538 is still shown. README.md says "The search stays in view, on a phone too".
   - What it did: slot 538 was over 900 px below the foot of the drawing's box, until the next step.
     Turning the other way loses it too, and so does 344 × 690. Widths of 360, 375 and 390 were fine.

### For the owner to decide

- **Should a step bring the search back after the table has been scrolled by hand?** With 16 slots and
  10%, run `add AaAaAa AaAaBB AaBBAa AaBBBB BBAaAa`, add w1 to w30, and then `find BBAaAa`. At that
  find's first probe, scroll the table away. Its other five steps, up to "Found", are all out of view.
- **Should each use of the slider have its own Undo?** Move it from 75% to 100%, change tab, go to
  another operation, and some seconds later move it to 55%. One Undo goes to 75%, with the first tab and
  operation, and never to 100%. It looks deliberate, but README.md doesn't say so.
- **Should the Python show the chosen settings?** The ticket says that it follows the new limits. It
  does if it's passed them, but at 16 slots and 10% "Whole program" still reads `size=8, limit=0.75`.
- **The address can lag by about a second** after some 50 quick changes, as in a long drag of the
  slider. A word that I added and reloaded within that second was lost. Copy link and Back were right.
- **Where a word lands isn't proved for an add that grows or rebuilds the table.** README.md read as
  if it were, and now says so. It was right in every case that I tried.

### What I tried

- 135 random sequences (6,288 operations, 30,515 steps) against a model of my own. They had all three
  strategies, first sizes of 4 to 16, limits of 10% to 100%, and rebuilding on and off. Every answer,
  table, distance and figure in the comparison agreed.
- 2,720 random steps, jumps, Undos and changes of setting, at 360 and 1280 px. The search stayed in view.
- 100 words with one hash, growing to 1,920 slots. No step or change of limit took over 0.15 s.
- Odd words (`__proto__`, `add`, combining accents, Hindi, Hebrew, 𠮷), each with a reload, and links
  that are badly encoded, too long or have extra parts.
- Double clicks, editing during playback, Back with the editor open, repeated Esc, and Undo mixed with
  Back. I also looked at the ticket's cases 7 and 8 at 390 px.

## 2027-01-08, a second look, at a44635a

I found three bugs, of which the last two are small, and no wrong table, figure or panic. I tried the
built page in Chromium, with phones and their touch screens emulated. The code hasn't changed since the
review above, so its findings stand.

### Bugs

1. **On a phone, the search often goes on below the foot of the screen.**
   - Input: on a touch screen of 390 × 844, set up the ticket's case 6 in linear probing: an empty
     sequence, 16 slots and 10%. Type w1 to w100, tap Add, pause, and then tap "Finish one operation"
     again and again. Leave the page where Add scrolled it.
   - Right answer: each word is seen in its slot. The ticket says that tables "scroll to follow the
     search, on a phone too", and README.md that "The search stays in view, on a phone too".
   - What it did: at "Added “w3”", the last slot on the screen was 27, and w3 was in 28. The word was
     wholly off the screen at the end of 27 of the 100 operations. It's inside the drawing's box, but
     the foot of that box is off the screen. Scrolling the page by hand, until the tabs and the meter
     were gone, showed all 100.
   - It needs no large table. At 360 × 740 or 390 × 664, open the page, tap Clear, add w1 to w7 and
     let it play. All six moves to the larger table land off the screen.
2. **On a touch screen 320 px wide, the step slider is missing.**
   - Input: open the page at 320 × 568, with touch.
   - Right answer: there's a slider beside "Step 1 of 8", as on a wider screen.
   - What it did: the slider was 0 px wide, and nothing of it was drawn. At 344 it's 21 px wide, and at
     360 it's 37.
3. **README.md's rule on words that look alike doesn't hold for accents.**
   - Input: add `café` spelled with U+00E9, and then `café` spelled with `e` and U+0301.
   - Right answer: by README.md, two words, since "Words with different characters are different words,
     however alike they look".
   - What it did: it said "“café” was already there". The page looks right to me, and the sentence wrong.

### For the owner to decide

- **Should Undo after Back be able to lose a sequence?** Make `add x y z`, open the lesson "Markers",
  press Back and then Undo. That shows the lesson again, and now both entries in the browser's history
  are the lesson. After a reload, `x y z` is in neither Back, Forward nor Redo.
- **Should Edit warn of a verb in the middle of a line?** `add cat, find cat` adds "cat", "find" and
  "cat", and finds nothing. It follows the dialog's instructions, but it's an easy slip.
- **Should a lesson's answer stay once its settings have changed?** In "Rebuilding" with rebuilding
  turned off, it still says "Here, finding “jay” drops from 4 probes to 1".
- **Should the page support high contrast?** With forced colors, the histograms' bars and the meter's
  gauge aren't drawn. Their numbers are.

### What I tried

- Every step of 331 random sequences (62,318 steps), in all three strategies, with many full tables. I
  checked the narration's slots, distances and reasons against the drawing, and also the meter, the
  histogram, the "+2" badges and the worked hash. All agreed. For a third of them, I read each kind of
  step beside the Python that it lights.
- "Find words that collide" on 40 tables, with first sizes of 4 to 16 and up to 96 words, pressing it
  three times and then "Add all". The words were new each time, and still collided once added.
- Playing after Back, after a reload, and after leaving the site and returning. A lesson or Clear while
  the address lags. A reload with unsaved text in Edit.
- Keys on the step slider, the checkbox, a button that has just been disabled, and in "Whole program".
  Apostrophes typed key by key in Edit, and pasted text with mistakes.
- Words of 12 letters at 16 widths from 320 to 1,920 px, dark mode, and phones held sideways.
- Growing to 1,920 slots with the processor slowed four times. No step took over 0.2 s.
