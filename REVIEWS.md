# Reviews

## 2027-01-08, at 1435def

I found two small bugs, and no wrong table, wrong answer or panic. I tried the built page in Chromium,
with phones emulated.

### Bugs

1. **After a click on a tab, Shift with an arrow changes the strategy.**
   - Input: open the page, click the tab "Robin Hood", and press Shift+→.
   - Right answer: it finishes the operation, at "Added “lamb”" in Robin Hood. README.md says that
     Shift with an arrow takes a whole operation, and that the tabs keep only the *plain* arrows. The
     slider, the Python and the comparison, which are in the same sentence, do pass it on.
   - What it did: it switched to Chaining, and stayed at step 1, "Hash “lamb”". Shift+← switches to
     Linear probing.
2. **Turning a narrow phone loses the search in a large table.**
   - Input: at 320 × 568, use linear probing, 16 slots and 10%, and add w1 to w100. Go to step 2 of
     operation 100, "Slot 538 is empty". Turn the phone to 568 × 320.
   - Right answer: slot 538 is still shown. README.md says "The search stays in view, on a phone too".
   - What it did: slot 538 was over 900 px below the foot of the drawing's box, until the next step.
     Turning the other way loses it too, and so does 344 × 690. Widths of 360, 375 and 390 were fine.

### For the owner to decide

- **Should a step bring the search back after the table has been scrolled by hand?** With 16 slots and
  10%, run `add AaAaAa AaAaBB AaBBAa AaBBBB BBAaAa`, add w1 to w30, and then `find BBAaAa`. At that
  find's first probe, scroll the table away. Its other five steps, up to "Found", are all out of view.
- **Should each use of the slider have its own Undo?** Move it from 75% to 100%, change tab, go to
  another operation, and some seconds later move it to 55%. One Undo goes to 75%, with the first tab and
  operation, and never to 100%. It looks deliberate, but README.md doesn't say so.
- **Should the Python show the chosen settings?** The ticket says that it follows the new limits. It
  does if it's passed them, but at 16 slots and 10% "Whole program" still reads `size=8, limit=0.75`.
- **The address can lag by about a second** after some 50 quick changes, as in a long drag of the
  slider. A word that I added and reloaded within that second was lost. Copy link and Back were right.
- **Where a word lands isn't proved for an add that grows or rebuilds the table.** README.md read as
  if it were, and now says so. It was right in every case that I tried.

### What I tried

- 135 random sequences (6,288 operations, 30,515 steps) against a model of my own. They had all three
  strategies, first sizes of 4 to 16, limits of 10% to 100%, and rebuilding on and off. Every answer,
  table, distance and figure in the comparison agreed.
- 2,720 random steps, jumps, Undos and changes of setting, at 360 and 1280 px. The search stayed in view.
- 100 words with one hash, growing to 1,920 slots. No step or change of limit took over 0.15 s.
- Odd words (`__proto__`, `add`, combining accents, Hindi, Hebrew, 𠮷), each with a reload, and links
  that are badly encoded, too long or have extra parts.
- Double clicks, editing during playback, Back with the editor open, repeated Esc, and Undo mixed with
  Back. I also looked at the ticket's cases 7 and 8 at 390 px.
