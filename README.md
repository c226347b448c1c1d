# Inside a Hash Table

A web page for anyone who's preparing for interviews. It follows inserts, lookups and deletions slot
by slot through chaining, linear probing and Robin Hood hashing, including the move to a larger
table and the rebuild that clears markers. It's written in Stet, whose pages are experimental, and has
been tried only in Chromium.

    stet run --watch    # serves it, and prints where
    stet release        # writes the site to site/dist, to be served at the top of a site
    stet prove --thorough && stet test --thorough --scripts    # needs Chromium and Python 3

## Using it

- Press **Play**, or choose one of seven **lessons**, each of which answers an interview question.
- Type words and press **Add**, **Find** or **Remove**. They join the end of the sequence and play.
  **Edit** takes a whole sequence as text, such as `add cat dog` and then `remove cat`. Once it has
  changes, Esc doesn't close it, but lets Tab leave the field.
- ← and → take a step, or with Shift a whole operation. P plays and pauses. The tabs, the limit's
  slider, the Python and the comparison keep only the plain arrows while they have the focus.
- The slider by the step's number goes to any step of the operation. It's at least 60 pixels wide on
  any screen from 320 up.
- The tabs show the same operation in each kind of table. Changing the fullness limit, the first
  size or **Rebuild to clear markers** runs the whole sequence again.
- **Find words that collide** offers three that share a home with the last word in the field, or
  else with the current one. Press it again for others.
- **Add**, **Find** and **Remove** bring the table's panel to the top of the screen, unless a large
  window has room for it where it is. With the panel there, each step's slot and its word are wholly on
  the screen, and so are the narration and the step buttons. In chaining, that's the link that the step
  is about. This holds on any screen of at least 320 × 568, and on a phone held sideways at 844 × 390.
- A drawing that's too tall for its box scrolls to follow the search. If you scroll it away, it comes
  back when the search moves up or down, or the drawing, its box or the window changes size, as when a
  phone is turned. A step never scrolls the page, so you can read the Python or the comparison in peace.
- Below the table are a histogram of distances from home, the current step in Python, and the three
  strategies' figures side by side. A word's color and its "+2" give its distance too.
- The address holds the sequence and the settings, so they outlast a reload, and can be shared.
- The browser's Back returns to a sequence that a lesson, Edit or Clear replaced, even after a reload.
- **Undo** and **Redo** last until a reload, or the browser's Back or Forward. Just after one of those
  they have nothing to take back, so they never wipe out the sequence that you came to.

## The rules, and what's proved

These are proved for all three strategies, and for any words, sequence and settings. The claims are
on `Run.new` in [run.stet](site/src/rules/run.stet), which the page calls to run a sequence. They
also say that it runs the operations in order, with the given strategy and settings.

1. **After every operation, each stored word can be found and appears exactly once.** The stored
   words are just those that were added and not removed since, even when the table grows or is
   rebuilt. No other word is found.
2. **Deleting a word never hides another.** Whether an operation finds its word depends only on the
   adds and removes of that same word.
3. **The table grows only when an insertion would pass the fullness limit.** Then it always does, to
   twice the size, and again if the insertion would still pass it. So it's never past the limit. Only
   a first word in 4 slots, at a limit under 13%, takes a second doubling.
4. **With rebuilding on, markers never outnumber empty slots after an operation.** The table is
   rebuilt, once, just when they otherwise would, and never with the setting off.
5. **A rebuild never changes the table's size or which words are stored.** It leaves no marker.

These things that the page teaches are proved too.

- In linear probing, a new word takes the first slot from its home that has no word, and so reuses the
  first marker that it passed. No other slot changes.
- In a Robin Hood insertion, a word loses its slot only to one that's farther from home there. So on a
  tie it stays.
- A chained word joins the end of its home's chain.
- Each word's place and distance are reported correctly. Its distance is the number of slots from its
  home, round the end if need be, or the number of links before it in its chain.
- Finding a stored word takes one probe more than its distance.
- Looking for a word that isn't stored takes just the probes that Miss counts for its home, and Miss
  is their average over the slots, to the nearest hundredth.
- A word's home is its hash, as defined below, modulo the number of slots.

It's also proved that working out a sequence's tables never panics or loops forever, and that the
histogram counts each word that it's given once.

**Where the proofs stop.**

- They're about how each operation ends. Of the steps on the way, they cover only the number of probes
  in a Find, and whether there's a rebuild. They say nothing of what's drawn.
- The three rules on where a new word goes are proved for an add that neither grows nor rebuilds the
  table, and for a single word's move to another table. Where each word ends up after growing or
  rebuilding, including the new one, is only tested.

**The rest is only tested:**

| What | How |
|-|-|
| The playback | At every step, each stored word is seen exactly once, including the operation's own. Each step agrees with the scene, the probes go on from home one at a time, the right word's home is labeled, and the last scene is the real table. |
| The layout | The table is read back from where the words are drawn, and no two share a place. |
| Large tables | The search stays in view, even when the window changes size, and slots are drawn wherever the table is scrolled to. |
| Small screens | Each step's slot and word are measured against the screen, with the widest words on the least roomy screens, and with random sequences on random ones. The step controls are measured at 15 widths. Phones are emulated, and no real one has been tried. |
| That limits of 25% and more run as they did when that was the lowest | One sequence's tables, probes, moves and numbers of steps, as they were recorded then at each such limit and first size. |
| That each doubling has its own steps | Examples, and the playback's tests. |
| The Python | The text that's shown is run, with the setting on and off. After every operation it has the page's answer, size and slots. It rebuilds when the page does, and it grows when the page does at every limit and first size. The lines that light up are read back for a few steps. Otherwise it's only tested that some do. |
| A chain's order after a removal, Robin Hood's shifts, the order of moves in growing and rebuilding, and that growing drops the markers | Examples, and agreement with the Python. |
| Reading words, text and links | Examples, and every ASCII character in a word. |
| The narration, the meter's name and counts, Average and Farthest, the probes of an add or a remove, and the words that collide | Examples and generated inputs. |
| Keeping a sequence | A reload, Undo and Redo after each kind of change, Back after each that replaces it, and random walks that mix Back and Forward with Undo and Redo. |
| That the controls reach `Run.new`, and that the views show its results | Page tests, with answers worked out by hand. |

The playback and the Python are tried on the plans in [test_inputs.stet](site/src/rules/test_inputs.stet). Those
are every operation on every table that five chosen words can make in four slots, and random sequences
of up to 100 operations, each with its own words and settings. Some are made to rebuild often.

**Checked at run time:** a step that lifts a word from an empty spot, or puts down one that isn't in
hand, panics and isn't drawn.

## Markers, misses and rebuilding

- Markers don't count toward the fullness limit, and never make the table grow. In linear probing the
  meter counts them apart from the words, and also the empty slots, which have neither.
- **Miss** is the probes that Find would take for a word that isn't stored, averaged over every slot
  as its home. It has two decimals, and a half is rounded up.
- With **Rebuild to clear markers** on, an add or a remove that leaves more markers than empty slots
  ends with a rebuild. A tie doesn't, and nor does an add that grows the table. With it off, nothing
  does. Chaining and Robin Hood have no markers, and are unaffected.
- A rebuild moves every word, even one that was just added, to a fresh table of the same size. They go
  in slot order from slot 0, each in its own step, and no marker is left. Those steps and their probes
  belong to the operation that caused them, whose answer is unchanged.
- While two tables are drawn, the meter names the one that it describes, as its caption does: "New
  table" in growing, and "Fresh table" in a rebuild. It counts the words that have yet to move as in it.
- The Python has the lines that rebuild only while the setting is on.
- A link gives the setting as `rebuild=on` or `rebuild=off`. One that doesn't give it has it off, and
  one with any other value can't be read.

## Words

- "Appears exactly once" is about the table after each operation. During a search, a stored word is
  drawn both in hand and in its slot, and a new word is out of sight while the table grows.
- Words with different characters are different words, however alike they look, as `don't` and `don’t`
  are. But a word is first put in Unicode's composed form (NFC), so `café` is one word whether its
  accent is part of the `é` or follows an `e`.
- While a word that Robin Hood displaced is in hand, the "home" label and the worked hash are its own.
  They stay so for the step that puts it down, which says how far from home it lands.

## Where the brief is silent

- Fullness is words divided by slots, and may equal the limit. Markers don't count, and adding a word
  that's already there never grows the table. It never shrinks.
- A table begins at its first size, even if the limit leaves it no room for a word. The meter then says
  "grows past 0". The first add grows it, and the narration says that there's no word to move. If it
  takes two doublings, each has its own steps.
- Only linear probing leaves markers. A new word reuses the first that it passed, and growing drops
  them all. If no slot is empty, a search stops after one lap. Robin Hood shifts words back instead,
  and on a tie the word that's in the slot stays.
- A chain grows at its end, and a chained word's distance is the number of links before it.
- The hash is `h × 31 + code` over a word's characters, in 32 bits. Case matters.
- So that they can be drawn, a word has up to 12 characters (letters, digits, `-`, `_` and
  apostrophes), and a sequence up to 100 operations. The limit runs from 10% to 100%.
- A table can reach 1,920 slots. So that it steps promptly, slots that are far from both the view and
  the search aren't drawn, and the browser's own Find doesn't see their numbers. Every word is drawn.
- A link can give any limit in that range, and any first size from 4 to 16. The slider then sits at the
  nearest 5%. A link that can't be read opens the first lesson, and stays in the address until
  something changes.

## The code

site/src/rules/ has no vars or views. There, a *plan* is run on a `HashTable` to give *steps*, which
are played into a *scene*, which is laid out as a *picture*. session.stet has the page's state, and
views/ draws it.

It uses Stet's look, icons, tabs, dialogs, toasts, tooltips, shortcuts, data_table, code_view and
undo. Two parts that might have fitted were left out. extra/zoomable takes the arrow keys, which step
here, and a large table instead scrolls by itself to follow the search. extra/sortable would let rows
be dragged, but a row is already a button that jumps to its operation, and Edit can reorder them.
