# Inside a Hash Table

This is a web page for anyone who's preparing for interviews. You type words to add, find and remove,
and it follows each one slot by slot through chaining, linear probing and Robin Hood hashing. It also
shows the move to a larger table, and the rebuild that clears markers. It has no server.

It's written in Stet, whose pages are experimental, and it has been tried only in Chromium.

## Running it

Run this in the project's folder, and open the address that it prints.

    stet run --watch

Press **Clear**, type `cat pig` under "Try your own words", and press **Add**. Both words have slot 6
as their home, so "cat" goes in slot 6, and "pig" collides with it and goes on to slot 7. After about
15 seconds the page says "Added “pig”" and "That took 2 probes.", and the meter says "2 in 8 slots ·
25% full · grows past 6".

From there, the tabs show the same operation in each kind of table. Or choose one of the seven
**lessons**, each of which answers an interview question, and press **Play**.

`stet release` writes the site to site/dist, which has to be served at the top of a site. The checks
need Chromium and Python 3, and this runs them all:

    stet prove --thorough && stet test --thorough --scripts

## The rules of the table

Each rule that is proved begins with **Proved**. Any other rule in this file is at most
tested. [What's proved, and what's only tested](#whats-proved-and-whats-only-tested)
says where the proofs stop.

### Adding, finding and removing

- **Proved:** After every operation, each stored word can be found and appears exactly once. The stored
  words are just those that were added and not removed since, even when the table grows or is rebuilt.
  No other word is found.
- **Proved:** Deleting a word never hides another. Whether an operation finds its word depends only on
  the adds and removes of that same word.
- "Exactly once" is about the table after each operation. During a search, a stored word is drawn both
  in hand and in its slot, and a new word is out of sight while the table grows.

### Words and their homes

- So that it can be drawn, a word has up to 12 characters, which are letters, digits, `-`, `_` and
  apostrophes.
- Words with different characters are different words, however alike they look, as `don't` and `don’t`
  are. Case matters too. But a word is first put in Unicode's composed form (NFC), so `café` is one word
  whether its accent is part of the `é` or follows an `e`.
- **Proved:** A word's hash is `h × 31 + code` over its characters, in 32 bits. Its home is its hash
  modulo the number of slots.

### Collisions

- **Proved:** In chaining, a new word joins the end of its home's chain.
- **Proved:** In linear probing, a new word takes the first slot from its home that has no word, and so
  reuses the first marker that it passed. No other slot changes.
- If no slot is empty, a search stops after one lap.
- **Proved:** In a Robin Hood insertion, a word loses its slot only to one that's farther from home
  there. So on a tie it stays.
- While a word that Robin Hood displaced is in hand, the "home" label and the worked hash are its own.
  They stay so for the step that puts it down, which says how far from home it lands.

### Growing

- Fullness is words divided by slots, so markers don't count toward it, and never make the table grow.
  The fullness limit runs from 10% to 100%, and the first size from 4 to 16. A table can reach 1,920
  slots.
- **Proved:** The table grows only when an insertion would pass the limit. Then it always does, to twice
  the size, and again if the insertion would still pass it. So it may be at the limit, but is never past
  it. Adding a word that's already there never grows it, and it never shrinks.
- **Proved:** Only a first word in 4 slots, at a limit under 13%, takes a second doubling.
- Each doubling has its own steps, and drops all the markers.
- A table begins at its first size, even if the limit leaves it no room for a word. The meter then says
  "grows past 0". The first add grows it, and the narration says that there's no word to move.

### Markers and rebuilding

- A removal leaves a marker only in linear probing. Robin Hood shifts words back instead, and a chain
  closes up, so **Rebuild to clear markers** has no effect on those two.
- **Proved:** With that setting on, markers never outnumber empty slots after an operation. An add or a
  remove ends with one rebuild just when they otherwise would. So a tie doesn't cause one, and nor does
  an add that grows the table. With the setting off, nothing does.
- **Proved:** A rebuild never changes the table's size or which words are stored. It leaves no marker.
- A rebuild moves every word to a fresh table, even one that was just added. They go in slot order from
  slot 0, each in its own step. Those steps and their probes belong to the operation that caused them,
  whose answer is unchanged.

### Distances and probes

- **Proved:** Each word's place and distance are reported correctly. Its distance is the number of slots
  from its home, round the end if need be, or the number of links before it in its chain.
- **Proved:** Finding a stored word takes one probe more than its distance.
- **Proved:** Miss is the probes that Find would take for a word that isn't stored, averaged over every
  slot as its home. It has two decimals, and a half is rounded up.

## The rules of the page

### The sequence and its settings

- **Add**, **Find** and **Remove** put the words that you typed at the end of the sequence, and play
  them. So that it can be drawn, a sequence has up to 100 operations.
- **Edit** takes a whole sequence as text, such as `add cat dog` and then `remove cat`. Only the first
  word of a line, or the first after a semicolon, is a verb. So `add cat, find cat` adds the word "find",
  with no warning.
- **Find words that collide** offers three that share a home with the last word in the field, or else
  with the current one. Press it again for others.
- Changing the fullness limit, the first size or **Rebuild to clear markers** runs the whole sequence
  again.
- A lesson's question and answer stay when you change its settings, though the answer may then no longer
  describe what you see.

### Stepping, and the keys

- The slider by the step's number goes to any step of the operation.
- ← and → take a step, or with Shift a whole operation. P plays and pauses. The tabs, the limit's
  slider, the Python and the comparison keep only the plain arrows while they have the focus.
- Once the editor has changes, Esc doesn't close it, but lets Tab leave the field.

### The meter, the figures and the Python

- In linear probing, the meter counts the markers apart from the words, and also the empty slots, which
  have neither.
- While two tables are drawn, the meter names the one that it describes, as its caption does: "New
  table" in growing, and "Fresh table" in a rebuild. It counts the words that have yet to move as in it.
- Below the table are a histogram of distances from home, the current step in Python, and the three
  strategies' figures side by side. A word's color and its "+2" give its distance too.
- With forced colors, as in a high-contrast theme, the histograms' bars and the meter's gauge aren't
  drawn. Their numbers are.
- The Python has the lines that rebuild only while that setting is on. It doesn't follow the other two,
  so its defaults always read `size=8, limit=0.75`.

### Links, Undo and Back

- The address holds the sequence and the settings, so they outlast a reload, and can be shared. After
  some 50 quick changes, as in a long drag of the slider, it can lag by about a second, and a reload in
  that second loses the latest change.
- A link can give any limit and any first size in their ranges. The limit's slider then sits at the
  nearest 5%.
- A link gives rebuilding as `rebuild=on` or `rebuild=off`. One that doesn't give it has it off, and one
  with any other value can't be read.
- A link that can't be read opens the first lesson, and stays in the address until something changes.
- The browser's Back returns to a sequence that a lesson, Edit or Clear replaced, even after a reload.
- **Undo** and **Redo** last until a reload, or the browser's Back or Forward. Just after one of those
  they have nothing to take back, so they never wipe out the sequence that you came to.
- Changes of the limit in a row share one Undo, however far apart they are, and even if you step or
  change tab between them. So if you change the limit, leave the site, come Back and change it again,
  there may be no Undo for it.

### Screens and scrolling

- **Add**, **Find** and **Remove** bring the table's panel to the top of the screen, unless a large
  window has room for it where it is. With the panel there, each step's slot and its word are wholly on
  the screen, and so are the narration and the step buttons. In chaining, that's the link that the step
  is about. This holds on any screen of at least 320 × 568, and on a phone held sideways at 844 × 390.
- The step slider is at least 60 pixels wide on any screen from 320 up.
- A drawing that's too tall for its box scrolls to follow the search. If you scroll it away, it comes
  back only when the search moves up or down, or the drawing, its box or the window changes size, as when
  a phone is turned. A step never scrolls the page, so you can read the Python or the comparison in peace.
- So that a large table steps promptly, slots that are far from both the view and the search aren't
  drawn, and the browser's own Find doesn't see their numbers. Every word is drawn.

## What's proved, and what's only tested

The rules that are marked **Proved** hold for any words, sequence and settings, in each strategy that
they speak of. They cover which words are stored and found, where a new word goes, when the table grows
or is rebuilt, and what a search costs. Most of the claims are on `Run.new` in
[run.stet](site/src/rules/run.stet), which the page calls to run a sequence.

It's also proved that `Run.new` runs the operations in order, with the given strategy and settings, that
it never panics or loops forever, and that the histogram counts each word that it's given once.

The proofs stop in two places.

- They're about how each operation ends. Of the steps on the way, they cover only the number of probes
  in a Find, and whether there's a rebuild. They say nothing of what's drawn.
- The three rules on where a new word goes are proved for an add that neither grows nor rebuilds the
  table, and for a single word's move to another table. Where each word ends up after growing or
  rebuilding, including the new one, is only tested.

One thing is checked at run time. A step that lifts a word from an empty spot, or puts down one that
isn't in hand, panics and isn't drawn.

The rest is only tested.

| What | How it's tested |
|-|-|
| The playback | At every step, each stored word is seen exactly once, including the operation's own. Each step agrees with the scene, the probes go on from home one at a time, the right word's home is labeled, and the last scene is the real table. |
| The layout | The table is read back from where the words are drawn, and no two share a place. |
| Large tables | The search stays in view, even when the window changes size, and slots are drawn wherever the table is scrolled to. |
| Small screens | Each step's slot and word are measured against the screen, with the widest words on the least roomy screens, and with random sequences on random ones. The step controls are measured at 15 widths. Phones are emulated, and no real one has been tried. |
| That each doubling has its own steps | There are examples, and the playback's tests cover it. |
| The Python | The text that's shown is run, with rebuilding on and off. After every operation it has the page's answer, size and slots. It rebuilds when the page does, and it grows when the page does at every limit and first size. The lines that light up are read back for a few steps. Otherwise it's only tested that some do. |
| A chain's order after a removal, Robin Hood's shifts, the order of moves in growing and rebuilding, and that growing drops the markers | There are examples, and the page has to agree with the Python. |
| Reading words, text and links | There are examples, and every ASCII character is tried in a word. |
| The narration, the meter's name and counts, Average and Farthest, the probes of an add or a remove, and the words that collide | They're tried on examples and generated inputs. |
| Keeping a sequence | A reload, Undo and Redo follow each kind of change, and Back each that replaces the sequence. Random walks mix Back and Forward with Undo and Redo. |
| The keys | There are examples, and P and Shift with an arrow are pressed wherever Tab stops. |
| That the controls reach `Run.new`, and that the views show its results | Page tests compare them with answers worked out by hand. |

The playback and the Python are tried on the plans in
[test_inputs.stet](site/src/rules/test_inputs.stet). Those are every operation on every table that five
chosen words can make in four slots, and random sequences of up to 100 operations, each with its own
words and settings. Some are made to rebuild often.

## The code

- site/src/rules/ has no vars or views. There, a *plan* is run on a `HashTable` to give *steps*, which
  are played into a *scene*, which is laid out as a *picture*. Each file's tests are beside it.
- site/src/session/ has the page's state, with a file each for playback, changes to the plan, Undo, the
  browser's history and the address.
- site/src/views/ draws it. The *board* is the dark panel that has the table. keys.stet says who gets
  which key, and fitting.stet and fitting.css fit the board to the screen.
- site/src/page_tests/ has the tests that open the page, with a file for each subject. The scripts in
  test/ run the Python.

The page uses Stet's look, icons, tabs, dialogs, toasts, tooltips, shortcuts, data_table, code_view and
undo. Two parts that might have fitted were left out. extra/zoomable takes the arrow keys, which step
here, and a large table instead scrolls by itself to follow the search. extra/sortable would let rows
be dragged, but a row is already a button that jumps to its operation, and Edit can reorder them.
