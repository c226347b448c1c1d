# Inside a Hash Table

A web page for anyone who's preparing for interviews. It follows inserts, lookups and deletions slot
by slot through chaining, linear probing and Robin Hood hashing, including the move to a larger
table. It's written in Stet, whose pages are experimental, and has been tried only in Chromium.

    stet run --watch    # serves it, and prints where
    stet release        # writes the site to site/dist, to be served at the top of a site
    stet prove --thorough && stet test --thorough --scripts    # needs Chromium and Python 3

## Using it

- Press **Play**, or choose one of six **lessons**, each of which answers an interview question.
- Type words and press **Add**, **Find** or **Remove**. They join the end of the sequence and play.
  **Edit** takes a whole sequence as text, such as `add cat dog` and then `remove cat`.
- ← and → take a step, or with Shift a whole operation. P plays and pauses.
- The tabs show the same operation in each kind of table. Changing the fullness limit or the first
  size runs the whole sequence again.
- **Find words that collide** offers three that share a home with the last word in the field, or
  else with the current one. Press it again for others.
- Below the table are a histogram of distances from home, the current step in Python, and the three
  strategies' figures side by side. A word's color and its "+2" give its distance too.
- The address holds the sequence and the settings, so they outlast a reload, and can be shared.

## The rules, and what's proved

These are proved for all three strategies, and for any words, sequence and settings. The claims are
in [hash_table.stet](site/src/rules/hash_table.stet).

1. **After every operation, each stored word can be found and appears exactly once.** No other word
   is found. Adding or removing a word loses no other, even when the table grows.
2. **Deleting a word never hides another.** Every other word is found afterward just if it was
   before.
3. **The table grows only when an insertion would pass the fullness limit.** Then it always does, to
   twice the size, so it's never past the limit.

It's also proved that no operation loops forever, and that the histogram's bars count each entry
that they're given once. The proofs are about calls that return, and don't rule out a panic.

**The rest is only tested:** the hash's value, which slot a word ends up in, distances, probe counts,
the words that collide, reading text and links, the narration, the Python, and all that's drawn. The
proved code writes down its steps, and the page plays those back. That the playback ends at the real
table, and never drops or doubles a word on the way, is tested on generated sequences. Page tests
read the drawing and the figures back, and compare them with answers worked out by hand.

## Where the brief is silent

- Fullness is words divided by slots, and may equal the limit. Markers don't count, and adding a word
  that's already there never grows the table. It never shrinks.
- Only linear probing leaves markers. A new word reuses the first that it passed, and growing drops
  them all. If no slot is empty, a search stops after one lap. Robin Hood shifts words back instead,
  and on a tie the word that's in the slot stays.
- A chain grows at its end, and a chained word's distance is the number of links before it.
- The hash is `h × 31 + code` over a word's characters, in 32 bits. Case matters.
- So that they can be drawn, a word has up to 12 characters (letters, digits, `-`, `_` and
  apostrophes), and a sequence up to 100 operations. The limit runs from 25% to 100%.

## The code

site/src/rules/ has no vars or views. There, a *plan* is run on a `HashTable` to give *steps*, which
are played into a *scene*, which is laid out as a *picture*. session.stet has the page's state, and
views/ draws it.

It uses Stet's look, icons, tabs, dialogs, toasts, tooltips, shortcuts, data_table, code_view and
undo. Two parts that might have fitted were left out. extra/zoomable takes the arrow keys, which step
here, and a large table instead scrolls by itself to follow the search. extra/sortable would let rows
be dragged, but a row is already a button that jumps to its operation, and Edit can reorder them.
