// Sequences that each answer a question which interviewers like. One opens just where it gets
// interesting.
import ./bookmark { Bookmark }
import ./hash_table { FirstSlotCount }
import ./plan { Plan, read_operations }
import ./slots { Strategy }

pub data Lesson { key title: Text, question: Text, answer: Text, start: Bookmark }

pub const all: List<Lesson> = [
  Lesson {
    title: "Collisions",
    question: "What happens when two words want the same slot?",
    answer: "Chaining hangs both from that slot, in a list. Linear probing sends the newcomer on to "
      + "the next free slot. Robin Hood does too, but lets it take the slot of any word that’s "
      + "nearer to home. Switch tabs to see the same operation all three ways.",
    start: at(4, :linear, "add bee ant yak dove lamb; remove yak; find lamb; add cow cat pig"),
  },
  Lesson {
    title: "Markers",
    question: "Why can’t linear probing just empty a removed word’s slot?",
    answer: "A search stops at the first empty slot, so it would miss any word that had been pushed "
      + "past that one. A marker, or tombstone, says “keep going”. A new word can reuse it, but "
      + "only once the search has shown that the word isn’t stored further along. Here only "
      + "words count toward the limit, so markers can pile up. The lesson “Rebuilding” clears them.",
    start: at(3, :linear, "add bee oat mint; remove oat; find mint; add mint jay"),
  },
  Lesson {
    title: "Clusters",
    question: "Why does linear probing slow down so sharply as it fills?",
    answer: "A word whose home is anywhere in a run of full slots ends up at the end of that run. So "
      + "long runs grow fastest, and one word can join two of them. That’s primary clustering, and "
      + "a search for a missing word pays the most for it.",
    start: at(6, :linear, "add bee yak owl cat ant cod bat oat lemon; find mint", slot_count: 16),
  },
  Lesson {
    title: "Rich and poor",
    question: "What does Robin Hood hashing gain by displacing words?",
    answer: "After the same insertions, its average distance is just that of linear probing, but it’s "
      + "shared more evenly, so the longest search tends to be shorter. The order also lets a search "
      + "give up early, and a removal shift words back in place of leaving a marker.",
    start: at(4, :robin_hood, "add bee yak owl bat oat mint; find jay; remove bee"),
  },
  Lesson {
    title: "Growing",
    question: "If growing moves every word, how can insertion be O(1)?",
    answer: "A home is the hash modulo the size, so a new size means placing every word again. But the "
      + "size doubles, so each move is about twice as long in coming as the last. In all, n "
      + "insertions move fewer than 2n words, which is O(1) each, amortized.",
    start: at(6, :chaining, "add hen duck bee dove owl dog cat"),
  },
  Lesson {
    title: "Worst case",
    question: "When does a lookup take O(n)?",
    answer: "When every word has the same home. “Aa” and “BB” have the same hash here, as they do in "
      + "Java, so words of one length that are built from them collide however large the table "
      + "grows. That attack is hash flooding, and the usual defense is a hash with a secret key.",
    start: at(2, :chaining, "add AaAaAa AaAaBB AaBBAa BBAaAa; find BBBBBB", slot_count: 4),
  },
  Lesson {
    title: "Rebuilding",
    question: "What happens when markers pile up, and what can be done?",
    answer: "A search can’t stop at a marker, so markers slow a miss however few words there "
      + "are. Once they outnumber the empty slots, this table moves its words to a fresh one of the "
      + "same size. That costs a move for every word, so one operation takes O(n). It saves later "
      + "searches from passing markers, and can bring a word nearer home. Here, finding “jay” drops "
      + "from 4 probes to 1, and missing “lamb” from 6 to 2. Many real tables count markers toward "
      + "the fullness limit instead.",
    start: at(
      10,
      :linear,
      "add bee oat mint jay cat; remove bee oat mint; find jay lamb; remove cat; find jay lamb",
      clears_markers: true,
    ),
  },
]

fn at(
  turn_index: Int,
  strategy: Strategy,
  text: Str,
  slot_count: FirstSlotCount = 8,
  clears_markers: Bool = false,
) -> Bookmark {
  operations = read_operations(text) catch _ { panic("a lesson can't be read") }
  Bookmark { saved_plan: Plan { operations, slot_count, clears_markers }, strategy, turn_index }
}
