// Separate chaining: each slot holds a list of all the words whose home it is.
import ./hashing { SlotCount, home_of }
import ./steps { Entry, Search, Spot, Step, probes_in, rebuilds_in }

pub type Chaining { pub readonly chains: List<List<Text>> }
  claim @chains.size >= 1
  // A word is only ever in its home's chain.
  claim every slot, chain in @chains {
    every word in chain { home_of(word, @chains.size) == slot }
  }

pub fn Chaining.new(slot_count: SlotCount) -> Chaining {
  claim result.chains.size == slot_count and result.word_count() == 0
  claim every word: Text { result.copies(word) == 0 }

  Chaining { chains: List.filled(slot_count, List<Text>()) }
}

pub spec fn Chaining.copies(self, word: Str) -> Int {
  @chains.sum(chain => chain.count(other => other == word))
}

pub spec fn Chaining.word_count(self) -> Int { @chains.sum(chain => chain.size) }

pub spec fn Chaining.is_at(self, word: Str, link: Int) -> Bool {
  @chains[home_of(word, @chains.size)].get(link) == word
}

// An entry is in its home's chain, and its distance is the number of links before it.
pub spec fn Chaining.has_entry(self, entry: Entry) -> Bool {
  @is_at(entry.word, entry.spot.link)
    and entry.spot.slot == home_of(entry.word, @chains.size)
    and entry.distance == entry.spot.link
}

// The word has joined the end of its home's chain, and nothing else has changed.
pub spec fn Chaining.has_placed(self, word: Str, earlier: Chaining) -> Bool {
  @chains.size == earlier.chains.size and every slot, chain in earlier.chains {
    if slot == home_of(word, @chains.size) {
      @chains[slot] == chain + [word]
    } else {
      @chains[slot] == chain
    }
  }
}

pub fn Chaining.search(self, word: Str, edit steps: List<Step>) -> Search {
  claim rebuilds_in(steps) == rebuilds_in(old steps)
  claim match result {
    :found(link) => @is_at(word, link) and @copies(word) > 0
    :opening(_) => @copies(word) == 0
    :no_room => false
  }

  claim if result is not :found(_) {
    probes_in(steps) == probes_in(old steps) + @miss_probes(home_of(word, @chains.size))
  }

  claim if result is :found(link) { probes_in(steps) == probes_in(old steps) + link + 1 }

  slot = home_of(word, @chains.size)
  steps.push(:go_home(slot))
  for link, other in @chains[slot] {
    if other == word {
      steps.push(:meet_word(Spot { slot, link }))
      return :found(link)
    }

    steps.push(:pass_word(Spot { slot, link }))
  }

  steps.push(:meet_empty(Spot { slot, link: @chains[slot].size }))
  :opening(@chains[slot].size)
}

// A miss looks at each link, and then at the end of the chain.
pub fn Chaining.miss_probes(self, home: Size) -> Int {
  require home < @chains.size

  @chains[home].size + 1
}

pub fn Chaining.put(edit self, word: Str, edit steps: List<Step>) {
  claim @has_placed(word, old self)
  claim @chains.size == old @chains.size and @word_count() == old @word_count() + 1
  claim every other: Text {
    @copies(other) == (old self).copies(other) + Int(other == word)
  }

  slot = home_of(word, @chains.size)
  steps.push(:place(Spot { slot, link: @chains[slot].size }))
  @chains[slot].push(word)
}

pub fn Chaining.erase(edit self, word: Str, link: Int, edit steps: List<Step>) {
  proved require @is_at(word, link)
  claim @chains.size == old @chains.size and @word_count() == old @word_count() - 1
  claim every other: Text {
    @copies(other) == (old self).copies(other) - Int(other == word)
  }

  slot = home_of(word, @chains.size)
  steps.push(:take_out(Spot { slot, link }))
  _ = @chains[slot].remove(link)
}

pub fn Chaining.entries(self) -> List<Entry> {
  claim result.size == @word_count()
  claim every word: Text { result.count(entry => entry.word == word) == @copies(word) }
  claim every entry in result { @has_entry(entry) }

  var entries = List<Entry>()
  for slot, chain in @chains {
    for link, word in chain {
      entries.push(Entry { word, spot: Spot { slot, link }, distance: link })
    }
  }

  entries
}
