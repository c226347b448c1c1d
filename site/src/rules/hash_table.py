EMPTY, MARKER = None, object()


class HashTable:
    def __init__(self, size=8, limit=0.75):
        self.slots = self.new_slots(size)
        self.count, self.limit = 0, limit

    def new_slots(self, size):
        return [EMPTY] * size

    def home(self, word):
        h = 0  #: go_home
        for letter in word:
            h = (h * 31 + ord(letter)) % 2**32
        return h % len(self.slots)  #: go_home

    def find(self, word):
        found, _ = self.search(word)
        return found  #: find

    def add(self, word):
        found, at = self.search(word)
        if found:  #: duplicate
            return  #: duplicate
        while (self.count + 1) / len(self.slots) > self.limit:  #: have_room grow
            self.grow()  #: grow
            _, at = self.search(word)  #: drop_old_table
        self.put(word, at)
        if self.slots.count(MARKER) > self.slots.count(EMPTY):  #: optional add.rebuild
            self.rebuild()  #: optional add.rebuild
        self.count += 1  #: added

    def remove(self, word):
        found, at = self.search(word)
        if not found:  #: absent
            return  #: absent
        self.erase(word, at)
        if self.slots.count(MARKER) > self.slots.count(EMPTY):  #: optional remove.rebuild
            self.rebuild()  #: optional remove.rebuild
        self.count -= 1  #: removed

    def grow(self):
        words = self.words()
        self.slots = self.new_slots(2 * len(self.slots))
        for word in words:
            _, at = self.search(word)  #: move
            self.put(word, at)  #: move

    def rebuild(self):  # only linear probing has markers  #: optional
        words = self.words()  #: optional
        self.slots = self.new_slots(len(self.slots))  #: optional
        for word in words:  #: optional rebuilding.drop_old_table
            _, at = self.search(word)  #: optional rebuilding.move
            self.put(word, at)  #: optional rebuilding.move
  #: optional
    def words(self):
        return [w for w in self.slots if w not in (EMPTY, MARKER)]


class Chaining(HashTable):
    def new_slots(self, size):
        return [[] for _ in range(size)]

    def words(self):
        return [w for chain in self.slots for w in chain]

    def search(self, word):
        chain = self.slots[self.home(word)]
        for link, other in enumerate(chain):  #: chaining.pass_word
            if other == word:  #: chaining.pass_word chaining.meet_word
                return True, link  #: chaining.meet_word
        return False, len(chain)  #: chaining.meet_empty

    def put(self, word, link):
        self.slots[self.home(word)].append(word)  #: chaining.place

    def erase(self, word, link):
        del self.slots[self.home(word)][link]  #: chaining.take_out


class LinearProbing(HashTable):

    def search(self, word):
        i, spare = self.home(word), None
        for _ in self.slots:
            if self.slots[i] is EMPTY:  #: linear.meet_empty
                return False, i if spare is None else spare  #: linear.meet_empty
            if self.slots[i] == word:  #: linear.meet_word
                return True, i  #: linear.meet_word
            if self.slots[i] is MARKER and spare is None:  #: pass_marker
                spare = i  # remember the first marker
            i = (i + 1) % len(self.slots)  #: linear.pass_word
        return False, spare  #: linear.finish_lap

    def put(self, word, i):
        self.slots[i] = word  #: linear.place

    def erase(self, word, i):
        self.slots[i] = MARKER  # also called a tombstone  #: leave_marker


class RobinHood(HashTable):
    def distance(self, word, i):
        return (i - self.home(word)) % len(self.slots)

    def search(self, word):
        i = self.home(word)
        for far in range(len(self.slots)):
            if self.slots[i] is EMPTY:  #: robin_hood.meet_empty
                return False, i  #: robin_hood.meet_empty
            if self.slots[i] == word:  #: robin_hood.meet_word
                return True, i  #: robin_hood.meet_word
            if self.distance(self.slots[i], i) < far:  #: meet_richer
                return False, i  #: meet_richer
            i = (i + 1) % len(self.slots)  #: robin_hood.pass_word
        return False, None  #: robin_hood.finish_lap

    def put(self, word, i):
        while self.slots[i] is not EMPTY:  #: displaced.meet_empty
            other = self.slots[i]
            if self.distance(other, i) < self.distance(word, i):  #: displaced.meet_richer
                self.slots[i], word = word, other  #: swap
            i = (i + 1) % len(self.slots)  #: displaced.pass_word
        self.slots[i] = word  #: robin_hood.place

    def erase(self, word, hole):
        while True:
            self.slots[hole] = EMPTY  #: robin_hood.take_out
            i = (hole + 1) % len(self.slots)
            other = self.slots[i]
            if other is EMPTY or self.home(other) == i:  #: stop_shifting
                return  #: stop_shifting
            self.slots[hole] = other  #: shift_back
            hole = i  #: shift_back
