#!/bin/sh
# People may copy the Python that the page shows, so this runs it, and compares it with a set.
set -eu
cd "$(dirname "$0")/../site/src/rules"

for rebuild in off on; do
python3 -B - $rebuild <<'END'
import random
import sys

exec("".join(line for line in open("hash_table.py") if sys.argv[1] == "on" or "#: optional" not in line))

pool = "AaAa AaBB BBAa BBBB cat pig ram elm ant fox cod bee".split()
random.seed(1)
for kind in (Chaining, LinearProbing, RobinHood):
    for limit in (0.1, 0.25, 0.75, 1.0) * 50:
        table, model = kind(4, limit), set()
        for word in random.choices(pool, k=40):
            if random.random() < 0.6:
                table.add(word)
                model.add(word)
            else:
                table.remove(word)
                model.discard(word)
            assert sorted(table.words()) == sorted(model)
            assert all(table.find(other) == (other in model) for other in pool)


def slots_after(kind, added, removed):
    table = kind()
    for word in added.split():
        table.add(word)
    for word in removed.split():
        table.remove(word)
    return " ".join("!" if slot is MARKER else slot or "_" for slot in table.slots)


# It lays words out as the page's own tests expect of the Stet code.
assert slots_after(LinearProbing, "cat ant pig", "cat") == "pig _ _ _ _ _ ! ant"
assert slots_after(RobinHood, "cat ant fox pig", "") == "fox ant _ _ _ _ cat pig"
assert slots_after(RobinHood, "cat pig ram ant bee", "pig") == "ant _ bee _ _ _ cat ram"
END
done
