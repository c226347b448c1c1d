"""Runs plans on the Python that the page shows, for same_as_page.stet."""
import json
import sys

request = json.load(sys.stdin.buffer)
exec(request["program"])

KINDS = {"chaining": Chaining, "linear": LinearProbing, "robin_hood": RobinHood}


def show(slot):
    if slot is EMPTY:
        return ""
    if slot is MARKER:
        return "†"
    return " ".join(slot) if isinstance(slot, list) else slot


def outcomes(trial):
    table = KINDS[trial["strategy"]](trial["slot_count"], trial["limit"] / 100)
    for operation in trial["operations"]:
        verb, word = operation.split(" ")
        was_there, earlier = table.find(word), table.slots
        {"add": table.add, "find": table.find, "remove": table.remove}[verb](word)
        slots = [show(slot) for slot in table.slots]
        was_rebuilt = table.slots is not earlier and len(slots) == len(earlier)
        yield {"was_there": was_there, "was_rebuilt": was_rebuilt, "word_count": table.count, "slots": slots}


print(json.dumps([list(outcomes(trial)) for trial in request["trials"]]))
