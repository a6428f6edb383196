"""The places where an object may be."""
from collections import defaultdict
from typing import NamedTuple

# Items of items are told apart down to here.
MAX_DEPTH = 3


class Place(NamedTuple):
    """A variable, an attribute of any object, a node's value, a function's result, some code or a class's instances.

    A part is an attribute as it's read from one other place. With a depth of 1, it's that one's items.
    """

    kind: str
    which: object
    depth: int = 0


NOTHING = frozenset()
NAMESPACE = Place("attribute", "__dict__")
RAISED, SENT = Place("exceptions", None), Place("sent to generators", None)


def reachable(starts, onward):
    """`onward` gives a set."""
    found = set(starts)
    waiting = list(found)
    for each in waiting:
        if new := onward(each) - found:
            found |= new
            waiting += new
    return found


def spread(starts, onward):
    """For each place, those of `starts` that lead to it."""
    return inverse({start: reachable([start], onward) for start in starts})


def inverse(links):
    found = defaultdict(set)
    for start, ends in links.items():
        for end in ends:
            found[end].add(start)
    return found


def whole(place):
    return place._replace(depth=0)


def as_stored(place):
    """For a part, the attribute that it's read from."""
    return Place("attribute", place.which[1], place.depth) if place.kind == "part" else place


def below(place):
    """Its items, their items and so on."""
    return {place._replace(depth=depth) for depth in range(place.depth + 1, MAX_DEPTH + 1)}
