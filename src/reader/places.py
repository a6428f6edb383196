"""The places where an object may be."""
from collections import defaultdict
from functools import cache

# Items of items are told apart down to here.
MAX_DEPTH = 3


class Place:
    """A variable, an attribute of any object, a node's value, a function's result, some code or a class's instances.

    A part is an attribute as it's read from one other place. With a depth of 1, it's that one's items.
    """

    __slots__ = __match_args__ = ("kind", "which", "depth")
    known = {}  # Each is made once, so that looking one up is quick.

    def __new__(cls, kind, which, depth=0):
        if (place := cls.known.get(key := (kind, which, depth))) is None:
            place = cls.known[key] = object.__new__(cls)
            place.kind, place.which, place.depth = key
        return place

    def at_depth(self, depth):
        return Place(self.kind, self.which, min(depth, MAX_DEPTH))


NOTHING = frozenset()
NAMESPACE = Place("attribute", "__dict__")
RAISED, SENT = Place("exceptions", None), Place("sent to generators", None)


def forget_places():
    """Those of the last file would keep all its nodes in memory."""
    Place.known = {(each.kind, each.which, 0): each for each in [NAMESPACE, RAISED, SENT]}


def reachable(starts, onward, barred=NOTHING):
    """`onward` gives the next ones, or None. It doesn't go on to any that are barred."""
    found = set(starts)
    waiting = list(found)
    for each in waiting:
        for new in onward(each) or ():
            if new not in found and new not in barred:
                found.add(new)
                waiting.append(new)
    return found


def spread(starts, *links):
    """Carries the things at each start along all the links, and returns a function that gives those at a place."""
    things = list({thing for each in starts.values() for thing in each})
    bits = {thing: 1 << at for at, thing in enumerate(things)}
    masks = {start: sum(map(bits.get, each)) for start, each in starts.items()}
    waiting = dict.fromkeys(masks)
    while waiting:
        level, waiting = waiting, {}
        for place in level:
            mask = masks[place]
            for end in (end for each in links for end in each.get(place, ())):
                if mask & ~(known := masks.get(end, 0)):
                    masks[end], waiting[end] = known | mask, None

    @cache
    def things_in(mask):
        return frozenset(things[at] for at, bit in enumerate(reversed(f"{mask:b}")) if bit == "1")

    return lambda place: things_in(masks.get(place, 0))


def inverse(links):
    found = defaultdict(set)
    for start, ends in links.items():
        for end in ends:
            found[end].add(start)
    return found


def whole(place):
    return place.at_depth(0)


def as_stored(place):
    """For a part, the attribute that it's read from."""
    return Place("attribute", place.which[1], place.depth) if place.kind == "part" else place


def below(place):
    """Its items, their items and so on."""
    return {place.at_depth(depth) for depth in range(place.depth + 1, MAX_DEPTH + 1)}
