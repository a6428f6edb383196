"""The places where an object may be."""
from collections import defaultdict
from functools import cache

# Items of items are told apart down to here.
MAX_DEPTH = 3


class Place:
    """Each kind is a subclass, whose comment says what its `which` is.

    With a `depth` of 1 it stands for the items of what's there, and with 2 for their items.
    """

    __slots__ = __match_args__ = ("which", "depth")
    known = {}  # Each is made once, so that looking one up is quick.

    def __new__(cls, which, depth=0):
        if (place := Place.known.get(key := (cls, which, depth))) is None:
            place = Place.known[key] = object.__new__(cls)
            place.which, place.depth = which, depth
        return place

    def at_depth(self, depth):
        return type(self)(self.which, min(depth, MAX_DEPTH))


class Variable(Place):
    """A variable, given as the Scope that owns it and its name."""

    __slots__ = ()


class Attribute(Place):
    """The attribute of this name, in any object."""

    __slots__ = ()


class Part(Place):
    """An attribute as it's read from one object, given as that object's place and the name."""

    __slots__ = ()


class Value(Place):
    """What an expression's node evaluates to."""

    __slots__ = ()


class Unpacked(Place):
    """The piece of an unpacked value that goes to a target, given as that target's node."""

    __slots__ = ()


class Result(Place):
    """What a function's Scope returns. Its items include what that yields."""

    __slots__ = ()


class Definition(Place):
    """A function, a class or a generator expression itself, given as its node."""

    __slots__ = ()


class Paused(Place):
    """A generator or a coroutine that was started from a function's node."""

    __slots__ = ()


class Instance(Place):
    """Any instance of a class's node."""

    __slots__ = ()


class Inside(Place):
    """All that's hidden in another place, however deep. See unseen.py."""

    __slots__ = ()


class MadeBy(Place):
    """What a factory from outside the file makes, given as the node that names the factory."""

    __slots__ = ()


class InheritedBy(Place):
    """What a base from outside the file keeps for the instances of a class's node."""

    __slots__ = ()


class Raised(Place):
    """Any exception. The only one is RAISED."""

    __slots__ = ()


class Sent(Place):
    """Anything that's sent to a generator. The only one is SENT."""

    __slots__ = ()


NOTHING = frozenset()
NAMESPACE, RAISED, SENT = Attribute("__dict__"), Raised(None), Sent(None)


def forget_places():
    """Those of the last file would keep all its nodes in memory."""
    Place.known = {(type(each), each.which, 0): each for each in [NAMESPACE, RAISED, SENT]}


def reachable(starts, onward, barred=NOTHING):
    """`onward` gives the next ones, or None. It doesn't go on to any that are barred."""
    found = set(starts)
    waiting = list(found)
    for each in waiting:
        for new in onward(each) or ():
            if new not in found and new not in barred:
                found.add(new)
                waiting.append(new)
    return found


def spread(starts, *links):
    """Carries the things at each start along all the links, and returns a function that gives those at a place."""
    things = list({thing for each in starts.values() for thing in each})
    bits = {thing: 1 << at for at, thing in enumerate(things)}
    masks = {start: sum(map(bits.get, each)) for start, each in starts.items()}
    waiting = dict.fromkeys(masks)
    while waiting:
        level, waiting = waiting, {}
        for place in level:
            mask = masks[place]
            for end in (end for each in links for end in each.get(place, ())):
                if mask & ~(known := masks.get(end, 0)):
                    masks[end], waiting[end] = known | mask, None

    @cache
    def things_in(mask):
        return frozenset(things[at] for at, bit in enumerate(reversed(f"{mask:b}")) if bit == "1")

    return lambda place: things_in(masks.get(place, 0))


def inverse(links):
    found = defaultdict(set)
    for start, ends in links.items():
        for end in ends:
            found[end].add(start)
    return found


def whole(place):
    return place.at_depth(0)


def as_stored(place):
    """For a part, the attribute that it's read from."""
    return Attribute(place.which[1], place.depth) if isinstance(place, Part) else place


def below(place):
    """Its items, their items and so on."""
    return {place.at_depth(depth) for depth in range(place.depth + 1, MAX_DEPTH + 1)}
