"""Where the file may have copied each object to. This builds the graph of graph.py, and answers questions about it."""
import ast
from functools import cache

from .attributes import Attributes
from .classes import Classes
from .containers import filled_by, keys_given_by, method_of
from .graph import Graph
from .lists import Lists
from .members import is_changed
from .places import NOTHING, Inside, Instance, Value, Variable, reachable, whole
from .relays import Relays
from .tracer import Tracer


def find_copies(code, mode):
    graph = Graph(code, mode)
    classes, relays = Classes(graph), Relays(graph)
    attributes = Attributes(graph, classes)

    # First come the copies that a node shows by itself. Reading an attribute needs all the classes to have been read.
    for owner in code.classes:
        classes.read_class(owner)
    tracer = Tracer(graph, classes, attributes, relays)
    for scope in code.scopes.values():
        tracer.read_scope(scope)
    for container in filter(None, map(filled_by, code.nodes)):
        graph.add_filled(graph.place(container))

    # The next ones depend on what a place may be, and may lead to more of each other.
    lists, holders = Lists(graph), holders_of_attributes(graph)
    follow_keys(graph, holders)
    sums, count = [node for node in code.nodes if isinstance(node, ast.AugAssign)], None
    while count != (count := graph.link_count()):
        lists.follow_copies()
        for node in filter(lists.may_add_items, sums):
            classes.read_sum(node)
            follow_sum(graph, node)
        relays.follow()
        fill_originals(graph)

    # These need all the copies, and add none.
    relays.keep_receivers()
    attributes.hide_computed()
    return Copies(graph, lists, holders)


def holders_of_attributes(graph):
    """The places of the file's own objects, and of those whose attributes it assigns."""
    changed = [node for node in graph.code.nodes if isinstance(node, ast.Attribute) and is_changed(node)]
    holders = [graph.place(node.value) for node in changed] + list(map(Instance, graph.code.classes))
    return reachable(holders, graph.users.get, barred=graph.unpacked)


def follow_keys(graph, holders):
    """Going through a dictionary gives its keys. Those that may be holders are followed as its items."""
    views = [node for node in graph.code.nodes if isinstance(node, ast.Call) and method_of(node) == "keys"]
    keys = [(key, graph.place(dictionary)) for node in graph.code.nodes for key, dictionary in keys_given_by(node)]
    for key, dictionary in keys + graph.paired_keys:
        if graph.place(key) in holders:
            same = reachable(graph.may_be(dictionary), graph.users.get) if views else ()
            for each in [dictionary, *(graph.place(view) for view in views if graph.place(view.func.value) in same)]:
                graph.put(graph.items(each), key)


def follow_sum(graph, node):
    graph.add_filled(target := graph.place(node.target))
    graph.merge(target, graph.place(node.value), takes_pairs=isinstance(node.op, ast.BitOr))


def fill_originals(graph):
    """What's put in a list is in each list that it may be, but not in one that it only got items from."""
    for place in reachable(graph.filled, graph.shown_sources):
        for original in list(graph.shown_sources(place)):
            graph.share_items(original, place)
        if graph.mode.result_is_input and place in graph.outside:
            for original in graph.unseen.hidden.get(place, ()):
                graph.add_contents(original, [graph.items(place)])


class Copies:
    """A finished graph, without the methods that link places. graph.py and unseen.py explain the parts from them."""

    def __init__(self, graph, lists, holders):
        self.place, self.items, self.shown_sources = graph.place, graph.items, graph.shown_sources
        self.may_be = cache(graph.may_be)
        self.sources, self.users, self.contents = graph.sources, graph.users, graph.contents
        self.outside, self.filled, self.unpacked = graph.outside, graph.filled, graph.unpacked
        self.hidden, self.readers = graph.unseen.hidden, graph.unseen.readers
        self.lists, self.holders = lists, holders

        self.guesses = graph.unseen.links(graph.users)  # What a place may turn out to be, by a way that isn't shown.
        self.insides = {each for each in self.guesses if isinstance(each, Inside)}
        self.unseen_places = self.insides | self.outside

    def is_list_or_holder(self, place):
        """Whether the file shows it to be one."""
        return place in self.lists.shown or place in self.holders or place in self.filled

    def is_mere_copy(self, place):
        """Whether it's a variable or a value that's nothing but its sources."""
        is_unseen = whole(place) in self.outside or place in self.guesses
        return isinstance(place, (Variable, Value)) and place in self.sources and not is_unseen

    def onward(self, place):
        """What code that's handed it can get at in one step."""
        return self.sources.get(place, NOTHING) | self.contents.get(place, NOTHING) | self.guesses.get(place, NOTHING)
