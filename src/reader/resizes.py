"""What each node may do that could change the size of a list or the like, and so its length."""
import ast
from collections import defaultdict
from typing import NamedTuple

from stet import Sort

from .calls import IN_PLACE, is_imported
from .containers import APPENDERS, KEEPERS, LOOKERS, SETTERS, inputs_of, method_of
from .deeds import CALLBACKS, TO_VALUES, Deeds, Turn
from .meanings import is_call_of, may_be_call_of
from .members import given_by, is_changed
from .places import NOTHING, Attribute, Instance, Part, Place, Variable, as_stored, below, reachable, whole
from .shapes import is_slice
from .sorts import sort_of

# Methods of Python's own types.
RESIZERS = APPENDERS | SETTERS | {"add", "discard", "popleft", "remove"}
RESIZERS |= {f"{name}_update" for name in ["difference", "intersection", "symmetric_difference"]}
HARMLESS = {name for name in [*dir(str), *dir(frozenset), "most_common", "reverse", "sort"] if name[0] != "_"}

# What a change may be made to, besides the copies that the file shows. `rows.pop()` may change any list that `rows`
# could be, `totals[kind] = 0` only a dictionary, and `late += more` may well be a sum of numbers.
ANY_LIST, ANY_DICTIONARY, NO_OTHER = REACHES = "any list", "any dictionary", "no other"


class Resize(NamedTuple):
    place: Place
    reach: str


class Resizes(Deeds):
    """Its deeds are those of deeds.py, and Resizes. A builtin that only looks at a list isn't handed it."""

    def __init__(self, code, copies, privacy, sizers, origins):
        self.sizers, self.origins = sizers, origins
        nodes = code.nodes
        self.called = {node.func for node in nodes if isinstance(node, ast.Call)}
        self.given_constants = {
            target for node in nodes for target, value in given_by(node) if isinstance(value, ast.Constant)
        }
        self.defaultdicts = {copies.place(node) for node in nodes if may_be_call_of(node, "collections.defaultdict")}
        subclasses = [each for each in code.classes if "collections.defaultdict" in code.lineage(each)]
        self.defaultdicts |= {Instance(each) for each in subclasses}
        self.owners = defaultdict(set)  # What an attribute belongs to, and what a class's methods are run on.
        self.written = set()  # The Resizes that nodes make themselves.
        super().__init__(code, copies, privacy, counters=set())
        self.resizes = reachable(self.written, self.follow)

    def follow(self, resize):
        """What else it may be a change to."""
        place, reach = resize
        found = {Resize(source, reach) for source in self.copies.shown_sources(place)}
        if isinstance(place, Instance) and self.may_have_length(place):
            found |= {Resize(owner, reach) for owner in self.owners.get(place, ())}
        elif isinstance(place, Part) and self.may_have_length(place.which[0]):
            found |= {Resize(owner, NO_OTHER) for owner in self.owners.get(whole(as_stored(place)), ())}
        self.add(resize, found)
        return found

    def may_have_length(self, place):
        """One of the file's own objects only has one by a `__len__` or an outside base."""
        if not isinstance(place, Instance) or place.depth:
            return True
        family = self.code.family(place.which).intersection(self.code.classes)
        return any(self.code.inherited(each, ["__len__"]) or self.code.outside_bases(each) for each in family)

    def is_given_number(self, target):
        return sort_of(self.origins.given_to(target), lambda _: Sort.unknown) == Sort.number

    def resizing(self, node, reach):
        self.written.add(resize := Resize(self.copies.place(node), reach))
        return [resize]

    def on(self, receiver, methods):
        for method in methods:
            self.owners[Instance(method.parent.node)].add(self.copies.place(receiver))
        return super().on(receiver, methods)

    def deeds_of(self, node):
        match node:
            case ast.AugAssign():
                reach = ANY_LIST if self.copies.lists.is_sum_of_lists(node) else NO_OTHER
                resizes = [] if self.is_given_number(node.target) else self.resizing(node.target, reach)
                return resizes + self.special(node.target, IN_PLACE)
            case ast.Subscript() if is_changed(node):
                reach = ANY_LIST if is_slice(node) or isinstance(node.ctx, ast.Del) else ANY_DICTIONARY
                return self.resizing(node.value, reach) + super().deeds_of(node)
            case ast.Subscript() if self.defaultdicts and self.may_be(node.value, self.defaultdicts):
                return self.resizing(node.value, ANY_DICTIONARY) + super().deeds_of(node)
            case ast.comprehension():
                targets = [each for each in ast.walk(node.target) if isinstance(each, (ast.Subscript, ast.Attribute))]
                return [deed for each in targets for deed in self.deeds_of(each)] + super().deeds_of(node)
            case ast.Attribute():
                return self.resizes_by_attribute(node) + super().deeds_of(node)
        return super().deeds_of(node)

    def resizes_by_attribute(self, node):
        """An object's length may be that of a list in one of its attributes."""
        self.owners[Attribute(node.attr)].add(self.copies.place(node.value))
        if node.attr in RESIZERS and node not in self.called:
            self.add(self.copies.place(node), self.resizing(node.value, ANY_LIST))
        if is_changed(node) and node.attr in self.sizers.attributes:
            return self.resizing(node.value, ANY_LIST)
        may_be_list = is_changed(node) and node not in self.given_constants and not self.is_given_number(node)
        return self.resizing(node.value, NO_OTHER) if may_be_list else []

    def deeds_of_call(self, call):
        if is_call_of(call, *LOOKERS):
            return self.deeds_of_looker(call)
        if (method := method_of(call)) not in RESIZERS | HARMLESS:
            return super().deeds_of_call(call)
        receiver, inputs = call.func.value, inputs_of(call)
        if is_imported(receiver) and not isinstance(receiver, ast.Constant):
            return super().deeds_of_call(call)

        methods = [each.function for each in self.code.callees(call)[0]]
        is_resized = method in RESIZERS and not self.may_be(receiver, self.instances_with(methods))
        deeds = self.resizing(receiver, ANY_LIST) if is_resized else []
        if methods:
            return deeds + super().deeds_of_call(call)

        # Another class's method may have the same name, and `sort` hands the items to its key.
        places = self.copies.may_be(self.copies.place(receiver))
        may_be_other = any(self.is_from_outside(each) or isinstance(each, Instance) for each in places)
        if call.keywords or (may_be_other and method not in APPENDERS):
            deeds += [CALLBACKS, self.copies.place(call.func), *self.handing(inputs)]
        deeds += self.items_of([receiver]) if call.keywords else []
        return deeds if method in KEEPERS else deeds + self.looking_at(inputs)

    def deeds_of_looker(self, call):
        takes_function = is_call_of(call, "builtins.map", "builtins.filter", "collections.defaultdict")
        takes_function |= is_call_of(call, "builtins.iter") and len(call.args) > 1
        functions = call.args[:takes_function] + [each.value for each in call.keywords if each.arg in ("key", None)]
        deeds = self.looking_at(inputs_of(call))
        if functions:
            deeds += [deed for each in functions for deed in self.calling(each)] + self.items_of(inputs_of(call))
        self.add(Turn(self.copies.place(call)), deeds)  # An iterator does all this as it's asked for items.
        return deeds

    def changed_by_turn(self, result):
        """Going through a call's result may change what the call was handed, but not the result's own length."""
        return self.copies.contents.get(result, NOTHING) - below(result)

    def looking_at(self, nodes):
        others = [each for each in nodes if not isinstance(each, ast.Constant)]
        return [deed for each in others for deed in self.iterating(each) + self.special(each, TO_VALUES)]

    def items_of(self, nodes):
        return [self.copies.items(self.copies.place(each)) for each in nodes]

    def is_from_outside(self, place):
        """Whether nothing in the file shows what it holds."""
        if isinstance(place, (Variable, Attribute)):
            return whole(place) not in self.copies.sources
        return whole(place) in self.copies.outside
