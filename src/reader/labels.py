"""Strings that are given to fields with the counters' names. They're only in the holders where the file shows them."""
import ast
from collections import defaultdict
from functools import cached_property

from .copies import find_copies
from .graph import EXACT
from .members import Member, entries_of, given_by, member_of
from .places import Definition, Instance, Variable, reachable
from .scopes import defaults_of, name_bound_by
from .shapes import is_text_type, may_make_object, may_make_text


def pairs_in(node):
    """Each target that it gives a value or a type, with that."""
    match node:
        case ast.AnnAssign() if is_text_type(node.annotation):
            return [(node.target, ast.Constant(""))]
        case ast.AugAssign():
            return [(node.target, ast.BinOp(node.target, node.op, node.value))]
    return given_by(node)


class Labels:
    def __init__(self, scopes):
        self.givings = set()  # The targets, and the values of entries, that give a field a string.

        # For each scope, the fields that the file may give a string, and whether that's written out.
        self.fields = {scope: {} for scope in scopes}


def find_labels(code, counters, fields):
    """`fields` has each scope's."""
    return Search(code, counters, fields).run()


class Search:
    def __init__(self, code, counters, fields):
        self.code, self.counters, self.fields, self.scopes = code, counters, fields, list(fields)
        self.found = Labels(self.scopes)
        self.holders = defaultdict(set)  # For each member, the places where it's given a string.
        self.written_holders = defaultdict(set)  # Those where that's written out, and doesn't come from a name.
        self.variables = set()  # A string that's copied from one name to another isn't followed.
        self.variables = self.text_variables()

    @cached_property
    def copies(self):
        """Most files have no labels, and never need this."""
        return find_copies(self.code, EXACT)

    def text_variables(self):
        """Those that are only ever given strings."""
        verdicts = defaultdict(list)
        for scope in self.scopes:
            given = {target: value for node in scope.nodes for target, value in pairs_in(node)}
            for node in filter(name_bound_by, scope.nodes):
                verdicts[scope.variable_of(name_bound_by(node))].append(self.may_be_label(given.get(node), scope))
            for arg, default in defaults_of(scope.node.args) if scope.parameters else []:
                verdicts[scope, arg.arg].append(is_text_type(arg.annotation) or self.may_be_label(default, scope))
        return {variable for variable, each in verdicts.items() if all(each)}

    def may_be_label(self, node, scope):
        """Whether it may be a string, and nothing shows that it may be a list or the like."""
        match node:
            case ast.Name():
                return scope.variable_of(node.id) in self.variables
            case ast.IfExp() | ast.BoolOp():
                choices = node.values if isinstance(node, ast.BoolOp) else [node.body, node.orelse]
                others = [each for each in choices if not self.may_be_label(each, scope)]
                return len(others) < len(choices) and not any(map(may_make_object, others))
        return may_make_text(node) or self.fields[scope].name_of(node) in self.found.fields[scope]

    def new_labels_in(self, scope):
        """Each is the node that stands for the giving, its member, the holder or its class, and if it's written out."""
        name_of, labelled = self.fields[scope].name_of, self.found.fields[scope]
        for node in scope.nodes:
            given = [(value, member, node, value) for member, value in entries_of(node)]
            for target, value in pairs_in(node):
                if not isinstance(target, ast.Name):
                    given.append((target, member_of(target), getattr(target, "value", None), value))
                elif isinstance(scope.node, ast.ClassDef):
                    given.append((target, Member(False, target.id), scope.node, value))
            for giving, member, holder, value in given:
                if member in self.counters and giving not in self.found.givings:
                    is_added_to = isinstance(value, ast.BinOp) and name_of(giving) in labelled
                    if self.may_be_label(value, scope) or (is_added_to and not may_make_object(value)):
                        yield giving, member, holder, may_make_object(value) or labelled.get(name_of(value))

    def originals(self, place):
        return reachable([place], self.copies.shown_sources)

    def places_given(self, member, holder):
        if isinstance(holder, ast.ClassDef):
            return {Definition(holder), *self.originals(Instance(holder))}
        originals = self.originals(self.copies.place(holder))
        return set(map(self.copies.items, originals)) if member.is_key else originals

    def run(self):
        """A field that has a string may pass it on to another."""
        while labels := [each for scope in self.scopes for each in self.new_labels_in(scope)]:
            for giving, member, holder, is_written_out in labels:
                self.found.givings.add(giving)
                places = self.places_given(member, holder)
                self.holders[member] |= places
                self.written_holders[member] |= places if is_written_out else set()
            for scope in self.scopes:
                self.add_fields(scope)
        return self.found

    def add_fields(self, scope):
        for text, (holder, member) in self.fields[scope].by_text.items():
            if member in self.holders:
                place = Variable(scope.variable_of(holder))

                # A copy of a dictionary has its keys too.
                originals = self.originals(self.copies.items(place) if member.is_key else place)
                if not originals.isdisjoint(self.holders[member]):
                    self.found.fields[scope][text] = not originals.isdisjoint(self.written_holders[member])
