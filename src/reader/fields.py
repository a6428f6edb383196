"""The fields that are counters in each scope. From here on, one is a name whose text is such as `self.counted`."""
import ast

from .members import Field, entries_of, field_of, given_by, is_all_zeros, settled_entries
from .scopes import name_bound_by


class Fields:
    """With nothing in it, the scope has no field that's a counter."""

    def __init__(self, scope):
        self.scope = scope
        self.by_text = {}  # Each Field.
        self.texts = {}  # For each node that reads or assigns one, its text.
        self.equals = {}  # For a target, the fields that its statement has just given the same value.

        # These are about the names that are given new dictionaries.
        self.entries = {}  # For such a target, each entry's field, or None if that's no counter, and its value's node.
        self.dictionaries = set()  # The nodes of those dictionaries.
        self.given_to = {}  # For an entry's value, the fields that get it.
        self.zeroed = {}  # For a target that's given `Counter()` or the like, the fields that are then 0.

    def name_of(self, node):
        """The name or the field that a node stands for, if it's either."""
        return node.id if isinstance(node, ast.Name) else self.texts.get(node)

    def variable_of(self, name):
        """As the scope has it, for a plain name. Any holder may be any other, so for a field it's only the member."""
        return (None, self.by_text[name].member) if name in self.by_text else self.scope.variable_of(name)

    def is_input(self, name):
        return self.scope.is_input(self.by_text[name].holder if name in self.by_text else name)

    def keys_of(self, holder):
        return [text for text, field in self.by_text.items() if field.holder == holder and field.member.is_key]

    def with_names(self):
        """All the names and fields that the scope uses, in order of appearance."""
        used = []
        for node in self.scope.nodes:
            used += [*self.given_to.get(node, ()), self.name_of(node) or name_bound_by(node)]
        return list(dict.fromkeys([*self.scope.parameters, *filter(None, used), *self.by_text]))


def find_fields(scope, counters, extras, deeds):
    """`extras` are fields that it has even if it never mentions them."""
    fields, own_nodes = Fields(scope), set(scope.nodes)

    def is_counter(holder, member):
        return member in counters and holder in own_nodes and deeds.stores_plainly(holder, member.is_key)

    for node in scope.nodes:
        if (field := field_of(node)) and is_counter(node.value, field.member):
            fields.texts[node] = text = field.text()
            fields.by_text[text] = field
    for field in extras:
        if field.member in counters and field.holder in scope.names():
            if deeds.stores_plainly(deeds.code.node_for(field.holder, scope), field.member.is_key):
                fields.by_text[field.text()] = field
    assignments = list(filter(None, map(given_by, scope.nodes)))
    for pairs in assignments:
        add_equals(fields, pairs)
        add_entries(fields, pairs, is_counter)
    for target, value in (pair for pairs in assignments for pair in pairs):
        if isinstance(target, ast.Name) and is_all_zeros(value):
            fields.zeroed[target] = fields.keys_of(target.id)
    return fields


def add_entries(fields, pairs, is_counter):
    unpacked = [value for target, value in pairs if isinstance(target, (ast.Tuple, ast.List))]
    for target, value in pairs:
        if not isinstance(target, ast.Name) or not entries_of(value) or value in unpacked:
            continue
        entries, _ = settled_entries(value)
        if not any(is_counter(target, member) for member, _ in entries):
            continue
        fields.dictionaries.add(value)
        fields.entries[target] = []
        for member, item in entries:
            text = Field(target.id, member).text() if is_counter(target, member) else None
            fields.entries[target].append((text, item))
            if text:
                fields.by_text[text] = Field(target.id, member)
                fields.given_to.setdefault(item, []).append(text)


def add_equals(fields, pairs):
    """After `a.n = b.n = 0` both are 0, even if `a` is `b`."""
    values = {}
    for target, value in pairs:
        if target in fields.texts:
            fields.equals[target] = [field for field, given in values.items() if given is value]
            values[fields.texts[target]] = value
        elif not isinstance(target, ast.Name):
            values.clear()
