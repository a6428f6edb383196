"""The reader's passes, in order. Each takes all that it needs as arguments, and returns what it finds.

None of them writes on the tree or on a Scope. The only marks on nodes are the two that `parse` leaves.
"""
from functools import cached_property

from stet import Name, Routine

from .assigned import names_assigned_in
from .calls import Code
from .copies import find_copies
from .decimals import parse_keeping_digits
from .deeds import Deeds
from .effects import Effects, find_effects
from .expressions import Expressions
from .fields import Fields, find_fields
from .graph import EXACT, WARY
from .labels import Labels, find_labels
from .lengths import Lengths, find_lengths, find_resized
from .mangling import spell_out_private_names
from .meanings import mark_meanings
from .members import counter_members
from .objects import Objects
from .origins import Origins
from .places import forget_places
from .privacy import Privacy
from .resizes import Resizes
from .scopes import FUNCTIONS, Scope
from .sharing import Sharing
from .sizers import Sizers
from .sorts import FileSorts
from .statements import Statements


def parse(text):
    """Returns the top level's Scope. Two marks are left on the nodes, and only the module that sets each reads it.

    - `digits`, on a decimal, for `exact_value` in decimals.py.
    - `meanings`, on a name, for `meaning` and the like in meanings.py. Nearly every pass asks those.
    """
    forget_places()
    tree = parse_keeping_digits(text, "exec")

    # The parser alone accepts a break outside a loop, and the like. The code is thrown away.
    compile(text, "script", "exec", dont_inherit=True)

    spell_out_private_names(tree)  # A Scope lists its names, so they have to be final by then.
    top = Scope(tree)
    mark_meanings(top)
    return top


class File:
    """What doesn't depend on the fields to keep is found once. The costly parts are only found if a pass asks."""

    def __init__(self, top, line_count):
        self.top, self.line_count = top, line_count
        self.scopes = list(top.with_descendants())
        self.routine_scopes = [each for each in self.scopes if each is top or isinstance(each.node, FUNCTIONS)]
        self.counters = counter_members(top)
        self.sharing = Sharing(top)
        self.sizers = Sizers(top)
        self.lengths = {scope: find_lengths(scope, self.sizers) for scope in self.routine_scopes}

    @cached_property
    def code(self):
        return Code(self.top)

    @cached_property
    def privacy(self):
        return Privacy(self.code)

    def read(self, *extras):
        """For each list of extra fields, a table of the routines by their Scopes."""
        return [self.routines(fields, effects) for fields, effects in self.follow_fields(extras)]

    def follow_fields(self, extras):
        """For each list of extra fields, each scope's Fields and each routine's Effects.

        These are all found first, so that the file's deeds are only found once, and needn't stay in memory.
        """
        no_fields = {scope: Fields(scope) for scope in self.scopes}

        # Even with no fields, a `+=` may wake code that assigns a global.
        if not self.counters and not self.sharing.may_be_written_unnamed():
            return [(no_fields, {scope: Effects() for scope in self.routine_scopes}) for _ in extras]
        deeds, found = Deeds(self.code, find_copies(self.code, WARY), self.privacy, self.counters), []
        for extra in extras:
            fields = {scope: find_fields(scope, self.counters, extra, deeds) for scope in self.routine_scopes}
            effects = {scope: find_effects(scope, fields[scope], deeds) for scope in self.routine_scopes}
            found.append((no_fields | fields, effects))
        return found

    def routines(self, fields, effects):
        origins = Origins(fields)
        resized = self.resized(fields, origins)
        labels = find_labels(self.code, self.counters, fields) if self.counters else Labels(self.scopes)
        objects = Objects(fields, labels)
        sorts = FileSorts(fields, origins, labels, self.counters, self.sharing.is_reflective)

        routines = {}
        for scope in self.routine_scopes:
            lengths = self.lengths[scope]
            names = self.names(scope, fields[scope], objects.names_in(scope, lengths), sorts.of_names(scope))
            statements = Statements(scope, fields[scope], effects[scope], lengths, resized.get(scope, {}), origins)
            routines[scope] = self.routine(scope, names, statements.block(scope.body))
        return routines

    def resized(self, fields, origins):
        """For the routines that reread a length."""
        if not (rereading := {scope: lengths for scope, lengths in self.lengths.items() if lengths.reread}):
            return {}
        resizes = Resizes(self.code, find_copies(self.code, EXACT), self.privacy, self.sizers, origins)
        return {scope: find_resized(scope, fields[scope], lengths, resizes) for scope, lengths in rereading.items()}

    def names(self, scope, fields, objects, sorts):
        assigned, shared = names_assigned_in(scope), self.sharing.shared_names(scope)
        return [
            Name(
                text=name,
                is_field=name in fields.by_text,
                is_input=fields.is_input(name),
                is_unset_on_entry=name in assigned and not scope.is_input(name),
                is_shared=name in shared,
                seems_object=name in objects,
                is_measured=name in self.lengths[scope].measured,
                on_entry=sorts[name][0],
                after_call=sorts[name][1],
            )
            for name in fields.with_names()
        ]

    def routine(self, scope, names, body):
        if scope is self.top:
            return Routine("<script>", True, 1, self.line_count, names, body)
        return Routine(scope.full_name(), False, scope.node.lineno, scope.node.end_lineno, names, body)


def lone_expression(node):
    """One that's in no routine, such as a side of the user's equation."""
    return Expressions(Fields(None), Effects(), Lengths(), {}, Origins({})).expression(node)
