"""What a routine may find in a name that other code has assigned: on entry, and after a call."""
import ast
from collections import defaultdict

from stet import Origin, Sort

from .members import Member, entries_of, is_changed, member_of
from .origins import NUMBER, parameter_sorts
from .scopes import bound_names, name_bound_by
from .sharing import generators, pauses

ORDER = list(Sort)


def latest(*sorts):
    return max(sorts, key=ORDER.index)


def sort_of(origin, sort_of_name):
    match origin:
        case Origin.known(sort):
            return sort
        case Origin.variable(name):
            return sort_of_name(name)
        case Origin.sum(parts) | Origin.either(parts):
            sorts = [sort_of(part, sort_of_name) for part in parts]
            return Sort.number if isinstance(origin, Origin.sum) and Sort.number in sorts else latest(*sorts)


def givings_in(scope, origins):
    given = [(name, Origin.known(sort)) for name, sort in parameter_sorts(scope).items()]
    given += [(name, origins.given_to(node)) for node in scope.nodes if (name := name_bound_by(node))]
    return [((scope.owner_of(name), name), scope, origin) for name, origin in given]


def member_givings_in(scope, counters, origins, labels):
    nodes = [node for node in scope.nodes if node not in labels.givings]
    given = [(member_of(node), origins.given_to(node)) for node in nodes if is_changed(node)]
    entries = [entry for node in scope.nodes for entry in entries_of(node)]
    given += [(member, origins.of_entries[value]) for member, value in entries if value not in labels.givings]
    if isinstance(scope.node, ast.ClassDef):
        given += [(Member(False, name), origins.given_to(node)) for node in nodes if (name := name_bound_by(node))]
    return [((None, member), scope, origin) for member, origin in given if member in counters]


class FileSorts:
    """Allows for all that the file gives to each variable, in any order."""

    def __init__(self, fields, origins, labels, counters, is_reflective):
        """`fields` has each scope's."""
        self.fields, self.labels, scopes = fields, labels, list(fields)
        givings = [giving for scope in scopes for giving in givings_in(scope, origins)]
        member_givings = [
            giving for scope in scopes if counters for giving in member_givings_in(scope, counters, origins, labels)
        ]
        delayed = {(scope, name) for scope in scopes for name in bound_names(generators(scope))}

        # Each variable is taken for a number until something shows otherwise.
        start = Sort.unknown if is_reflective else Sort.number
        self.by_anyone = {variable: start for variable, _, _ in givings}

        # An object may come from another file, so it takes more than a += to show that its field is a number.
        self.by_anyone |= {variable: Sort.unknown for variable, _, _ in member_givings}
        self.by_anyone |= {variable: start for variable, _, origin in member_givings if origin == NUMBER}
        givings += member_givings
        self.by_others = {}  # This leaves out what the variable's own scope gives it as that runs.
        readers, waiting = defaultdict(set), list(range(len(givings)))

        def read(name):
            if name in labels.fields[scope]:
                return Sort.object
            source = fields[scope].variable_of(name)
            readers[source].add(index)
            return self.by_anyone.get(source, Sort.unknown)

        for index in waiting:
            variable, scope, origin = givings[index]
            sort = sort_of(origin, read)
            if scope is not variable[0] or variable in delayed:
                self.by_others[variable] = latest(sort, self.by_others.get(variable, sort))
            if latest(sort, self.by_anyone[variable]) != self.by_anyone[variable]:
                self.by_anyone[variable] = sort
                waiting += readers[variable]

    def of_names(self, scope):
        """Each name's sort on entry, and what a call may give it."""
        parameters, fields = parameter_sorts(scope), self.fields[scope]

        # A variable's own scope is waiting for the call to end, unless a function pauses.
        is_paused = any(pauses(each) for each in scope.with_ancestors() if each.parent)
        by_call = self.by_anyone if is_paused else self.by_others
        sorts = {}
        for name in [*scope.names(), *fields.by_text]:
            variable = fields.variable_of(name)
            on_entry = self.by_anyone.get(variable, Sort.unknown) if fields.is_input(name) else Sort.unknown
            after_call = (self.by_anyone if name in fields.by_text else by_call).get(variable, Sort.unknown)
            sorts[name] = (parameters.get(name, on_entry), after_call)
        for name in self.labels.fields[scope]:
            sorts[name] = (Sort.object if fields.is_input(name) else Sort.unknown, Sort.object)
        return sorts
