"""What a routine may find in a name that other code has assigned: on entry, and after a call."""
from collections import defaultdict

from stet import Origin, Sort

from .origins import origin_given_to, parameter_sorts
from .scopes import bound_names, name_bound_by
from .sharing import generators, pauses

ORDER = list(Sort)


def latest(*sorts):
    return max(sorts, key=ORDER.index)


def sort_of(origin, sort_of_name):
    match origin:
        case Origin.known(sort):
            return sort
        case Origin.variable(name):
            return sort_of_name(name)
        case Origin.sum(parts) | Origin.either(parts):
            sorts = [sort_of(part, sort_of_name) for part in parts]
            return Sort.number if isinstance(origin, Origin.sum) and Sort.number in sorts else latest(*sorts)


def givings_in(scope):
    given = [(name, Origin.known(sort)) for name, sort in parameter_sorts(scope).items()]
    given += [(name, origin_given_to(node)) for node in scope.nodes if (name := name_bound_by(node))]
    return [((scope.owner_of(name), name), scope, origin) for name, origin in given]


class FileSorts:
    """Allows for all that the file gives to each variable, in any order. A variable is a scope and a name."""

    def __init__(self, top, is_reflective):
        scopes = list(top.with_descendants())
        givings = [giving for scope in scopes for giving in givings_in(scope)]
        delayed = {(scope, name) for scope in scopes for name in bound_names(generators(scope))}

        # Each variable is taken for a number until something shows otherwise.
        start = Sort.unknown if is_reflective else Sort.number
        self.by_anyone = {variable: start for variable, _, _ in givings}
        self.by_others = {}  # This leaves out what the variable's own scope gives it as that runs.
        readers, waiting = defaultdict(set), list(range(len(givings)))

        def read(name):
            source = (scope.owner_of(name), name)
            readers[source].add(index)
            return self.by_anyone.get(source, Sort.unknown)

        for index in waiting:
            variable, scope, origin = givings[index]
            sort = sort_of(origin, read)
            if scope is not variable[0] or variable in delayed:
                self.by_others[variable] = latest(sort, self.by_others.get(variable, sort))
            if latest(sort, self.by_anyone[variable]) != self.by_anyone[variable]:
                self.by_anyone[variable] = sort
                waiting += readers[variable]

    def of_names(self, scope):
        """Each name's sort on entry, and what a call may give it."""
        parameters = parameter_sorts(scope)

        # A variable's own scope is waiting for the call to end, unless a function pauses.
        is_paused = any(pauses(each) for each in scope.with_ancestors() if each.parent)
        by_call = self.by_anyone if is_paused else self.by_others
        sorts = {}
        for name in [*scope.names(), *scope.fields]:
            variable = (scope.owner_of(name), name)
            on_entry = self.by_anyone.get(variable, Sort.unknown) if scope.is_input(name) else Sort.unknown
            sorts[name] = (parameters.get(name, on_entry), by_call.get(variable, Sort.unknown))
        return sorts
