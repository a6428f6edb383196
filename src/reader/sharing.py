"""Which of a routine's names other code in the file may assign while the routine is running."""
import ast

from .meanings import is_call_of, may_be_call_of, meaning
from .scopes import FUNCTIONS, bound_names, walk

# With any of these, code can assign a global without naming it.
REFLECTION = {f"builtins.{name}" for name in ["globals", "locals", "vars", "exec", "eval", "__import__"]}
REFLECTION |= {"__main__", "sys.modules", "importlib.import_module", "inspect.getmodule"}
NAMESPACE_ATTRIBUTES = {"__globals__", "f_globals", "f_locals"}


def reflects(node):
    if isinstance(node, ast.alias):
        return node.name == "*"
    if isinstance(node, ast.Attribute) and node.attr in NAMESPACE_ATTRIBUTES:
        return True
    return meaning(node) in REFLECTION or may_be_call_of(node, *REFLECTION)


def namespaces_among(nodes):
    """The nodes that may give the file's own variables. `vars(x)` only gives those of x."""
    calls = [node for node in nodes if is_call_of(node, "builtins.vars") and node.args]
    of_objects = {*calls, *(call.func for call in calls)}
    return [node for node in nodes if isinstance(node, ast.expr) and node not in of_objects and reflects(node)]


def pauses(scope):
    return isinstance(scope.node, ast.AsyncFunctionDef) or scope.yields


def pauses_among(nodes):
    """The nodes at which a routine may pause, and so let any other code run."""
    found = {node for node in nodes if isinstance(node, (ast.Yield, ast.YieldFrom, ast.Await, ast.AsyncFor))}
    found.update(node for node in nodes if isinstance(node, ast.comprehension) and node.is_async)
    return found.union(*(node.items for node in nodes if isinstance(node, ast.AsyncWith)))


def generators(scope):
    """Its generator expressions, which run whenever someone asks them for an item."""
    return [node for node in scope.nodes if isinstance(node, ast.GeneratorExp)]


def runs_only_when_called_by_name(scope):
    return (
        isinstance(scope.node, FUNCTIONS)
        and not isinstance(scope.parent.node, ast.ClassDef)
        and not scope.node.decorator_list
        and not pauses(scope)
    )


def mentions(nodes):
    return {node.id for node in nodes if isinstance(node, ast.Name)}


def handed_on(scope):
    """The names that it uses for anything but a call that's made at once."""
    called = {node.func for node in scope.nodes if isinstance(node, ast.Call)}
    at_once = called - set(walk(generators(scope)))
    return mentions(node for node in scope.nodes if node not in at_once)


class Sharing:
    def __init__(self, top):
        scopes = list(top.with_descendants())
        self.mentions = {scope: mentions(scope.nodes) for scope in scopes}
        self.writes = {scope: scope.declared.intersection(bound_names(scope.body)) for scope in scopes}
        self.is_reflective = any(reflects(node) for scope in scopes for node in scope.nodes)

        # Any call may lead to a method, a callback or the like.
        escaped = set().union(*map(handed_on, scopes))
        self.by_name, anytime = {}, []
        for scope in scopes[1:]:
            if runs_only_when_called_by_name(scope) and scope.node.name not in escaped:
                self.by_name.setdefault(scope.node.name, []).append(scope)
            else:
                anytime.append(scope)
        self.written_anytime = self.written_by(anytime).union(*(bound_names(generators(scope)) for scope in scopes))

    def may_be_written_unnamed(self):
        """Whether a variable may be assigned by code that isn't just called by its name."""
        return self.is_reflective or bool(self.written_anytime)

    def called_by(self, scope):
        return [callee for name in self.mentions[scope] for callee in self.by_name.get(name, [])]

    def written_by(self, scopes):
        """The outer names that these scopes assign, or the functions that they call do."""
        seen, waiting = set(scopes), list(scopes)
        while waiting:
            new = set(self.called_by(waiting.pop())) - seen
            seen |= new
            waiting.extend(new)
        return set().union(*(self.writes[scope] for scope in seen))

    def shared_names(self, scope):
        names = set(scope.names())
        outer = names - scope.locals if scope.parent else names
        if self.is_reflective or any(map(pauses, scope.with_ancestors())):
            shared = outer
        else:
            shared = outer & (self.written_anytime | self.written_by(self.called_by(scope)))

        # Only its own closures can reach a function's locals.
        captured = set(bound_names(generators(scope)))
        if scope.parent:
            for inner in scope.with_descendants():
                captured |= inner.nonlocals & scope.locals
        return shared | captured
