"""Which names each function binds and uses."""
import ast

FUNCTIONS = (ast.FunctionDef, ast.AsyncFunctionDef)
SCOPES = (*FUNCTIONS, ast.Lambda, ast.ClassDef)
COMPREHENSIONS = (ast.ListComp, ast.SetComp, ast.DictComp, ast.GeneratorExp)

# These only say what their parent does, and are nearly half of all nodes.
SIGNS = (ast.expr_context, ast.operator, ast.boolop, ast.unaryop, ast.cmpop)


def body_of(scope):
    return [scope.body] if isinstance(scope, ast.Lambda) else scope.body


def children(node):
    """The parts of a node that run in its own scope, such as a def's defaults but not its body."""
    if isinstance(node, ast.comprehension):
        return [node.iter, *node.ifs]
    inner = set(body_of(node)) if isinstance(node, SCOPES) else ()
    return [child for child in ast.iter_child_nodes(node) if child not in inner and not isinstance(child, SIGNS)]


def walk(nodes):
    """The nodes and all their parts, without entering another scope."""
    waiting = list(reversed(nodes))
    while waiting:
        node = waiting.pop()
        yield node
        waiting.extend(reversed(children(node)))


def name_bound_by(node):
    match node:
        case ast.Name(ctx=ast.Store() | ast.Del()):
            return node.id
        case ast.alias(name=name, asname=alias) if name != "*":
            return alias or name.partition(".")[0]
        case ast.MatchMapping():
            return node.rest
        case ast.FunctionDef() | ast.AsyncFunctionDef() | ast.ClassDef():
            return node.name
        case ast.ExceptHandler() | ast.MatchAs() | ast.MatchStar():
            return node.name
    return None


def bound_names(nodes):
    return list(dict.fromkeys(filter(None, map(name_bound_by, walk(nodes)))))


def defaults_of(args):
    """Each plain parameter, with its default or None."""
    positional = [*args.posonlyargs, *args.args]
    defaults = [None] * (len(positional) - len(args.defaults)) + args.defaults + args.kw_defaults
    return zip(positional + args.kwonlyargs, defaults)


def own_variables(comprehension):
    """The nodes in it that name its own variables. Its first iterable is evaluated outside it."""
    names = bound_names([each.target for each in comprehension.generators])
    inside = set(walk([comprehension])) - set(walk([comprehension.generators[0].iter]))
    return {node for node in inside if isinstance(node, ast.Name) and node.id in names}


def own_nodes(body):
    nodes = list(walk(body))
    hidden = set().union(*(own_variables(node) for node in nodes if isinstance(node, COMPREHENSIONS)))
    return [node for node in nodes if node not in hidden]


class Scope:
    """The file's top level, or a function, a lambda or a class."""

    def __init__(self, node, parent=None):
        self.node = node
        self.parent = parent
        self.body = body_of(node)
        self.nodes = own_nodes(self.body)
        self.yields = any(isinstance(each, (ast.Yield, ast.YieldFrom)) for each in self.nodes)
        self.parameters = []
        if hasattr(node, "args"):
            args = node.args
            every = [*args.posonlyargs, *args.args, args.vararg, *args.kwonlyargs, args.kwarg]
            self.parameters = [arg.arg for arg in every if arg]
        self.nonlocals = self.declared_by(ast.Nonlocal)
        self.globals = self.declared_by(ast.Global)
        self.declared = self.nonlocals | self.globals
        self.locals = {*self.parameters, *bound_names(self.body)} - self.declared
        self.inner = [Scope(each, self) for each in self.nodes if isinstance(each, SCOPES)]

    def declared_by(self, statement):
        return {name for node in self.nodes if isinstance(node, statement) for name in node.names}

    def with_ancestors(self):
        return [self, *self.parent.with_ancestors()] if self.parent else [self]

    def with_descendants(self):
        yield self
        for scope in self.inner:
            yield from scope.with_descendants()

    def owner_of(self, name):
        """The scope whose variable it is. A class's names can't be seen from the scopes inside it."""
        scopes = self.with_ancestors()
        for scope in scopes:
            if scope is self or not isinstance(scope.node, ast.ClassDef):
                if name in scope.locals:
                    return scope
                if name in scope.globals:
                    break
        return scopes[-1]

    def variable_of(self, name):
        return self.owner_of(name), name

    def full_name(self):
        if self.parent.parent is None:
            return self.node.name
        return f"{self.parent.full_name()}.{self.node.name}"

    def names(self):
        used = (node.id if isinstance(node, ast.Name) else name_bound_by(node) for node in self.nodes)
        return list(dict.fromkeys([*self.parameters, *filter(None, used)]))

    def is_input(self, name):
        return self.parent is not None and (name in self.parameters or name not in self.locals)
