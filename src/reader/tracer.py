"""Goes through the file once, and links the places that each node copies an object between."""
import ast

from .calls import takes_self
from .columns import item_rows_of, rows_of
from .containers import method_of
from .meanings import is_call_of, meaning
from .members import entries_of, given_by
from .others import OtherCalls
from .places import RAISED, SENT, Attribute, Definition, Instance, Result, Variable, below
from .scopes import FUNCTIONS, defaults_of, name_bound_by, walk


class Tracer:
    """It leaves the links that depend on others to copies.py, which asks `relays` and `attributes` for theirs."""

    def __init__(self, graph, classes, attributes, relays):
        self.graph, self.code = graph, graph.code
        self.classes, self.attributes = classes, attributes
        self.others = OtherCalls(graph, relays)

    def read_scope(self, scope):
        self.read_signature(scope)
        for node in scope.nodes:
            self.read_statement(node, scope)
            self.read_expression(node)

    def read_signature(self, scope):
        graph = self.graph
        if isinstance(scope.node, ast.Lambda):
            graph.put(Result(scope), scope.node.body)
        graph.add_contents(Definition(scope.node), [Result(scope)])
        if not scope.parameters:
            return
        if takes_self(scope):
            graph.copy(Variable((scope, scope.parameters[0])), Instance(scope.parent.node))
        for arg, default in defaults_of(scope.node.args):
            if default:
                graph.put(Variable((scope, arg.arg)), default)
            if isinstance(owner := meaning(arg.annotation), ast.ClassDef):
                graph.copy(Variable((scope, arg.arg)), Instance(owner))

    def read_statement(self, node, scope):
        graph = self.graph
        for target, value in given_by(node):
            if not isinstance(value, ast.Constant):
                rows = rows_of(value, self.code) if isinstance(target, (ast.Tuple, ast.List)) else None
                graph.give(target, graph.place(value), rows)
        if isinstance(scope.node, ast.ClassDef) and name_bound_by(node) and not isinstance(node, FUNCTIONS):
            graph.copy(Attribute(name_bound_by(node)), Variable(self.code.variables[node]))
        match node:
            case ast.NamedExpr():
                graph.put(graph.place(node.target), node.value)
            case ast.For() | ast.AsyncFor() | ast.comprehension():
                graph.give(node.target, graph.items(graph.place(node.iter)), item_rows_of(node.iter, self.code))
            case ast.withitem() if node.optional_vars:
                graph.give(node.optional_vars, manager := graph.place(node.context_expr))
                graph.give(node.optional_vars, graph.items(manager))  # What a @contextmanager yields.
                for each in self.classes.entered_by(node.context_expr):
                    graph.give(node.optional_vars, graph.place(each))
            case ast.Match():
                self.read_patterns(list(walk([case.pattern for case in node.cases])), graph.place(node.subject))
            case ast.Raise():
                graph.unseen.hide(RAISED, [graph.place(each) for each in [node.exc, node.cause] if each])
            case ast.ExceptHandler() if node.name:
                graph.unseen.expose(RAISED, Variable(self.code.variables[node]))
            case ast.Return() if node.value:
                graph.put(Result(scope), node.value)
                if scope.yields:  # It's in the StopIteration, and so is the value of a `yield from`.
                    graph.unseen.hide(RAISED, [graph.place(node.value)])
            case ast.Yield() if node.value:
                graph.put(graph.items(Result(scope)), node.value)
            case ast.YieldFrom():
                graph.put(Result(scope), node.value)
            case ast.FunctionDef() | ast.AsyncFunctionDef() | ast.ClassDef():
                graph.link(Variable(self.code.variables[node]), Definition(node))

    def read_patterns(self, parts, subject):
        """A pattern may capture any part of its subject."""
        graph = self.graph
        inner = [Attribute(name) for part in parts for name in getattr(part, "kwd_attrs", [])]
        for captured in (Variable(self.code.variables[part]) for part in parts if name_bound_by(part)):
            for source in [subject, *below(subject), *inner]:
                graph.copy(captured, source)
                graph.unseen.expose(source, captured)
                if any(isinstance(part, ast.MatchClass) and part.patterns for part in parts):
                    self.attributes.read_any(source, captured)

    def read_expression(self, node):
        graph = self.graph
        match node:
            case ast.Attribute():
                self.attributes.read(node)
            case ast.Call():
                self.read_call(node)
            case ast.Subscript(slice=ast.Slice()) if not graph.mode.slice_is_original:
                graph.share_items(graph.place(node), graph.place(node.value))
                if isinstance(node.ctx, ast.Store):
                    graph.share_items(graph.place(node.value), graph.place(node))
            case ast.IfExp():
                graph.put(graph.place(node), node.body)
                graph.put(graph.place(node), node.orelse)
            case ast.BoolOp():
                for each in node.values:
                    graph.put(graph.place(node), each)
            case ast.BinOp():
                graph.share_items(graph.place(node), graph.place(node.left))
                graph.share_items(graph.place(node), graph.place(node.right))
            case ast.List(ctx=ast.Load()) | ast.Tuple(ctx=ast.Load()) | ast.Set():
                for each in node.elts:
                    graph.put(graph.items(graph.place(node)), each)
            case ast.ListComp(elt=item) | ast.SetComp(elt=item) | ast.GeneratorExp(elt=item) | ast.DictComp(value=item):
                graph.put(graph.items(graph.place(node)), item)
            case ast.Dict():
                for unpacked in (value for key, value in zip(node.keys, node.values) if key is None):
                    graph.share_items(graph.place(node), graph.place(unpacked))
            case ast.Yield() | ast.YieldFrom():
                graph.add_outside(graph.place(node))
                graph.unseen.expose(SENT if isinstance(node, ast.Yield) else RAISED, graph.place(node))
        if isinstance(node, (ast.Lambda, ast.GeneratorExp)):
            graph.link(graph.place(node), Definition(node))
        for _, value in entries_of(node):
            graph.put(graph.items(graph.place(node)), value)

    def read_call(self, call):
        graph = self.graph
        result, (callees, is_other) = graph.place(call), self.code.callees(call)
        for function, arguments in callees:
            graph.pass_arguments(function, arguments)
            graph.return_from(function, result)
        if isinstance(owner := meaning(call.func), ast.ClassDef):
            graph.copy(result, Instance(owner))
        self.attributes.read_call(call, result)
        if method_of(call) in ("send", "asend") and len(call.args) == 1:
            graph.unseen.hide(SENT, [graph.place(call.args[0])])
        if is_other and not is_call_of(call, "builtins.len", "builtins.print"):
            self.others.read(call, result)
