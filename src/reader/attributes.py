"""Where an object goes by an attribute, even one whose name is computed, as in `getattr(box, name)`."""
import ast

from .calls import is_called_as_written
from .containers import RESUMERS, SETTERS, method_of
from .meanings import is_call_of
from .places import NAMESPACE, Attribute, Definition, Result, Variable


class Attributes:
    def __init__(self, graph, classes):
        self.graph, self.code, self.classes = graph, graph.code, classes
        self.computed_reads = set()  # Each is a place whose attributes are read by computed names, and the result.
        self.computed_writes = set()  # Each is a place whose attributes are assigned by computed names, and the value.

    def read(self, node):
        graph = self.graph
        owner, stored, value = graph.place(node.value), Attribute(node.attr), graph.place(node)
        graph.add_contents(owner, [stored])
        self.classes.read_use(owner, node.attr)
        if stored == NAMESPACE or node.attr in SETTERS or node.attr in RESUMERS:
            graph.add_contents(value, [owner])
        if stored == NAMESPACE:
            self.read_any(owner, value)
        if value != stored:
            graph.copy(value, stored)
            graph.unseen.expose(owner, value)
            for method in self.code.methods_of(node.value, [node.attr]):
                is_method = is_called_as_written(method)  # Otherwise it may be a property.
                graph.copy(value, Definition(method.node) if is_method else Result(method))
        elif isinstance(node.ctx, ast.Store):
            for setter in self.code.accessors(node) + self.code.methods_of(node.value, ["__setattr__"]):
                for name in setter.parameters[1:][-1:]:
                    graph.copy(Variable((setter, name)), stored)

    def read_any(self, owner, result):
        self.computed_reads.add((owner, result))

    def read_call(self, call, result):
        """For the builtins that use an attribute without a dot."""
        graph = self.graph
        match call.args:
            case [owner] if is_call_of(call, "builtins.vars"):
                self.read(namespace := ast.Attribute(owner, "__dict__", ast.Load()))
                graph.copy(result, graph.place(namespace))
            case [owner, ast.Constant(str(name)), *_] if is_call_of(call, "builtins.getattr"):
                self.read(attribute := ast.Attribute(owner, name, ast.Load()))
                graph.copy(result, graph.place(attribute))
            case [owner, *_] if is_call_of(call, "builtins.getattr"):
                self.read_any(graph.place(owner), result)
            case [owner, ast.Constant(str(name)), value] if is_call_of(call, "builtins.setattr"):
                self.read(attribute := ast.Attribute(owner, name, ast.Store()))
                graph.put(graph.place(attribute), value)
            case [owner, _, value] if is_call_of(call, "builtins.setattr"):
                self.computed_writes.add((graph.place(owner), graph.place(value)))
            case [] if method_of(call) == "_asdict":
                self.read_any(graph.place(call.func.value), result)

    def hide_computed(self):
        """This needs all that each owner may be, so it comes after the last copy."""
        graph = self.graph
        for owner, result in self.computed_reads:
            parts = [each for place in graph.may_be(owner) for each in graph.contents.get(place, ())]
            graph.unseen.hide(result, [each for each in parts if isinstance(each, Attribute)])
            graph.unseen.expose(result, result)
            if NAMESPACE in graph.may_be(result) and graph.items(NAMESPACE) in graph.sources:
                self.computed_writes.add((owner, graph.items(NAMESPACE)))
        for owner, value in self.computed_writes:
            for original in graph.may_be(owner):
                graph.unseen.hide(original, [value])
                graph.add_contents(original, [value])
