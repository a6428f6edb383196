"""What each node may do that could change a field, and all that this may lead to in other code.

A deed is a Member that's assigned, a Rebinding, a Scope that runs, a Place that's handed to code
outside the file, a Turn, CALLBACKS, TASKS or ANYTHING.
"""
import ast
from collections import defaultdict
from functools import cache, cached_property
from typing import NamedTuple

from .calls import CONSTRUCTORS, IN_PLACE, TO_ITEMS, TO_NEXT, is_imported, is_reader, is_wrapped
from .containers import ANY_KEY_SETTERS, KEY_SETTERS, inputs_of, method_of
from .meanings import builtin, is_call_of, meaning
from .members import DESCRIPTOR_HOOKS, HOOKS, Member, is_all_zeros, is_changed, is_literal_number, member_of
from .places import MAX_DEPTH, NAMESPACE, Attribute, Definition, Instance, Paused, Place, Result, as_stored, reachable
from .scopes import name_bound_by, walk
from .shapes import DISPLAYS
from .sharing import namespaces_among, pauses
from .waking import Waking

# The functions that code outside the file has been handed at any time, and may have kept.
CALLBACKS = "callbacks"

# The coroutines that it has been handed, which go on whenever an event loop runs.
TASKS = "tasks"
LOOP_RUNNERS = {"run_forever", "run_until_complete"}
LOOP_GETTERS = [f"asyncio.{name}" for name in "get_event_loop get_running_loop new_event_loop".split()]

# With the file's namespace, code can change a holder without naming it.
ANYTHING = "anything"

# These run nothing but the methods of what they're handed.
PLAIN_CALLS = [f"builtins.{name}" for name in "abs bool float int range repr round str type".split()]
CLASS_TESTS = ["builtins.isinstance", "builtins.issubclass"]

# Methods that Python calls by itself.
TO_TEXT = ["__str__", "__repr__", "__format__"]
TO_VALUES = [*TO_TEXT, *TO_ITEMS, *TO_NEXT, "__int__", "__float__", "__index__", "__bool__", "__hash__"]
AROUND_WITH = ["__enter__", "__exit__", "__aenter__", "__aexit__"]


class Rebinding(NamedTuple):
    """A function gives a global or a captured name another object."""

    variable: tuple


class Turn(NamedTuple):
    """What's in a place is asked for its next item."""

    place: Place


def only_looks_up(hook, code):
    """One that only looks things up, such as a sequence's, is taken not to be a holder's unless something shows it."""
    changes = [node for node in hook.nodes if isinstance(node, ast.Call) or members_assigned_by(node, code)]
    return hook.node.name in ("__getitem__", "__getattr__") and not changes and not hook.declared


def members_assigned_by(node, code):
    """Each one comes with the node of its holder."""
    match node:
        case ast.comprehension():
            return [pair for each in ast.walk(node.target) for pair in members_assigned_by(each, code)]
        case ast.Attribute(attr="__dict__") if is_changed(node):
            return [(Member(False, None), node.value)]
        case ast.Attribute() | ast.Subscript() if is_changed(node):
            return [(member_of(node), node.value)]
        case ast.AugAssign(op=ast.BitOr(), value=ast.Dict() | ast.DictComp()):
            return [(Member(True, None), node.target)]
        case ast.Call(args=[holder, name, *_]) if is_call_of(node, "builtins.setattr", "builtins.delattr"):
            return [(Member(False, name.value if isinstance(name, ast.Constant) else None), holder)]
        case ast.Call(func=ast.Attribute(holder, method)) if not is_imported(holder):
            if holder in code.selves:
                return []
            if method in KEY_SETTERS and node.args:
                return [(member_of(ast.Subscript(holder, node.args[0])), holder)]
            return [(Member(True, None), holder)] if method in ANY_KEY_SETTERS else []
    return []


class Deeds:
    def __init__(self, code, copies, privacy, counters):
        self.code, self.copies, self.privacy = code, copies, privacy
        self.causes = defaultdict(set)  # What may lead straight to each deed.
        self.kept = []  # The places that outside code may have kept.

        # These three only have the nodes for which there's something.
        self.done = {}  # A node's deeds.
        self.woken = {}  # Those of them that run code which it doesn't name.
        self.assignments = {}  # The members that it assigns, each with its holder's node or None.

        nodes = code.nodes
        self.waking = Waking(code, copies, nodes)
        self.holders = self.holders_among(nodes, counters)
        roots = map(copies.place, namespaces_among(nodes))
        self.namespaces = {root.at_depth(depth) for root in roots for depth in range(MAX_DEPTH)}
        for place in self.namespaces:
            self.add(place, [ANYTHING])
        for node in nodes:
            self.add_node(node)
        for scope in code.scopes.values():
            self.add_scope(scope)
        self.add_places()
        self.leading_to = cache(self.leading_to)

    def add(self, cause, deeds):
        for deed in deeds:
            self.causes[deed].add(cause)

    def leading_to(self, *deeds):
        """These deeds, and all that may lead to one of them."""
        return reachable(deeds, self.causes.get)

    def add_node(self, node):
        if woken := self.waking.woken_by(node):
            self.woken[node] = woken
        deeds = self.deeds_of(node) + woken
        if assignments := self.assignments_by(node):
            self.assignments[node] = assignments
            if any(holder and self.may_be(holder, self.namespaces) for _, holder in assignments):
                deeds.append(ANYTHING)
        if deeds:
            self.done[node] = deeds

    @cached_property
    def rebinding_wakers(self):
        """The nodes that wake code which may assign a variable that isn't its own."""
        rebinders = self.leading_to(ANYTHING, *(each for each in self.causes if isinstance(each, Rebinding)))
        return {node for node, woken in self.woken.items() if not rebinders.isdisjoint(woken)}

    def holders_among(self, nodes, counters):
        """The places that a counter is found in, and the attributes that those were copied from."""
        places = {self.copies.place(node.value) for node in nodes if member_of(node) in counters}
        places |= {self.copies.place(node) for node in nodes if isinstance(node, ast.Dict) or is_all_zeros(node)}
        sources = {as_stored(each) for place in places for each in self.copies.sources.get(place, ())}
        return {*map(as_stored, places)} | {each for each in sources if isinstance(each, Attribute)}

    def add_scope(self, scope):
        # What a call makes is none of its caller's holders, unless it pauses in between.
        is_paused = pauses(scope)
        own = set() if is_paused else {name for name in scope.locals if (scope, name) in self.privacy.always_made}
        own_holders = {node for node in scope.nodes if isinstance(node, ast.Name) and node.id in own}
        for node in scope.nodes:
            self.add(scope, self.done.get(node, ()))
            self.add(scope, [member for member, holder in self.assignments.get(node, ()) if holder not in own_holders])
            if name_bound_by(node) and (is_paused or name_bound_by(node) in scope.declared):
                self.add(scope, [Rebinding(self.code.variables[node])])
            if isinstance(node, ast.GeneratorExp):
                for inner in walk([node]):
                    members = [member for member, _ in self.assignments.get(inner, ())]
                    rebindings = [Rebinding(self.code.variables[inner])] if name_bound_by(inner) else []
                    self.add(Definition(node), [*self.done.get(inner, ()), *members, *rebindings])
        if isinstance(scope.node, ast.ClassDef):
            self.add(Definition(scope.node), self.code.constructors(scope.node))
            owners = self.code.family(scope.node).intersection(self.code.classes)
            methods = [each for owner in owners for each in self.code.methods_in(owner)]
            self.add(Instance(scope.node), [each for each in methods if each.node.name not in CONSTRUCTORS])
        else:
            self.add(Definition(scope.node), [scope])
            self.add(Paused(scope.node), [scope])
            self.kept.append(Result(scope))

    def add_places(self):
        for place in {*self.copies.sources, *self.copies.contents, *self.copies.guesses}:
            self.add(place, self.copies.onward(place))
            sources = self.copies.sources.get(place, ())
            self.add(Turn(place), map(Turn, sources))

        for place in reachable(self.kept, self.copies.onward):
            if isinstance(place, (Definition, Paused)):
                is_task = isinstance(place, Paused) and isinstance(place.which, ast.AsyncFunctionDef)
                self.add(TASKS if is_task else CALLBACKS, [self.waking.running(place)])

    def calling(self, node):
        """The deeds of calling its value."""
        place = self.copies.place(node)
        sources = self.copies.may_be(place)
        if all(isinstance(each, Definition) or self.copies.is_mere_copy(each) for each in sources):
            return [self.waking.running(each) for each in sources if isinstance(each, Definition)]
        return [place]

    def assignments_by(self, node):
        found = [(member, holder) for member, holder in members_assigned_by(node, self.code) if member]
        in_namespace = [member for member, holder in found if member.is_key and self.may_be(holder, {NAMESPACE})]
        return found + [(member._replace(is_key=False), None) for member in in_namespace]

    def may_be(self, node, places):
        return not self.copies.may_be(self.copies.place(node)).isdisjoint(places)

    def stores_plainly(self, holder, is_key):
        """Whether a name's attributes, or its keys, hold just what they're given."""
        if self.code.variables[holder] in self.privacy.always_made:
            return True
        if self.may_be(holder, self.namespaces | ({NAMESPACE} if is_key else set())):
            return False
        hooks = self.code.methods_of(holder, HOOKS[is_key])
        may_have_one = bool(hooks) and self.may_be(holder, self.instances_with(hooks))
        return not may_have_one and all(only_looks_up(hook, self.code) for hook in hooks)

    def instances_with(self, methods):
        return {Instance(owner) for method in methods for owner in self.code.family(method.parent.node)}

    def on(self, receiver, methods):
        """Runs the methods on the receiver, which is handed over wherever they hand over `self`."""
        for method in methods:
            self.add(Instance(method.parent.node), [self.copies.place(receiver)])
        return methods

    def special(self, receiver, names):
        return self.on(receiver, self.code.methods_of(receiver, names))

    def is_ours(self, receiver, methods):
        """Whether something shows that it has the file's methods, and not others of the same names."""
        if not methods or isinstance(meaning(receiver), ast.ClassDef):
            return bool(methods)
        is_holder = as_stored(self.copies.place(receiver)) in self.holders
        return is_holder or self.may_be(receiver, self.instances_with(methods))

    def handing(self, nodes, is_kept=True):
        places = [self.copies.place(each) for each in nodes if not isinstance(each, ast.Constant)]
        self.kept += places if is_kept else []
        return places + [method for each in nodes for method in self.special(each, TO_VALUES)]

    def turn(self, node):
        self.add(turn := Turn(self.copies.place(node)), self.waking.going_through(turn.place))
        return turn

    def iterating(self, node):
        if isinstance(node, DISPLAYS) or is_call_of(node, "builtins.range"):
            return []
        nexts = self.code.methods_named(TO_NEXT)
        return [self.turn(node), CALLBACKS, *self.special(node, TO_ITEMS), *self.on(node, nexts)]

    def deeds_of(self, node):
        match node:
            case ast.Call():
                return self.deeds_of_call(node)
            case ast.Attribute() if node.attr in self.waking.made_properties:
                hooks = self.code.methods_named(DESCRIPTOR_HOOKS)
                return [self.copies.place(node), *hooks, *self.handing([node.value])]
            case ast.Attribute():
                self.special(node.value, [node.attr])  # A method keeps its receiver, however late it's called.
                return self.code.accessors(node) + self.special(node.value, HOOKS[False])
            case ast.Subscript():
                return self.special(node.value, HOOKS[True])
            case ast.FormattedValue():
                return self.special(node.value, TO_TEXT)
            case ast.For(iter=source) | ast.comprehension(iter=source) | ast.YieldFrom(value=source):
                return self.iterating(source)
            case ast.Starred(ctx=ast.Load()):
                return self.iterating(node.value)
            case ast.Tuple() | ast.List() if is_changed(node) and self.copies.place(node) in self.copies.sources:
                return [self.turn(node), *self.special(node, TO_ITEMS + TO_NEXT)]
            case ast.Compare():
                searched = [each for op, each in zip(node.ops, node.comparators) if isinstance(op, (ast.In, ast.NotIn))]
                return [deed for each in searched for deed in self.iterating(each)]
            case ast.Await():
                return [self.turn(node.value)]
            case ast.withitem(context_expr=manager):
                methods = self.special(manager, AROUND_WITH)
                return methods if self.is_ours(manager, methods) else [*methods, self.copies.place(manager), CALLBACKS]
            case ast.AugAssign() if self.may_be(node.target, self.holders):
                methods = self.special(node.target, IN_PLACE)
                if methods or not is_literal_number(node.value):
                    return [self.copies.place(node.target), *methods]
            case ast.Raise() if isinstance(meaning(node.exc), ast.ClassDef):
                return self.code.constructors(meaning(node.exc))
            case ast.ClassDef():
                return [self.code.scopes[node], *self.handing(node.decorator_list)]
            case ast.FunctionDef() | ast.AsyncFunctionDef() if is_wrapped(self.code.scopes[node]):
                self.kept.append(Definition(node))
                return [CALLBACKS, *self.handing(node.decorator_list)]
        return []

    def deeds_of_call(self, call):
        callees, is_other = self.code.callees(call)
        functions, inputs = [each.function for each in callees], inputs_of(call)
        receiver = call.func.value if isinstance(call.func, ast.Attribute) else None
        if is_reader(call):
            names = TO_TEXT + ["write", "flush"] * any(each.arg == "file" for each in call.keywords)
            names = names if is_call_of(call, "builtins.print") else ["__len__"] * (not receiver)
            return functions + [method for each in inputs for method in self.special(each, names)]
        if is_all_zeros(call) or is_call_of(call, "builtins.dict") and not call.args:
            return []
        if is_call_of(call, *PLAIN_CALLS, *CLASS_TESTS):
            return self.handing(inputs[:1] if is_call_of(call, *CLASS_TESTS) else inputs, is_kept=False)
        if not is_other:
            # Another object's method may have the same name, and an attribute may hide a method.
            if receiver and functions and (call.func.attr in self.code.stored or not self.is_ours(receiver, functions)):
                return [*functions, CALLBACKS, Attribute(call.func.attr), *self.handing(inputs)]
            return functions

        # What self has in an attribute isn't handed self.
        is_stored = not functions and receiver in self.code.selves and call.func.attr in self.code.stored
        handed = inputs if is_stored or not receiver else [receiver, *inputs]
        deeds = [*functions, CALLBACKS, *self.calling(call.func), *self.handing(handed, is_kept=False)]
        if method_of(call) in LOOP_RUNNERS:
            deeds.append(TASKS)
        elif is_call_of(call, *LOOP_GETTERS):
            self.add(self.copies.place(call), [TASKS])
        if call.func in self.code.selves:
            deeds += self.code.constructors(self.code.selves[call.func])  # It may be cls(…).
        if is_stored or not receiver and meaning(call.func) is None:
            deeds += self.special(call.func, ["__call__"])

        # What it returns may go on running it, as an iterator does.
        result, places = self.copies.place(call), list(map(self.copies.place, inputs))
        if builtin(meaning(call.func)):
            self.add(Turn(result), map(Turn, places))
        else:
            self.add(Turn(result), self.changed_by_turn(result))
            self.kept += places
        return deeds

    def changed_by_turn(self, result):
        return [result]
