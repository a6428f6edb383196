"""What each of a routine's nodes does to its fields, other than by assigning them."""
import ast
from typing import NamedTuple

from stet import Effect

from .deeds import ANYTHING, Rebinding
from .held import Held
from .privacy import changed_by
from .scopes import name_bound_by


class Excuse(NamedTuple):
    """A field isn't lost after all if either of these names holds a private dictionary."""

    holder: str | None = None  # The field's own.
    other: str | None = None  # The one that was changed.

    def shared_with(self, excuse):
        return Excuse(*(mine if mine == theirs else None for mine, theirs in zip(self, excuse)))


def add_loss(losses, field, excuse):
    losses[field] = excuse.shared_with(losses.get(field, excuse))


class Threats:
    """The deeds that may change each of a routine's fields."""

    def __init__(self, scope, fields, deeds):
        privacy = deeds.privacy
        self.fields, self.deeds, self.own_nodes = fields.by_text, deeds, set(scope.nodes)
        self.followed = privacy.followed_in(scope, fields)
        self.changed_elsewhere = {name for name in self.followed if (scope, name) in privacy.changed_elsewhere}
        self.by_member, self.by_handing, self.by_rebinding = {}, {}, {}
        for holder, member in self.fields.values():
            variable = scope.variable_of(holder)
            self.by_member[member] = deeds.leading_to(member, member._replace(name=None))
            if holder not in self.by_handing:
                held = Held(variable, deeds)
                self.by_handing[holder] = held.handings(held.siblings())
            self.by_rebinding[holder] = deeds.leading_to(Rebinding(variable), ANYTHING)

    def name_of(self, node):
        return node.id if isinstance(node, ast.Name) and node in self.own_nodes else None

    def if_followed(self, name):
        return name if name in self.followed else None

    def includes_any(self, deeds):
        every = [*self.by_member.values(), *self.by_handing.values()] if deeds else []
        return any(not threats.isdisjoint(deeds) for threats in every)

    def losses_at(self, node):
        done, is_pause = self.deeds.done.get(node), node in self.deeds.code.pauses

        def among(threats):
            return {each for each, deeds in threats.items() if not deeds.isdisjoint(done)} if done else set()

        members, handed = among(self.by_member), among(self.by_handing)
        rebound = among(self.by_rebinding) | {name_bound_by(node)}
        receiver = self.name_of(changed_by(node))

        # Each holder that's changed may be the same object as any other.
        assigned = [(member, self.name_of(holder)) for member, holder in self.deeds.assignments.get(node, ())]
        reached = {(each._replace(name=None), name) for name, each in self.fields.values() if name in handed}
        changes = [*assigned, *reached]

        losses = {}
        for text, (holder, member) in self.fields.items():
            if holder in rebound or any(name == holder and each.covers(member) for each, name in assigned):
                losses[text] = Excuse()
            elif holder in handed or member in members or is_pause:
                is_reached = holder in self.changed_elsewhere or (holder == receiver and holder in handed)
                losses[text] = Excuse() if is_reached else Excuse(self.if_followed(holder))
            else:
                for name in (name for each, name in changes if each.covers(member)):
                    add_loss(losses, text, Excuse(self.if_followed(holder), self.if_followed(name)))
        return losses


class Effects:
    def __init__(self):
        self.losses = {}  # For a node that may lose fields, each of those with its Excuse.
        self.exposes = {}  # For a node after which a name's dictionary is no longer private, that name.
        self.makes = {}  # For a node that gives a name a private dictionary, that name.
        self.wakers = set()  # The nodes that look like a plain `+=` or key, but run code that may change a counter.

    def losses_in(self, nodes):
        """The fields that these nodes lose in any order, leaving out their parts, each with its excuse."""
        exposed, bound = set(map(self.exposes.get, nodes)), set(map(name_bound_by, nodes))
        losses = {}
        for node in nodes:
            for field, (holder, other) in self.losses.get(node, {}).items():
                excuse = Excuse(None if holder in exposed else holder, None if other in bound else other)
                add_loss(losses, field, excuse)
        return losses

    def of(self, nodes, spared=()):
        """As Stet takes them. `spared` has the fields that are being given new values anyway."""
        if not (nodes := [node for node in nodes if node in self.losses or node in self.exposes]):
            return []
        losses = [(field, excuse) for field, excuse in self.losses_in(nodes).items() if field not in spared]
        effects = [Effect.loses(field, list(filter(None, excuse))) for field, excuse in losses]
        effects += map(Effect.exposes, dict.fromkeys(self.exposes[node] for node in nodes if node in self.exposes))
        return effects + [Effect.makes(self.makes[node]) for node in nodes if node in self.makes]


def find_effects(scope, fields, deeds):
    effects = Effects()
    effects.wakers = deeds.rebinding_wakers.intersection(scope.nodes)
    if not fields.by_text:
        return effects
    threats, code, privacy = Threats(scope, fields, deeds), deeds.code, deeds.privacy
    for node in scope.nodes:
        if node in deeds.done or node in deeds.assignments or name_bound_by(node) or node in code.pauses:
            effects.losses[node] = threats.losses_at(node)
        if node in fields.texts and threats.includes_any(deeds.woken.get(node)):
            effects.wakers.add(node)
        if node in code.variables and (name := code.variables[node][1]) in threats.followed:
            if node in privacy.exposing:
                effects.exposes[node] = name
            elif node in privacy.making:
                effects.makes[node] = name
    return effects
