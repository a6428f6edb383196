"""What a name whose length is followed may hold, and which of the file's deeds may change that length."""
from collections import Counter

from .deeds import ANYTHING, Turn
from .held import Held
from .places import Attribute, Instance, Variable, below, reachable, whole
from .resizes import ANY_DICTIONARY, ANY_LIST, REACHES, Resize
from .scopes import Scope, name_bound_by


class Batch(Held):
    """All that one of a routine's names may hold. It's foreign if it may have come from code outside the file."""

    def __init__(self, name, scope, fields, measured, resizes):
        super().__init__(scope.variable_of(name), resizes)
        self.inputs = {(each, parameter) for each in scope.with_ancestors() for parameter in each.parameters}

        # What has a length is no generator, so going through it doesn't run the call that made it.
        given = Counter([*scope.parameters, *map(name_bound_by, scope.nodes)])
        sized = [each for each in measured if each == name or given[each] == 1]
        self.idle_turns = [Turn(Variable(scope.variable_of(each))) for each in sized]

        self.apart = self.places_apart()
        self.is_foreign = self.place.which[0] is not scope or self.may_come_from_outside()
        self.is_deep = False
        if resizes.sizers.scopes and (self.is_foreign or any(isinstance(each, Instance) for each in self.places)):
            self.include_what_is_read_by(resizes.sizers)

        keyings = self.leading_to([Resize(each, ANY_DICTIONARY) for each in self.places], self.ruled_out())
        self.is_dictionary = bool(fields.keys_of(name)) or not keyings.isdisjoint(resizes.written)

    def places_apart(self):
        """A batch isn't one of its own items, or another part of what it was unpacked from."""
        return (below(self.place) - self.places) | self.siblings()

    def may_come_from_outside(self):
        """Outside code can assign an attribute."""
        return any(isinstance(each, Attribute) or self.is_foreign_place(each) for each in self.places)

    def include_what_is_read_by(self, sizers):
        """If it may have one of the file's `__len__`s, it stands for all that those read."""
        read = [Attribute(each) for each in sizers.attributes]
        read += [item for each in [self.place, *read] for item in below(each)] if sizers.is_deep else []
        self.places = self.places.union(*map(self.copies.may_be, read))
        self.apart, self.is_foreign, self.is_deep = self.places_apart(), True, sizers.is_deep

    def is_foreign_place(self, place):
        return self.deeds.is_from_outside(place) or (isinstance(place, Variable) and place.which in self.inputs)

    def may_be(self, other):
        return self.is_foreign and other.is_foreign and not (self.apart & other.places or other.apart & self.places)

    def ruled_out(self):
        """The deeds that can't change it."""
        return {*self.idle_turns, *self.apart, *(Resize(each, reach) for each in self.apart for reach in REACHES)}


class SizeThreats:
    """The deeds that may change a batch's size. `batches` has all the routine's."""

    def __init__(self, batch, batches):
        self.batch, self.copies, self.ruled_out = batch, batch.copies, batch.ruled_out()

        # Two batches from outside may be one list, so `save(other)` may change this one.
        others = [other.places for other in batches if batch.may_be(other)]
        self.places = batch.places.union(*(filter(batch.is_foreign_place, each) for each in others))
        own_handings = batch.handings(self.ruled_out)
        self.handings = own_handings | batch.leading_to(self.places - batch.places, self.ruled_out)

        self.is_given_away = any(isinstance(deed, Scope) for deed in own_handings)
        self.wrapped = self.what_it_was_made_from()
        self.swallowed = batch.swallowed()

    def what_it_was_made_from(self):
        """Outside code may return what it's handed, or something that's as long, as in `batch = wrap(rows)`."""
        results = self.copies.outside.intersection(map(whole, self.places))
        inputs = [each for result in results for each in self.batch.deeds.changed_by_turn(result)]
        return results | reachable(inputs, self.copies.onward)

    def deeds(self):
        hits = [each for each in self.batch.deeds.resizes if self.is_hit_by(*each)]
        return self.handings | self.batch.leading_to([ANYTHING, *hits], self.ruled_out)

    def is_hit_by(self, place, reach):
        """Whether resizing what's in that place may change it. The first rule that applies decides."""
        # The file shows that it may be the batch. Or the batch's `__len__` looks into other objects, which may be any.
        if place in self.places or self.batch.is_deep:
            return True

        # All the rest are guesses that two objects are one.
        if not self.is_worth_a_guess(reach):
            return False

        # It went into an object that the batch came out of, as in `batch = Box(rows).rows`.
        if place in self.swallowed:
            return True

        # After `batch = queue.pop()`, `queue.append(more)` changes the list that it came from, which isn't itself.
        if below(place) & self.batch.shown:
            return False
        return place in self.wrapped or self.may_have_come_back_in(place) or self.may_have_met_outside(place)

    def is_worth_a_guess(self, reach):
        """Otherwise `count += n` or `totals[kind] += 1` would cost nearly every tally its lengths."""
        return reach == ANY_LIST or (reach == ANY_DICTIONARY and self.batch.is_dictionary)

    def may_have_come_back_in(self, place):
        """Outside code was handed the batch, and gave this back, as in `pick(batch)` or `Box(batch).rows`."""
        is_result = whole(place) in self.copies.outside and whole(place) in self.handings
        return is_result or not self.handings.isdisjoint(self.copies.guesses.get(place, ()))

    def may_have_met_outside(self, place):
        """It came from outside, and the batch has been there too, so they may be one."""
        if not self.batch.is_foreign:
            # Outside code may keep a list that the routine made, but can't have passed it in.
            is_parameter = isinstance(place, Variable) and place.which in self.batch.inputs and place.depth == 0
            if is_parameter or not self.is_given_away:
                return False
        return self.batch.is_foreign_place(place)
