"""What one of a routine's names may hold, and the deeds that may hand that to code outside the file."""
import ast

from .places import Inside, Result, Unpacked, Value, Variable, below, reachable


class Held:
    def __init__(self, variable, deeds):
        self.deeds, self.copies = deeds, deeds.copies
        self.place = Variable(variable)
        self.places = self.copies.may_be(self.place)
        self.shown = reachable([self.place], self.copies.shown_sources)

    def siblings(self):
        """The other parts of what it was unpacked from, and their items. It's none of those."""
        found = set()
        for source, parts in (self.copies.unpacked[each] for each in self.places if each in self.copies.unpacked):
            if not any(map(self.has_one_object_twice, self.copies.may_be(source))):
                found.update(parts)
        return found.union(*map(below, found)) - self.places

    def has_one_object_twice(self, place):
        def copied_from(each):
            sources = self.copies.shown_sources(each)
            return {source for source in sources if source.depth == 0 and not isinstance(source, Unpacked)}

        match place:
            case Value(ast.BinOp(op=ast.Mult()), 0):
                return True
            case Value(ast.Tuple(parts) | ast.List(parts), 0):
                starts = [each for each in map(self.copies.place, parts) if each.depth == 0]
                found = [each for start in starts for each in reachable([start], copied_from)]
                return len(set(found)) < len(found)
        return False

    def swallowed(self):
        """What went into the objects that it may have come out of unseen, and the items and results of that."""
        copies = self.copies

        def onward(place):
            found = copies.guesses.get(place, ())
            if isinstance(place, Inside) and place.which in copies.readers:
                return [each for each in found if isinstance(each, Inside) or copies.is_list_or_holder(each)]
            return found

        hosts = [each for place in self.places for each in copies.guesses.get(place, ())]
        return reachable(reachable(hosts, onward) - copies.insides, self.given_up_by)

    def given_up_by(self, place):
        results = [each for each in self.copies.contents.get(place, ()) if isinstance(each, Result)]
        return [*self.copies.shown_sources(place), *below(place), *results]

    def leading_to(self, deeds, apart):
        """These deeds, and all that may lead to one of them without going through one that's apart."""
        return reachable(deeds, self.deeds.causes.get, apart)

    def handings(self, apart):
        """One guess isn't piled on another, or all that came from one call would be one object."""
        found = self.leading_to(self.shown, apart.union(map(Inside, self.shown | below(self.place))))
        if guessed := self.places - found:
            found |= self.leading_to(guessed, apart | found | self.copies.insides)
        if swallowed := self.swallowed() - found:
            found |= self.leading_to(swallowed, apart | found | self.copies.unseen_places)
        return found
