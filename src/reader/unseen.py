"""What may come back out of an object that we can't see into, such as one that outside code made."""
from collections import defaultdict

from .places import NOTHING, Inside, below, inverse, reachable


class Unseen:
    def __init__(self):
        self.hidden = defaultdict(set)  # What has gone into each place.
        self.hosts = defaultdict(set)  # A place may be anything that's hidden in one of its hosts.

        # The results of plain functions, such as `load(path)`. A batch that's taken from one isn't `path`, unless
        # something shows that to be a list or a holder.
        self.readers = set()

    def add_reader(self, result):
        self.readers.add(result)

    def remove_reader(self, result):
        self.readers.discard(result)

    def hide(self, host, places):
        if places:
            self.hidden[host].update(places)

    def expose(self, host, place):
        for each in [place, *below(place)]:
            self.hosts[each].add(host)

    def links(self, users):
        """What each place may turn out to be. `users` has the places that each one is copied to."""
        guests = inverse(self.hosts)
        links = defaultdict(set, {Inside(host): set(places) for host, places in self.hidden.items()})
        for place in reachable(self.hidden, lambda each: users.get(each, NOTHING) | guests.get(each, NOTHING)):
            for user in users.get(place, ()):
                links[Inside(user)].add(Inside(place))
            for guest in guests.get(place, ()):
                links[guest].add(Inside(place))
                links[Inside(guest)].add(Inside(place))
        return links
