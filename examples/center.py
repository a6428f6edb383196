class Center:
    def __init__(self):
        self.received = self.counted = self.rejected = 0

    def take(self, ballot):
        self.received += 1
        if ballot.is_valid:
            self.counted += 1
        else:
            self.rejected += 1

    def void(self):
        self.rejected += 1
