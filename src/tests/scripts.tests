// Python that the tests of several subjects use.

pub const two_routines = """
  def tally(ballots):
      received = counted = rejected = 0
      for ballot in ballots:
          received += 1
          if ballot.is_forged:
              return None
          if ballot.is_valid:
              counted += 1
          else:
              rejected += 1

  class Center:
      def serve(self):
          while True:
              pass

      def rest(self):
          pass
  """

pub const one_start = """
  def tally(ballots):
      received = pending = len(ballots)
      counted = rejected = 0
      for ballot in ballots:
          pending -= 1
          if ballot.is_valid:
              counted += 1
          else:
              rejected += 1
      return counted
  """

pub const balance = "received == counted + rejected"

pub const bump = "def bump(c): c.x += 1\n"

pub const imports = "from collections import Counter, defaultdict\n"

pub const made = `t = {"x": 0}` + "\n"
