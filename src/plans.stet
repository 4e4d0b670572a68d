// A plan says how each alternative of a type is stored. This module works out the test sequence
// that a plan needs, what the plan costs, and whether there are enough tags for it.
import ./machine { Prices }
import ./offers { Candidate, Cost, Offer, Storage }
import ./schema { Width }

pub type Plan = List<Storage>

// The choice that has to be made for one type.
pub type Problem {
  pub readonly candidates: List<Candidate>,
  pub readonly prices: Prices,
  pub readonly hottest_first: List<Size>,  // the candidates' positions, most inspected first
}

// Each list is tried in order. Its last entry needs no test, since nothing else is left.
pub data Sequence { by_word: List<Step>, by_header: List<Size> }
pub type Step = alternative(Size) | headers

// A share of all the words, out of 2^64. A tag of n bits matches one word in 2^n.
pub type Room = i128
pub const all_room: Room = 1 << 64

pub fn room_for(tag_bits: Width) -> Room { all_room >> tag_bits }

pub fn Problem.new(take candidates: List<Candidate>, prices: Prices) -> Problem {
  var hottest_first = List<Size>.filled_by(candidates.size, at => at)
  hottest_first.sort_by_int(at => -candidates[at].inspected)
  Problem { candidates, prices, hottest_first }
}

pub fn Problem.all_headers(self) -> Plan { List.filled(@candidates.size, Storage.header) }

pub fn Problem.offer(self, plan: [Storage], at: Size) -> Offer {
  @candidates[at].offer(plan[at]) else panic("a plan only uses what was offered")
}

// Tags that can be told apart exist exactly when their shares add up to no more than the whole
// (Kraft's inequality).
pub fn Problem.has_room(self, plan: [Storage]) -> Bool {
  var own: Room = 0, shared: Room = 0
  for at, storage in plan {
    room = room_for(@offer(plan, at).longest_tag)
    if storage == :header { shared = room } else { own += room }
  }

  own + shared <= all_room
}

// Puts the most inspected first. The alternatives with headers count as one, by their total.
pub fn Problem.sequence(self, plan: [Storage]) -> Sequence {
  by_header = @hottest_first.filter(at => plan[at] == :header)
  header_count = by_header.sum(at => Cost(@candidates[at].inspected))

  var by_word = List<Step>(), are_headers_placed = by_header.is_empty()
  for at in @hottest_first {
    if plan[at] == :header { continue }
    if not are_headers_placed and @candidates[at].inspected < header_count {
      by_word.push(:headers)
      are_headers_placed = true
    }

    by_word.push(:alternative(at))
  }

  if not are_headers_placed { by_word.push(:headers) }
  Sequence { by_word, by_header }
}

// Returns the alternatives that a step leads to, which share a tag.
pub fn Sequence.members(self, step: Step) -> List<Size> {
  match step {
    :alternative(at) => [at]
    :headers => @by_header
  }
}

// A header that can only say one thing needn't be read.
pub fn Sequence.loads_header(self) -> Bool { @by_header.size > 1 }

// Returns how many tests it takes to recognize each of the `count` alternatives.
pub fn Sequence.test_counts(self, count: Size) -> List<Int> {
  var counts = List.filled(count, 0)
  for position, step in @by_word {
    tests = tests_to_reach(position, @by_word.size)
    match step {
      :alternative(at) => counts[at] = tests
      :headers => for rank, at in @by_header {
        counts[at] = tests + tests_to_reach(rank, @by_header.size)
      }
    }
  }

  counts
}

fn tests_to_reach(position: Size, entries: Size) -> Int { min(position + 1, entries - 1) }

// Returns what each alternative costs over all its creations and inspections.
pub fn Problem.costs(self, plan: [Storage]) -> List<Cost> {
  sequence = @sequence(plan)
  tests = sequence.test_counts(plan.size)
  List.filled_by(plan.size, at => {
    load = if plan[at] == :header and sequence.loads_header() { @prices.load } else { 0 }
    @offer(plan, at).cost + Cost(@candidates[at].inspected) * (tests[at] * @prices.test + load)
  })
}

pub fn Problem.cost(self, plan: [Storage]) -> Cost { @costs(plan).sum() }
