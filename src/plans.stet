// A plan says how each alternative of a type is stored. This module works out the test sequence
// that a plan needs, what the plan costs, and whether there are enough tags for it.
import ./dispatch { Dispatch, Route }
import ./machine { Machine, Prices }
import ./offers { Candidate, Cost, Offer, Storage }
import ./schema { Variant, Width }
import ./ordering
import ./shapes

pub type Plan = List<Storage>

pub spec fn is_all_immediates(plan: [Storage]) -> Bool {
  every storage in plan { storage == :immediate }
}

pub fn has_objects(plan: [Storage]) -> Bool {
  claim result == not is_all_immediates(plan)

  plan.any(storage => storage != :immediate)
}

// The plan with the lower score is better: it costs less, or costs the same with more immediates,
// or ties on both with fewer headers, if they're counted. `objects` counts the alternatives that
// aren't immediates.
pub data Score { cost: Cost = 0, objects: Int = 0, headers: Int = 0 }

pub Score is Ordered

pub fn Score.of_one(storage: Storage, cost: Cost, counts_headers: Bool) -> Score {
  Score {
    cost,
    objects: if storage == :immediate { 0 } else { 1 },
    headers: if counts_headers and storage == :header { 1 } else { 0 },
  }
}

pub fn Score.plus(self, other: Score) -> Score {
  Score {
    cost: @cost + other.cost,
    objects: @objects + other.objects,
    headers: @headers + other.headers,
  }
}

// The choice that has to be made for one type.
pub type Problem {
  pub readonly candidates: List<Candidate>,
  pub readonly prices: Prices,
  pub readonly packs: Bool,
  pub readonly hottest_first: List<Size>,  // the candidates' positions, most inspected first
}
  claim ordering.is_ordering(@hottest_first, @candidates.size)

  // The headers share one tag, so they agree on how long it may be.
  claim @candidates.size > 0
  claim every each in @candidates { each.header.longest_tag == @candidates[0].header.longest_tag }

// The branches on the word and on the header, in the order that they're tried.
pub data Sequence {
  by_word: List<Step>,
  on_word: Dispatch,
  by_header: List<Size>,
  on_header: Dispatch,
}

pub type Step = alternative(Size) | headers

// A share of all the words, out of 2^64. A tag of n bits matches one word in 2^n.
pub type Room = i128
pub const all_room: Room = 1 << 64

pub fn room_for(tag_bits: Width) -> Room {
  claim result == 1 << (64 - tag_bits)

  all_room >> tag_bits
}

// A plan can be carried out if it uses only what was offered, and there are enough tags for it.
pub spec fn Problem.is_feasible(self, plan: [Storage]) -> Bool {
  @is_offered(plan) and @room_needed(plan) <= all_room
}

pub spec fn Problem.is_offered(self, plan: [Storage]) -> Bool {
  plan.size == @candidates.size
    and every at in 0..plan.size { @candidates[at].offer(plan[at]) is not none }
}

pub spec fn Problem.room_needed(self, plan: [Storage]) -> Int {
  shared = if plan.has(:header) { @reference_room() } else { 0 }
  shared + range_list(0, plan.size).sum(at => @own_room(at, plan.get(at) else :header))
}

// The room that an alternative's tag takes, unless it shares the headers' tag.
pub spec fn Problem.own_room(self, at: Int, storage: Storage) -> Int {
  claim result >= 0

  offer = @candidates.get(at)?.offer(storage) else return 0
  if storage == :header { 0 } else { room_for(offer.longest_tag) }
}

// Every alternative is an immediate, whether or not that's feasible.
pub spec fn Problem.immediate_plan(self) -> [Storage] {
  List.filled(@candidates.size, Storage.immediate)
}

// If the type could be all immediates, the plan has an object only if that costs less.
pub spec fn Problem.favors_immediates(self, plan: [Storage]) -> Bool {
  require @is_offered(plan)

  not @is_feasible(@immediate_plan())
    or is_all_immediates(plan)
    or @cost(plan) < @cost(@immediate_plan())
}

pub fn Problem.new(
  take candidates: List<Candidate>,
  prices: Prices,
  packs: Bool = false,
) -> Problem {
  require not candidates.is_empty()
  proved require every each in candidates {
    each.header.longest_tag == candidates[0].header.longest_tag
  }

  claim result.candidates == candidates and result.prices == prices and result.packs == packs

  var hottest_first = List<Size>.filled_by(candidates.size, at => at)
  hottest_first.sort_by_int(at => -candidates[at].inspected)
  Problem { candidates, prices, packs, hottest_first }
}

// `widths` is the result of `offers.field_widths`.
pub fn Problem.of(machine: Machine, variant: Variant, widths: [List<Width?>]) -> Problem {
  proved require widths.size == variant.alternatives.size
  claim result.prices == machine.prices and result.packs == machine.packs
  claim result.candidates.size == widths.size and every at, alternative in variant.alternatives {
    result.candidates[at]
      == offers.candidate(machine, alternative, widths[at], shapes.header_width(widths.size))
  }

  header_bits = shapes.header_width(widths.size)
  candidates = List.filled_by(widths.size, at => {
    offers.candidate(machine, variant.alternatives[at], widths[at], header_bits)
  })

  Problem(candidates, machine.prices, machine.packs)
}

pub fn Problem.all_headers(self) -> Plan {
  claim @is_feasible(result) and result.all(storage => storage == :header)

  List.filled(@candidates.size, Storage.header)
}

// Returns none if an alternative's fields don't fit in a word, or there aren't enough tags.
pub fn Problem.all_immediates(self) -> Plan? {
  claim result == if @is_feasible(@immediate_plan()) { @immediate_plan() } else { none }

  if @candidates.any(candidate => candidate.immediate is none) { return none }
  plan = List.filled(@candidates.size, Storage.immediate)
  if @has_room(plan) { plan } else { none }
}

pub fn Problem.offer(self, plan: [Storage], at: Size) -> Offer {
  proved require @is_offered(plan), at < plan.size

  @candidates[at].offer(plan[at]) else panic("a plan only uses what was offered")
}

pub fn Problem.reference_room(self) -> Room { room_for(@candidates[0].header.longest_tag) }

// Tags that can be told apart exist exactly when their shares add up to no more than the whole
// (Kraft's inequality).
pub fn Problem.has_room(self, plan: [Storage]) -> Bool {
  proved require @is_offered(plan)
  claim result == @is_feasible(plan)

  @room(plan) <= all_room
}

// Returns the most bits that can come off every tag's limit at once, with enough tags left. Each
// bit that comes off doubles the room that the tags need.
pub fn Problem.slack(self, plan: [Storage]) -> Width {
  proved require @is_feasible(plan)
  claim @room_needed(plan) <= room_for(result)
  claim every more: Width {
    if @room_needed(plan) <= room_for(more) { more <= result }
  }

  room = @room(plan)
  var slack: Width = 0
  while slack < 64 and room <= room_for(slack + 1) { slack += 1 }
  slack
}

fn Problem.room(self, plan: [Storage]) -> Room {
  proved require @is_offered(plan)
  claim result == @room_needed(plan)

  var own: Room = 0, shared: Room = 0
  for at, storage in plan {
    invariant own == range_list(0, at).sum(each => @own_room(each, plan.get(each) else :header))
    invariant shared == if plan[..at].has(:header) { @reference_room() } else { 0 }

    room = room_for(@offer(plan, at).longest_tag)
    if storage == :header { shared = room } else { own += room }
  }

  own + shared
}

pub spec fn Problem.step_room(self, plan: [Storage], step: Step) -> Int {
  if step is :alternative(at) {
    @own_room(at, plan.get(at) else :header)
  } else {
    @reference_room()
  }
}

// Every alternative has a branch of the kind that its storage needs, and every branch has an
// alternative.
pub spec fn Sequence.covers(self, plan: [Storage]) -> Bool {
  @on_word.branches == @by_word.size
    and @on_header.branches == @by_header.size
    and (every at in @by_header { plan.get(at) == :header })
    and (every step in @by_word {
      if step is :alternative(at) {
        at < plan.size and plan[at] != :header
      } else {
        @by_header.size > 0
      }
    })
    and every at, storage in plan {
      if storage == :header {
        @by_word.has(:headers) and @by_header.has(at)
      } else {
        @by_word.has(:alternative(at))
      }
    }
}

// Puts the most inspected first. The alternatives with headers count as one, by their total.
pub fn Problem.sequence(self, plan: [Storage]) -> Sequence {
  proved require @is_offered(plan)
  claim result.covers(plan)
  claim result.by_word.sum(step => @step_room(plan, step)) == @room_needed(plan)

  proof ordering.has_each_once(@hottest_first, plan.size)
  proof permutation_sum(
    @hottest_first.map(at => Int(at)),
    range_list(0, plan.size),
    at => @own_room(at, plan.get(at) else :header),
  )
  by_header = @hottest_first.filter(at => plan[at] == :header)
  header_counts = by_header.map(at => Cost(@candidates[at].inspected))
  header_count = header_counts.sum()

  var by_word = List<Step>(), are_headers_placed = by_header.is_empty()
  for rank, at in @hottest_first {
    invariant every step in by_word {
      if step is :alternative(each) {
        each < plan.size and plan[each] != :header
      } else {
        not by_header.is_empty()
      }
    }

    invariant every each in @hottest_first[..rank] {
      plan[each] == :header or by_word.has(:alternative(each))
    }

    invariant are_headers_placed == (by_header.is_empty() or by_word.has(:headers))
    invariant by_word.sum(step => @step_room(plan, step))
      == (if by_word.has(:headers) { @reference_room() } else { 0 })
        + @hottest_first[..rank].sum(each => @own_room(each, plan.get(each) else :header))

    if plan[at] == :header { continue }
    if not are_headers_placed and @candidates[at].inspected < header_count {
      by_word.push(:headers)
      are_headers_placed = true
    }

    by_word.push(:alternative(at))
  }

  if not are_headers_placed { by_word.push(:headers) }
  word_counts = by_word.map(step => {
    if step is :alternative(at) { Cost(@candidates[at].inspected) } else { header_count }
  })

  Sequence {
    by_word,
    on_word: dispatch.cheapest(word_counts, @prices),
    by_header,
    on_header: dispatch.cheapest(header_counts, @prices),
  }
}

// Returns the alternatives that a step leads to, which share a tag.
pub fn Sequence.members(self, step: Step) -> List<Size> {
  match step {
    :alternative(at) => [at]
    :headers => @by_header
  }
}

pub fn Sequence.first_member(self, step: Step) -> Size {
  if step is :alternative(at) { at } else { @by_header[0] }
}

// A header that can only say one thing needn't be read.
pub fn Sequence.loads_header(self) -> Bool { @by_header.size > 1 }

// Returns what it takes to recognize each of the `count` alternatives.
pub fn Sequence.routes(self, count: Size) -> List<Route> {
  var routes = List.filled(count, Route {})
  for position, step in @by_word {
    route = @on_word.route(position)
    match step {
      :alternative(at) => routes[at] = route
      :headers => for rank, at in @by_header { routes[at] = route.then(@on_header.route(rank)) }
    }
  }

  routes
}

// Returns what each alternative costs over all its creations and inspections.
pub fn Problem.costs(self, plan: [Storage]) -> List<Cost> {
  proved require @is_offered(plan)
  claim result.size == plan.size

  sequence = @sequence(plan)
  routes = sequence.routes(plan.size)
  List.filled_by(plan.size, at => {
    candidate = @candidates[at]
    storing = if plan[at] == :header {
      candidate.header_cost(@prices, is_only: not sequence.loads_header())
    } else {
      @offer(plan, at).cost
    }

    storing + Cost(candidate.inspected) * routes[at].price(@prices)
  })
}

pub fn Problem.cost(self, plan: [Storage]) -> Cost {
  proved require @is_offered(plan)

  @costs(plan).sum()
}

// Returns none if the alternatives can't all be immediates at once.
pub fn Problem.cost_as_immediates(self) -> Cost? { @cost(try @all_immediates()) }

pub fn Problem.score(self, plan: [Storage], counts_headers: Bool = false) -> Score {
  proved require @is_offered(plan)
  claim result.cost == @cost(plan) and result.objects >= 0
  claim (result.objects == 0) == is_all_immediates(plan)

  Score {
    cost: @cost(plan),
    objects: plan.count(storage => storage != :immediate),
    headers: if counts_headers { plan.count(storage => storage == :header) } else { 0 },
  }
}
