// How one type is encoded: its alternatives' tags and layouts, its test sequence and its costs.
part proofs/encodings

import ./bits
import ./fallback
import ./layouts { Layout }
import ./lookup { Lookup }
import ./machine { Machine }
import ./offers { Cost, Storage }
import ./plans { Plan, Problem, Sequence }
import ./schema { Variant, Width }
import ./shapes { Header }
import ./tagging
import ./tags { Tag }

// The layouts and costs are in the alternatives' declared order.
pub type Encoding {
  pub readonly layouts: List<Layout>,
  pub readonly sequence: Sequence,
  pub readonly word_branches: Lookup,
  pub readonly header_branches: Lookup,
  pub readonly costs: List<Cost>,
  pub readonly all_header_costs: List<Cost>,
  pub readonly is_cheapest: Bool,

  // These two are only for a type that's held in a field.
  pub readonly cost_as_immediates: Cost?,  // if it could be all immediates, but isn't
  pub readonly cut_width: Width? = none,   // the bits it gets, if any field has just part of a word
}
  // Each alternative has both costs, and together they're no dearer than with all headers.
  claim @costs.size == @layouts.size and @all_header_costs.size == @layouts.size
  claim @costs.sum() <= @all_header_costs.sum()

  // The test sequence reaches every alternative, and the tag or else the header tells which it is.
  claim @sequence.covers(@plan())
  claim every i, a in @layouts {
    every j, b in @layouts {
      i == j or tagging.are_told_apart(a.storage, a.tag, b.storage, b.tag)
    }
  }

  // The lookups have what each branch of the sequence tests for.
  claim @word_branches.tags.size == @sequence.by_word.size
  claim every position, step in @sequence.by_word {
    @word_branches.tags[position] == @layouts[@sequence.first_member(step)].tag
  }

  claim @header_branches.tags.size == @sequence.by_header.size
  claim every rank, at in @sequence.by_header {
    @header_branches.tags[rank] == header_pattern(at, shapes.header_width(@layouts.size))
  }

  // Every header has the fewest bits that number the alternatives.
  claim every chosen in @layouts {
    chosen.shape.header?.width
      == if chosen.storage == :header { shapes.header_width(@layouts.size) } else { none }
  }

// A test on a header compares only its own bits, since there may be fields above them.
fn header_pattern(alternative: Size, width: Width) -> Tag { Tag { width, value: u64(alternative) } }

pub spec fn Encoding.fits_in(self, width: Int) -> Bool {
  every chosen in @layouts {
    chosen.storage == :immediate and chosen.immediate_width() <= width
  }
}

// Returns the header of those alternatives that have one.
pub spec fn Encoding.header(self) -> Header {
  Header { bits: shapes.header_width(@layouts.size), is_loaded: @sequence.loads_header() }
}

pub spec fn Encoding.plan(self) -> [Storage] { @layouts.map(chosen => chosen.storage) }

pub spec fn Encoding.is_all_immediates(self) -> Bool { plans.is_all_immediates(@plan()) }

// The type fits in any width that it would fit in with other tags.
pub spec fn Encoding.is_narrowest(self) -> Bool {
  every others: List<Tag> {
    every width: Width {
      if would_fit(@layouts, others, width) { @fits_in(width) }
    }
  }
}

// The other tags tell the alternatives apart, and leave room for their fields within the width.
pub spec fn would_fit(layouts: [Layout], others: [Tag], width: Int) -> Bool {
  others.size == layouts.size and tags.are_all_distinct(others) and every at, tag in others {
    tag.width + layouts[at].shape.slots.sum(slot => slot.width) <= width
  }
}

pub spec fn Encoding.lays_out(
  self,
  machine: Machine,
  variant: Variant,
  type_widths: [Width?],
) -> Bool {
  @layouts.size == variant.alternatives.size
    and @layouts.size <= 1 << machine.word_bits
    and every at, chosen in @layouts {
      chosen.is_arranged(machine) and chosen.holds(machine, variant.alternatives[at], type_widths)
    }
}

// Returns the bits that a loaded header is masked to, or none if no header shares its word.
pub fn Encoding.header_mask(self) -> u64? {
  for chosen in @layouts {
    header = chosen.shape.header else continue
    if not header.is_whole { return bits.mask(header.width) }
  }

  none
}

pub fn Encoding.set_cut_width(edit self, width: Width?) { @cut_width = width }

pub fn Encoding.has_objects(self) -> Bool { @width() is none }

// Returns how many low bits tell the type's words apart, or none if one of them may be a reference.
pub fn Encoding.width(self) -> Width? {
  claim (result is not none) == @is_all_immediates()
  claim if result is some(width) { @fits_in(width) and (width == 0 or not @fits_in(width - 1)) }

  var widest: Width = 0
  for chosen in @layouts {
    if chosen.storage != :immediate { return none }
    widest = max(widest, chosen.tag.width + chosen.shape.slots.sum(slot => slot.width))
  }

  widest
}

// A chosen plan, with what each alternative costs in it and would cost with headers on everything.
pub data PricedPlan {
  plan: Plan,
  costs: List<Cost>,
  all_header_costs: List<Cost>,
  is_cheapest: Bool,
}

// Carries out the plan that was chosen. `widths` is the result of `offers.field_widths`.
pub fn Encoding.of(
  machine: Machine,
  variant: Variant,
  widths: [List<Width?>],
  problem: Problem,
  priced: PricedPlan,
  is_held: Bool,
) -> Encoding {
  proved require widths.size == variant.alternatives.size
  proved require fallback.has_offers(problem, machine, widths), problem.is_feasible(priced.plan)
  proved require priced.costs.size == widths.size, priced.all_header_costs.size == widths.size
  proved require priced.costs.sum() <= priced.all_header_costs.sum()

  claim result.plan() == priced.plan and result.sequence == problem.sequence(priced.plan)
  claim result.costs == priced.costs and result.all_header_costs == priced.all_header_costs
  claim result.is_cheapest == priced.is_cheapest
  claim if is_held and result.is_all_immediates() { result.is_narrowest() }
  claim every at, chosen in result.layouts {
    chosen.is_laid_out(machine, variant.alternatives[at], widths[at], result.header())
  }

  plan = priced.plan
  sequence = problem.sequence(plan)
  has_objects = plans.has_objects(plan)

  // A narrow type leaves more bits for those that hold it. Any other is better off with even tags,
  // which keep its jump table small.
  is_narrowed = is_held and not has_objects
  narrow_by = if is_narrowed { problem.slack(plan) } else { 0 }
  tag_of = tagging.assign_tags(problem, plan, sequence, narrow_by)
  header_bits = shapes.header_width(variant.alternatives.size)
  header = Header { bits: header_bits, is_loaded: sequence.loads_header() }
  layouts = List.filled_by(plan.size, at => {
    Layout.of(machine, variant.alternatives[at], plan[at], tag_of[at], widths[at], header)
  })

  prove layouts.map(chosen => chosen.storage) == plan
  prove every chosen in layouts {
    chosen.shape.header?.width == if chosen.storage == :header { header_bits } else { none }
  }

  proof if is_narrowed {
    prove every at, chosen in layouts {
      problem.offer(plan, at).longest_tag + chosen.shape.slots.sum(slot => slot.width)
        == machine.word_bits
    }

    prove every others: List<Tag> {
      every width: Width {
        if would_fit(layouts, others, width) { machine.word_bits - width <= narrow_by }
      }
    } by {
      other_tags_leave_slack(machine, problem, plan, layouts, others, width)
    }
  }

  Encoding {
    layouts,
    word_branches: Lookup(sequence.by_word.map(step => tag_of[sequence.first_member(step)])),
    header_branches: Lookup(sequence.by_header.map(at => header_pattern(at, header_bits))),
    sequence,
    costs: priced.costs,
    all_header_costs: priced.all_header_costs,
    is_cheapest: priced.is_cheapest,
    cost_as_immediates: if is_held and has_objects { problem.cost_as_immediates() } else { none },
  }
}
