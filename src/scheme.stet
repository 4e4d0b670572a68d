// Chooses the encoding of every type, down to the position of each field.
part proofs/scheme

import ./bits
import ./fallback
import ./layouts { Layout }
import ./lookup { Lookup }
import ./machine { Machine }
import ./nesting
import ./offers { Cost, Storage }
import ./ordering
import ./plans { Plan, Problem, Sequence, Step }
import ./schema { Alternative, Kind, Schema, Variant, Width }
import ./search
import ./shapes { Header, Shape, Slot }
import ./tagging
import ./tags { Tag }

// The lists here and in an Encoding are in the same order as the schema's.
pub type Scheme {
  pub readonly machine: Machine,
  pub readonly schema: Schema,
  pub readonly encodings: List<Encoding>,
  pub readonly type_widths: ProofOnly<List<Width?>>,
}
  claim @encodings.size == @schema.variants.size and @type_widths.size == @encodings.size

  // A type has a width only if it's all immediates, whose tags and slots end within that many bits.
  claim every at, known in @type_widths {
    if known is some(width) { @encodings[at].fits_in(width) }
  }

  // Every field has a place of its own, which is as wide as its kind needs.
  claim every at, chosen in @encodings {
    chosen.lays_out(@machine, @schema.variants[at], @type_widths)
  }

  // No other choice of tags would make a held type that's all immediates any narrower.
  claim every at, chosen in @encodings {
    if @schema.is_held(at) and chosen.is_all_immediates() { chosen.is_narrowest() }
  }

pub type Encoding {
  pub readonly layouts: List<Layout>,
  pub readonly sequence: Sequence,
  pub readonly word_branches: Lookup,
  pub readonly header_branches: Lookup,
  pub readonly costs: List<Cost>,
  pub readonly all_header_costs: List<Cost>,
  pub readonly is_cheapest: Bool,
  // only if it's held, and could be all immediates but isn't
  pub readonly cost_as_immediates: Cost?,
}
  // Each alternative has both costs, and together they're no dearer than with all headers.
  claim @costs.size == @layouts.size and @all_header_costs.size == @layouts.size
  claim @costs.sum() <= @all_header_costs.sum()

  // The test sequence reaches every alternative, and the tag or else the header tells which it is.
  claim @sequence.covers(@layouts.map(chosen => chosen.storage))
  claim every i, a in @layouts {
    every j, b in @layouts {
      i == j or tagging.are_told_apart(a.storage, a.tag, b.storage, b.tag)
    }
  }

  // The lookups have what each branch of the sequence tests for.
  claim @word_branches.tags.size == @sequence.by_word.size
  claim every position, step in @sequence.by_word {
    @word_branches.tags[position] == @layouts[@sequence.first_member(step)].tag
  }

  claim @header_branches.tags.size == @sequence.by_header.size
  claim every rank, at in @sequence.by_header {
    @header_branches.tags[rank] == header_pattern(at, shapes.header_width(@layouts.size))
  }

  // Every header has the fewest bits that number the alternatives.
  claim every chosen in @layouts {
    chosen.header.width
      == if chosen.storage == :header { shapes.header_width(@layouts.size) } else { 0 }
  }

pub data TooManyAlternatives { variant: Text }

// A test on a header compares only its own bits, since there may be fields above them.
fn header_pattern(alternative: Size, width: Width) -> Tag { Tag { width, value: u64(alternative) } }

pub spec fn Encoding.fits_in(self, width: Int) -> Bool {
  every chosen in @layouts {
    chosen.storage == :immediate and chosen.immediate_width() <= width
  }
}

pub spec fn Encoding.plan(self) -> [Storage] { @layouts.map(chosen => chosen.storage) }

pub spec fn Encoding.is_all_immediates(self) -> Bool { plans.is_all_immediates(@plan()) }

// The type fits in any width that it would fit in with other tags.
pub spec fn Encoding.is_narrowest(self) -> Bool {
  every others: List<Tag> {
    every width: Width {
      if would_fit(@layouts, others, width) { @fits_in(width) }
    }
  }
}

// The other tags tell the alternatives apart, and leave room for their fields within the width.
pub spec fn would_fit(layouts: [Layout], others: [Tag], width: Int) -> Bool {
  others.size == layouts.size and tags.are_all_distinct(others) and every at, tag in others {
    tag.width + layouts[at].slots.sum(slot => slot.width) <= width
  }
}

pub spec fn Encoding.lays_out(
  self,
  machine: Machine,
  variant: Variant,
  type_widths: [Width?],
) -> Bool {
  @layouts.size == variant.alternatives.size
    and @layouts.size <= 1 << machine.word_bits
    and every at, chosen in @layouts {
      chosen.is_arranged(machine) and chosen.holds(machine, variant.alternatives[at], type_widths)
    }
}

// In an object, no bit belongs to two fields, or to a field and the header.
pub proof fn no_bit_is_shared(
  scheme: Scheme,
  variant: Size,
  alternative: Size,
  word: Int,
  bit: Int,
) {
  require variant < scheme.encodings.size, alternative < scheme.encodings[variant].layouts.size

  spec chosen = scheme.encodings[variant].layouts[alternative]
  claim every i, a in chosen.slots {
    if chosen.storage != :immediate and a.owns(scheme.machine, word, bit) {
      not chosen.header.owns(scheme.machine, word, bit)
        and every j, b in chosen.slots { i == j or not b.owns(scheme.machine, word, bit) }
    }
  }
}

// A text has a whole word to itself, and so does a field whose type has any object.
pub proof fn references_have_words(scheme: Scheme, variant: Size, alternative: Size) {
  require variant < scheme.encodings.size, alternative < scheme.encodings[variant].layouts.size

  spec slots = scheme.encodings[variant].layouts[alternative].slots
  claim every at, field in scheme.schema.variants[variant].alternatives[alternative].fields {
    if field.kind == :text
        or (field.kind is :variant(inner) and not scheme.encodings[inner].is_all_immediates()) {
      slots[at].is_whole and slots[at].width == scheme.machine.word_bits
    }
  }
}

pub fn choose(machine: Machine, take schema: Schema, effort: Int = search.usual_effort) -> Scheme {
  claim if succeeds { result.machine == machine and result.schema == old schema }

  var type_widths = List<Width?>.filled(schema.variants.size, none)
  var found = List<Encoding?>.filled(schema.variants.size, none)
  is_held = schema.held_types()
  order = nesting.innermost_first(schema)
  proof ordering.has_each_once(order, schema.variants.size)
  for rank, at in order {
    invariant every later in rank..order.size { type_widths[order[later]] is none }
    invariant every each, known in type_widths {
      if known is some(width) { found[each] is some(done) and done.fits_in(width) }
    }

    invariant every each, known in found {
      if known is some(done) { done.lays_out(machine, schema.variants[each], type_widths) }
    }

    invariant every each, known in found {
      if known is some(done) and is_held[each] and done.is_all_immediates() { done.is_narrowest() }
    }

    chosen = encoding(machine, schema.variants[at], type_widths, is_held[at], effort)
    type_widths[at] = chosen.width()
    found[at] = chosen
  }

  encodings = found.map(known => known else panic("the order has every type"))
  Scheme { machine, schema, encodings, type_widths: proof_only(type_widths) }
}

// Returns, for each type, whether any field of that type has only some bits of a word.
pub fn Scheme.cut_types(self) -> List<Bool> {
  var is_cut = List.filled(@encodings.size, false)
  for holder, variant in @schema.variants {
    for position, chosen in @encodings[holder].layouts {
      for at, slot in chosen.slots {
        :variant(inner) = variant.alternatives[position].fields[at].kind else continue
        if not slot.is_whole and slot.width < @machine.word_bits { is_cut[inner] = true }
      }
    }
  }

  is_cut
}

// Returns the bits that a loaded header is masked to, or none if no header shares its word.
pub fn Encoding.header_mask(self) -> u64? {
  sharing =
    try @layouts.first_where(chosen => chosen.storage == :header and not chosen.header.is_whole)
  bits.mask(sharing.header.width)
}

pub fn Encoding.has_objects(self) -> Bool { @width() is none }

// Returns how many low bits tell the type's words apart, or none if one of them may be a reference.
pub fn Encoding.width(self) -> Width? {
  claim (result is not none) == @is_all_immediates()
  claim if result is some(width) { @fits_in(width) and (width == 0 or not @fits_in(width - 1)) }

  var widest: Width = 0
  for chosen in @layouts {
    if chosen.storage != :immediate { return none }
    widest = max(widest, chosen.tag.width + chosen.slots.sum(slot => slot.width))
  }

  widest
}

fn encoding(
  machine: Machine,
  variant: Variant,
  type_widths: [Width?],
  is_held: Bool,
  effort: Int,
) -> Encoding {
  claim if succeeds { result.lays_out(machine, variant, type_widths) }
  claim if succeeds and is_held and result.is_all_immediates() { result.is_narrowest() }

  // What's laid out is the plan that was chosen, so the claims of that choice hold of it. The costs
  // are those of that plan, and of all headers, at this machine's prices.
  claim if succeeds {
    any fallback.choose(problem, _, _, _, _) returned choice {
      plan = result.plan()
      plan == choice.plan
        and result.is_cheapest == (choice.outcome == :finished)
        and problem.prices == machine.prices
        and problem.packs == machine.packs
        and problem.is_feasible(plan)
        and result.sequence == problem.sequence(plan)
        and result.costs == problem.costs(plan)
        and result.all_header_costs == problem.costs(problem.all_headers())
    }
  }

  // The choice is among all that each alternative is offered.
  claim before fallback.choose(problem, _, _, _, _) {
    offered = problem.candidates
    offered.size == variant.alternatives.size and every at, alternative in variant.alternatives {
      needed = alternative.fields.map(field => offers.field_width(field.kind, type_widths))
      offered[at] == offers.candidate(
        machine,
        alternative,
        needed,
        shapes.header_width(variant.alternatives.size),
      )
    }
  }

  // Each object has the shape that it was priced at, given whether its header is loaded.
  claim if succeeds {
    every at, chosen in result.layouts {
      alternative = variant.alternatives[at]
      needed = alternative.fields.map(field => offers.field_width(field.kind, type_widths))
      its_header = if chosen.storage == :header {
        Header {
          bits: shapes.header_width(result.layouts.size),
          is_loaded: result.sequence.loads_header(),
        }
      } else {
        Header {}
      }

      chosen.storage == :immediate
        or chosen.shape() == offers.object_shape(machine, alternative, needed, its_header)
    }
  }

  if variant.alternatives.size > i128(1) << machine.word_bits {
    fail TooManyAlternatives { variant: variant.name }
  }

  widths = offers.field_widths(variant, type_widths)
  problem = Problem.of(machine, variant, widths)
  choice = fallback.choose(problem, machine, variant, widths, effort)
  plan = choice.plan
  sequence = problem.sequence(plan)
  has_objects = plans.has_objects(plan)

  // A narrow type leaves more bits for those that hold it. Any other is better off with even tags,
  // which keep its jump table small.
  is_narrowed = is_held and not has_objects
  narrow_by = if is_narrowed { problem.slack(plan) } else { 0 }
  tag_of = tagging.assign_tags(problem, plan, sequence, narrow_by)
  header_bits = shapes.header_width(variant.alternatives.size)
  header = Header { bits: header_bits, is_loaded: sequence.loads_header() }
  layouts = List.filled_by(plan.size, at => {
    Layout.of(machine, variant.alternatives[at], plan[at], tag_of[at], widths[at], header)
  })

  prove layouts.map(chosen => chosen.storage) == plan
  prove every chosen in layouts {
    chosen.header.width == if chosen.storage == :header { header_bits } else { 0 }
  }

  proof if is_narrowed {
    prove every at, chosen in layouts {
      problem.offer(plan, at).longest_tag + chosen.slots.sum(slot => slot.width)
        == machine.word_bits
    }

    prove every others: List<Tag> {
      every width: Width {
        if would_fit(layouts, others, width) { machine.word_bits - width <= narrow_by }
      }
    } by {
      other_tags_leave_slack(machine, problem, plan, layouts, others, width)
    }
  }

  Encoding {
    layouts,
    word_branches: Lookup(sequence.by_word.map(step => tag_of[sequence.first_member(step)])),
    header_branches: Lookup(sequence.by_header.map(at => header_pattern(at, header_bits))),
    sequence,
    costs: problem.costs(plan),
    all_header_costs: problem.costs(problem.all_headers()),
    is_cheapest: choice.outcome == :finished,
    cost_as_immediates: if is_held and has_objects { problem.cost_as_immediates() } else { none },
  }
}
