// Chooses the encoding of every type, down to the position of each field.
import ./encodings { Encoding, PricedPlan }
import ./fallback
import ./machine { Machine }
import ./nesting
import ./offers
import ./ordering
import ./plans { Problem }
import ./schema { Schema, Variant, Width }
import ./search
import ./shapes

// The lists are in the same order as the schema's.
pub type Scheme {
  pub readonly machine: Machine,
  pub readonly schema: Schema,
  pub readonly encodings: List<Encoding>,
  pub readonly type_widths: ProofOnly<List<Width?>>,
}
  claim @encodings.size == @schema.variants.size and @type_widths.size == @encodings.size

  // A type has a width only if it's all immediates, whose tags and slots end within that many bits.
  claim every at, known in @type_widths {
    if known is some(width) { @encodings[at].fits_in(width) }
  }

  // Every field has a place of its own, which is as wide as its kind needs.
  claim every at, chosen in @encodings {
    chosen.lays_out(@machine, @schema.variants[at], @type_widths)
  }

  // No other choice of tags would make a held type that's all immediates any narrower.
  claim every at, chosen in @encodings {
    if @schema.is_held(at) and chosen.is_all_immediates() { chosen.is_narrowest() }
  }

pub data TooManyAlternatives { variant: Text }

// In an object, no bit belongs to two fields, or to a field and the header.
pub proof fn no_bit_is_shared(
  scheme: Scheme,
  variant: Size,
  alternative: Size,
  word: Int,
  bit: Int,
) {
  require variant < scheme.encodings.size, alternative < scheme.encodings[variant].layouts.size

  spec chosen = scheme.encodings[variant].layouts[alternative]
  claim every i, a in chosen.shape.slots {
    if chosen.storage != :immediate and a.owns(scheme.machine, word, bit) {
      not (chosen.shape.header is some(header) and header.owns(scheme.machine, word, bit))
        and every j, b in chosen.shape.slots { i == j or not b.owns(scheme.machine, word, bit) }
    }
  }
}

// A text has a whole word to itself, and so does a field whose type has any object.
pub proof fn references_have_words(scheme: Scheme, variant: Size, alternative: Size) {
  require variant < scheme.encodings.size, alternative < scheme.encodings[variant].layouts.size

  spec slots = scheme.encodings[variant].layouts[alternative].shape.slots
  claim every at, field in scheme.schema.variants[variant].alternatives[alternative].fields {
    if field.kind == :text
        or (field.kind is :variant(inner) and not scheme.encodings[inner].is_all_immediates()) {
      slots[at].is_whole and slots[at].width == scheme.machine.word_bits
    }
  }
}

pub fn choose(machine: Machine, take schema: Schema, effort: Int = search.usual_effort) -> Scheme {
  claim if succeeds { result.machine == machine and result.schema == old schema }

  var type_widths = List<Width?>.filled(schema.variants.size, none)
  var found = List<Encoding?>.filled(schema.variants.size, none)
  is_held = schema.held_types()
  order = nesting.innermost_first(schema)
  for rank, at in order {
    invariant every later in rank..order.size { type_widths[order[later]] is none }

    // The scheme's claims hold of the types that have been chosen so far.
    invariant every each, known in type_widths {
      if known is some(width) { found[each] is some(done) and done.fits_in(width) }
    }

    invariant every each, known in found {
      if known is some(done) { done.lays_out(machine, schema.variants[each], type_widths) }
    }

    invariant every each, known in found {
      if known is some(done) and is_held[each] and done.is_all_immediates() { done.is_narrowest() }
    }

    chosen = choose_encoding(machine, schema.variants[at], type_widths, is_held[at], effort)
    type_widths[at] = chosen.width()
    found[at] = chosen
  }

  var encodings = List<Encoding>()
  for known in take found { encodings.push(known else panic("the order has every type")) }

  // This is only known once a type's holders have been laid out.
  for at, width in cut_widths(machine, schema, encodings) { encodings[at].set_cut_width(width) }
  Scheme { machine, schema, encodings, type_widths: proof_only(type_widths) }
}

// Returns, for each type, the width of its fields that have only some bits of a word, if any do.
fn cut_widths(machine: Machine, schema: Schema, encodings: [Encoding]) -> List<Width?> {
  var widths = List<Width?>.filled(encodings.size, none)
  for holder, variant in schema.variants {
    for position, chosen in encodings[holder].layouts {
      for at, slot in chosen.shape.slots {
        :variant(inner) = variant.alternatives[position].fields[at].kind else continue
        if not slot.is_whole and slot.width < machine.word_bits { widths[inner] = slot.width }
      }
    }
  }

  widths
}

fn choose_encoding(
  machine: Machine,
  variant: Variant,
  type_widths: [Width?],
  is_held: Bool,
  effort: Int,
) -> Encoding {
  claim if succeeds { result.lays_out(machine, variant, type_widths) }
  claim if succeeds and is_held and result.is_all_immediates() { result.is_narrowest() }

  // What's laid out is the plan that was chosen, so the claims of that choice hold of it. The costs
  // are those of that plan, and of all headers, at this machine's prices.
  claim if succeeds {
    any fallback.choose(problem, _, _, _, _) returned choice {
      plan = result.plan()
      plan == choice.plan
        and result.is_cheapest == (choice.outcome == :finished)
        and problem.prices == machine.prices
        and problem.packs == machine.packs
        and problem.is_feasible(plan)
        and result.sequence == problem.sequence(plan)
        and result.costs == problem.costs(plan)
        and result.all_header_costs == problem.costs(problem.all_headers())
    }
  }

  // The choice is among all that each alternative is offered.
  claim before fallback.choose(problem, _, _, _, _) {
    offered = problem.candidates
    offered.size == variant.alternatives.size and every at, alternative in variant.alternatives {
      needed = alternative.fields.map(field => offers.field_width(field.kind, type_widths))
      offered[at] == offers.candidate(
        machine,
        alternative,
        needed,
        shapes.header_width(variant.alternatives.size),
      )
    }
  }

  // Each object has the shape that it was priced at, given whether its header is loaded.
  claim if succeeds {
    every at, chosen in result.layouts {
      alternative = variant.alternatives[at]
      needed = alternative.fields.map(field => offers.field_width(field.kind, type_widths))
      its_header = if chosen.storage == :header { result.header() } else { none }
      chosen.storage == :immediate
        or chosen.shape == offers.object_shape(machine, alternative, needed, its_header)
    }
  }

  if variant.alternatives.size > i128(1) << machine.word_bits {
    fail TooManyAlternatives { variant: variant.name }
  }

  widths = offers.field_widths(variant, type_widths)
  problem = Problem.of(machine, variant, widths)
  choice = fallback.choose(problem, machine, variant, widths, effort)
  priced = PricedPlan {
    costs: problem.costs(choice.plan),
    all_header_costs: problem.costs(problem.all_headers()),
    is_cheapest: choice.outcome == :finished,
    plan: choice.plan,
  }

  Encoding.of(machine, variant, widths, problem, priced, is_held)
}
