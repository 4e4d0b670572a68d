// Chooses the encoding of every type, down to the position of each field.
import ./machine { Machine }
import ./nesting
import ./offers { Cost, Storage }
import ./plans { Plan, Problem, Sequence, Step }
import ./schema { Schema, Variant, Width }
import ./search
import ./tags { Tag }

// The lists here and in an Encoding are in the same order as the schema's.
pub data Scheme { machine: Machine, schema: Schema, encodings: List<Encoding> }

pub type Encoding {
  pub readonly layouts: List<Layout>,
  pub readonly sequence: Sequence,
  pub readonly costs: List<Cost>,
  pub readonly all_header_costs: List<Cost>,
  pub readonly is_cheapest: Bool,
}
  // Each alternative has both costs, and together they're no dearer than with all headers.
  claim @costs.size == @layouts.size and @all_header_costs.size == @layouts.size
  claim @costs.sum() <= @all_header_costs.sum()

// A header holds the position of its alternative in the type.
pub data Layout { storage: Storage, tag: Tag, slots: List<Slot> }

// Where a field is. The offset counts bits from the bottom of the word or the start of the object.
pub data Slot { offset: Size, width: Width }

pub data TooManyAlternatives { variant: Text }

pub fn choose(machine: Machine, take schema: Schema) -> Scheme {
  var type_widths = List<Width?>.filled(schema.variants.size, none)
  var found = List<(Size, Encoding)>()
  for at in nesting.innermost_first(schema) {
    chosen = encoding(machine, schema.variants[at], type_widths)
    type_widths[at] = chosen.width()
    found.push((at, chosen))
  }

  found.sort_by_int(((at, _)) => at)
  encodings = found.map(((_, chosen)) => chosen)
  Scheme { machine, schema, encodings }
}

// Returns how many low bits the type's words can use, or none if one of them may be a reference.
fn Encoding.width(self) -> Width? {
  var widest: Width = 0
  for chosen in @layouts {
    if chosen.storage != :immediate { return none }
    widest = max(widest, chosen.tag.width + chosen.slots.sum(slot => slot.width))
  }

  widest
}

fn encoding(machine: Machine, variant: Variant, type_widths: [Width?]) -> Encoding {
  // The costs are those of the storage that's laid out, and of all headers, at this machine's
  // prices.
  claim if succeeds {
    any Problem.new(_, prices) returned problem {
      plan = result.layouts.map(chosen => chosen.storage)
      prices == machine.prices
        and problem.is_feasible(plan)
        and result.sequence == problem.sequence(plan)
        and result.costs == problem.costs(plan)
        and result.all_header_costs == problem.costs(problem.all_headers())
    }
  }

  if variant.alternatives.size > i128(1) << machine.word_bits {
    fail TooManyAlternatives { variant: variant.name }
  }

  widths = variant.alternatives.map(alternative => {
    alternative.fields.map(field => offers.field_width(field.kind, type_widths))
  })

  candidates = List.filled_by(widths.size, at => {
    offers.candidate(machine, variant.alternatives[at], widths[at])
  })

  problem = Problem(candidates, machine.prices)
  choice = search.choose(problem)
  plan = choice.plan
  sequence = problem.sequence(plan)
  tag_of = assign_tags(problem, plan, sequence)
  layouts = List.filled_by(plan.size, at => layout(machine, plan[at], tag_of[at], widths[at]))
  prove layouts.map(chosen => chosen.storage) == plan

  Encoding {
    layouts,
    sequence,
    costs: problem.costs(plan),
    all_header_costs: problem.costs(problem.all_headers()),
    is_cheapest: choice.is_cheapest,
  }
}

// Returns each alternative's tag.
fn assign_tags(problem: Problem, plan: Plan, sequence: Sequence) -> List<Tag> {
  proved require problem.is_feasible(plan), sequence.covers(plan)
  proved require sequence.by_word.sum(step => problem.step_room(plan, step))
    == problem.room_needed(plan)
  claim result.size == plan.size
  claim every at, tag in result {
    tag.width <= (problem.candidates[at].offer(plan[at])?.longest_tag else -1)
  }

  longest =
    sequence.by_word.map(step => { problem.offer(plan, sequence.members(step)[0]).longest_tag })

  prove every position, step in sequence.by_word {
    plans.room_for(longest[position]) == problem.step_room(plan, step)
  }

  prove longest.map(width => Int(plans.room_for(width)))
    == sequence.by_word.map(step => problem.step_room(plan, step))

  var tag_of = List.filled(plan.size, Tag { width: 0, value: 0 })
  for position, tag in tags.assign(longest) {
    for at in sequence.members(sequence.by_word[position]) { tag_of[at] = tag }
  }

  tag_of
}

fn layout(machine: Machine, storage: Storage, tag: Tag, widths: [Width?]) -> Layout {
  proved require if storage == :immediate {
    fit_in_word(machine, tag, widths)
  } else {
    tag.width <= machine.tag_bits
  }

  claim result.storage == storage and result.tag == tag

  slots = match storage {
    :immediate => word_slots(machine, tag, widths)
    :tagged => object_slots(machine, tag, widths, first_word: 0)
    :header => object_slots(machine, tag, widths, first_word: 1)
  }

  Layout { storage, tag, slots }
}

spec fn fit_in_word(machine: Machine, tag: Tag, widths: [Width?]) -> Bool {
  widths.all(width => width is not none)
    and tag.width + widths.sum(width => width else 0) <= machine.word_bits
}

fn word_slots(machine: Machine, tag: Tag, widths: [Width?]) -> List<Slot> {
  proved require fit_in_word(machine, tag, widths)

  // Each field gets all the bits that it needs, above the tag and the fields before it, and inside
  // the word.
  claim result.size == widths.size
  claim every at, slot in result {
    widths[at] == slot.width and tag.width <= slot.offset <= machine.word_bits - slot.width
  }

  claim every at in 1..result.size {
    result[at].offset == result[at - 1].offset + result[at - 1].width
  }

  var slots = List<Slot>(), offset: Size = tag.width
  for at, known in widths {
    invariant offset == tag.width + widths[..at].sum(width => width else 0)
    invariant every slot in slots { slot.offset + slot.width <= offset }

    width = known else panic("a reference was put in an immediate")
    slots.push(Slot { offset, width })
    offset += width
  }

  slots
}

fn object_slots(machine: Machine, tag: Tag, widths: [Width?], first_word: Size) -> List<Slot> {
  require tag.width <= machine.tag_bits

  var slots = List<Slot>(), word = first_word
  for known in widths {
    width = known else machine.word_bits
    slots.push(Slot { offset: word * machine.word_bits, width })
    word += machine.words_for(width)
  }

  slots
}
