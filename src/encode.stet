// Turns a value into a word, and the objects that the word leads to.
import ./bits
import ./machine { Machine }
import ./memory { Memory }
import ./schema { Instance, Kind, Value }
import ./scheme { Scheme }

pub data Encoded { word: u64, memory: Memory }

type Encoder {
  scheme: read Scheme,
  memory: Memory,
  constants: Map<(Size, Size), u64> = Map(),  // the shared objects, by type and alternative
}

pub fn encode(scheme: Scheme, variant: Size, instance: Instance) -> Encoded {
  var encoder = Encoder { scheme, memory: Memory(scheme.machine) }
  word = encoder.instance(variant, instance)
  Encoded { word, memory: take encoder.memory }
}

fn Encoder.instance(edit self, variant: Size, instance: Instance) -> u64 {
  scheme = @scheme
  layout = scheme.encodings[variant].layouts[instance.alternative]
  fields = scheme.schema.variants[variant].alternatives[instance.alternative].fields
  if layout.storage == :immediate {
    var word = layout.tag.value
    for at, slot in layout.slots {
      word =
        bits.insert(word, slot.offset, slot.width, @field(fields[at].kind, instance.fields[at]))
    }

    return word
  }

  if @constants.get((variant, instance.alternative)) is some(shared) { return shared }
  var words = List<u64>()
  if layout.storage == :header { words.push(u64(instance.alternative)) }
  for at, slot in layout.slots {
    field = @field(fields[at].kind, instance.fields[at])
    push_words(edit words, scheme.machine, field, scheme.machine.words_for(slot.width))
  }

  // allow(slow-guard): checking the words takes no longer than building them did.
  reference = @memory.allocate(words) | layout.tag.value
  if fields.is_empty() { @constants[(variant, instance.alternative)] = reference }
  reference
}

fn Encoder.field(edit self, kind: Kind, value: Value) -> u64 {
  match (kind, value) {
    (:scalar(scalar), :scalar(number)) => bits.from_number(scalar.range, number)
    (:text, :text(text)) => @text(text)
    (:variant(variant), :instance(instance)) => @instance(variant, instance)
    else => panic("a value has its field's kind")
  }
}

// A text is an object of its own, with its size in bytes and then its UTF-8, lowest byte first.
fn Encoder.text(edit self, text: Str) -> u64 {
  machine = @memory.machine
  if u64(text.size) > bits.mask(machine.word_bits) { fail memory.Full {} }

  var words: List<u64> = [u64(text.size)]
  for chunk in text.bytes.chunks(machine.word_bytes()) {
    var word = u64(0)
    for at, byte in chunk { word = bits.insert(word, at * 8, 8, byte) }
    words.push(word)
  }

  @memory.allocate(words)
}

// Splits a field into words, lowest first.
fn push_words(edit words: List<u64>, machine: Machine, field: u64, count: Size) {
  for at in 0..count {
    words.push(bits.extract(field, at * machine.word_bits, machine.word_bits))
  }
}
