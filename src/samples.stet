// Tries a scheme on sample values.
import ./decode { Recognized }
import ./encode { Encoded }
import ./invent { Inventor }
import ./memory
import ./schema { Instance }
import ./scheme { Scheme }

pub data Demonstration {
  sample: Instance,
  encoded: Encoded,
  recognized: Recognized,
  decoded: Instance,
}

pub data TooLarge { variant: Text }

// An encoded value never decodes to another. `demonstrate` checks that as well.
pub proof fn round_trip(scheme: Scheme, variant: Size, value: Instance) {
  claim if encode.encode(scheme, variant, value) returns encoded {
    if decode.decode(scheme, variant, encoded.memory, encoded.word) returns decoded {
      decoded == value
    }
  }
}

// Tries the samples that the user wrote for a type, or else the made-up ones that fit in memory.
pub fn demonstrate_type(scheme: Scheme, inventor: Inventor, variant: Size) -> List<Demonstration> {
  require variant < scheme.schema.variants.size

  // Only a sample that the user wrote can make this fail, and none of those is left out.
  spec given = scheme.schema.variants[variant].samples
  claim if given.is_empty() { succeeds } else { fails or result.map(each => each.sample) == given }

  written = scheme.schema.variants[variant].samples
  if not written.is_empty() {
    return written.map(sample => demonstrate(scheme, variant, sample))
  }

  inventor.samples(variant).filter_map(sample => {
    demonstrate(scheme, variant, sample) catch TooLarge { .. } { none }
  })
}

fn demonstrate(scheme: Scheme, variant: Size, sample: Instance) -> Demonstration {
  encoded = encode.encode(scheme, variant, sample) catch memory.Full {} {
    fail TooLarge { variant: scheme.schema.variants[variant].name }
  }

  recognized = decode.recognize(scheme.encodings[variant], encoded.memory, encoded.word)
  decoded = decode.decode(scheme, variant, encoded.memory, encoded.word)
  if decoded != sample { panic("a sample didn't decode to itself") }
  Demonstration { sample, encoded, recognized, decoded }
}
