// How much memory a type's objects take, over all the times that they're created.
import big
import ./encodings { Encoding }
import ./machine { Machine }
import ./schema { Variant, Width }
import ./shapes { Shape }

// Both figures include padding. With many spare bits, they can pass 128 bits.
pub data Footprint { bytes: big.Integer, unpacked_bytes: big.Integer }

// An alternative without fields isn't counted, since one object serves every use.
pub fn measure(machine: Machine, variant: Variant, encoding: Encoding) -> Footprint {
  var blocks: i128 = 0, unpacked_blocks: i128 = 0
  for at, layout in encoding.layouts {
    if layout.storage == :immediate or layout.shape.slots.is_empty() { continue }
    created = i128(variant.alternatives[at].created)
    blocks += created * machine.blocks_for(layout.shape.words)
    unpacked_blocks += created * machine.blocks_for(unpack(machine, layout.shape).words)
  }

  Footprint { bytes: in_bytes(machine, blocks), unpacked_bytes: in_bytes(machine, unpacked_blocks) }
}

fn unpack(machine: Machine, shape: Shape) -> Shape {
  widths: List<Width?> = shape.slots.map(slot => slot.width)
  shapes.unpacked(machine, shape.header?.width, widths)
}

fn in_bytes(machine: Machine, blocks: i128) -> big.Integer {
  big.Integer.from_i128(blocks).shl(machine.tag_bits)
}
