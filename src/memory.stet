// The simulated memory in which a sample's objects are built.
import ./bits
import ./machine { Machine }

// Leaving out the lowest addresses makes a reference easy to tell from a small immediate by eye.
const lowest_address = 0x1000

pub data Object { address: u64, words: List<u64> }

pub type Memory {
  pub readonly machine: Machine,
  pub readonly objects: List<Object> = [],  // in order of address
  free_from: i128 = lowest_address,
}

pub data Full {}

pub fn Memory.new(machine: Machine) -> Memory { Memory { machine } }

// Returns the new object's address.
pub fn Memory.allocate(edit self, take words: List<u64>) -> u64 {
  require not words.is_empty(), words.all(word => word <= bits.mask(@machine.word_bits))

  alignment = i128(1) << @machine.tag_bits
  address = (@free_from + alignment - 1) / alignment * alignment
  end = address + words.size * @machine.word_bytes()
  if end > i128(1) << @machine.word_bits { fail Full {} }

  @free_from = end
  @objects.push(Object { address: u64(address), words })
  u64(address)
}

// Returns the word that's `index` words into the object at `address`.
pub fn Memory.load(self, address: u64, index: Size) -> u64 {
  object = @objects[@objects.partition_point(each => each.address < address)]
  if object.address != address { panic("a reference doesn't point at an object") }
  object.words[index]
}
