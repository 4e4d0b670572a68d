// The simulated memory in which a sample's objects are built.
import ./bits
import ./machine { Machine }

// Leaving out the lowest addresses makes a reference easy to tell from a small immediate by eye.
const lowest_address = 0x1000

pub data Object { address: u64, words: List<u64> }

pub type Memory {
  pub readonly machine: Machine,
  pub readonly objects: List<Object> = [],  // in order of address
  free_from: i128 = lowest_address,
}
  // Objects don't overlap, and each holds only words of this machine.
  claim @free_from >= 0 and every object in @objects { end_of(@machine, object) <= @free_from }
  claim every j in 0..@objects.size {
    every i in 0..j { end_of(@machine, @objects[i]) <= @objects[j].address }
  }

  claim every object in @objects { can_be_object(@machine, object.words) }

pub spec fn can_be_object(machine: Machine, words: [u64]) -> Bool {
  words.size > 0 and every word in words { word <= bits.mask(machine.word_bits) }
}

spec fn end_of(machine: Machine, object: Object) -> Int {
  object.address + object.words.size * machine.word_bytes()
}

// Returns the words of the object at an address, or no words if there's no object there.
pub spec fn words_at(objects: [Object], address: Int) -> [u64] {
  at = objects.find_where(object => object.address == address) else return []
  objects[at].words
}

pub data Full {}

pub fn Memory.new(machine: Machine) -> Memory { Memory { machine } }

// Returns the new object's address.
pub fn Memory.allocate(edit self, take words: List<u64>) -> u64 {
  require not words.is_empty(), words.all(word => word <= bits.mask(@machine.word_bits))
  proved require can_be_object(@machine, words)
  claim @machine == old @machine and (old @objects).is_prefix_of(@objects)
  claim if succeeds { words_at(@objects, result) == old words }

  // The address fits in a word, and its spare bits are zero.
  claim if succeeds {
    result <= bits.mask(@machine.word_bits) and result & bits.mask(@machine.tag_bits) == 0
  }

  alignment = i128(1) << @machine.tag_bits
  address = (@free_from + alignment - 1) / alignment * alignment
  end = address + words.size * @machine.word_bytes()
  if end > i128(1) << @machine.word_bits { fail Full {} }

  @free_from = end
  @objects.push(Object { address: u64(address), words })
  u64(address)
}

// Returns the word that's `index` words into the object at `address`.
pub fn Memory.load(self, address: u64, index: Size) -> u64 {
  claim words_at(@objects, address).get(index) == result
  claim result <= bits.mask(@machine.word_bits)

  object = @objects[@objects.partition_point(each => each.address < address)]
  if object.address != address { panic("a reference doesn't point at an object") }
  object.words[index]
}
