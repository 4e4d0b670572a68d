// Tags are patterns in a word's low bits. They can have different lengths, so that an integer of 63
// bits can have a tag of one bit while a reference has a tag of three.
part proofs/tags

import ./bits
import ./plans
import ./schema { Width }

pub data Tag { width: Width, value: u64 } where value <= bits.mask(width)

pub fn Tag.matches(self, word: u64) -> Bool { word & bits.mask(@width) == @value }

pub spec fn are_distinct(a: Tag, b: Tag) -> Bool {
  every word: u64 { not (a.matches(word) and b.matches(word)) }
}

pub spec fn are_all_distinct(tags: [Tag]) -> Bool {
  every i in 0..tags.size {
    every j in 0..i { are_distinct(tags[i], tags[j]) }
  }
}

// However tags are chosen, they can't be told apart unless there's room for them (Kraft's
// inequality).
pub proof fn distinct_tags_have_room(tags: [Tag]) {
  require are_all_distinct(tags)
  claim tags.sum(tag => plans.room_for(tag.width)) <= plans.all_room

  fit_within(tags, Tag { width: 0, value: 0 })
}

// Returns whether some word matches both tags.
fn Tag.overlaps(self, other: Tag) -> Bool {
  claim if not result { are_distinct(self, other) }

  (@value ^ other.value) & bits.mask(min(@width, other.width)) == 0
}

// Returns a tag for each limit on a tag's length. Earlier ones get lower values.
pub fn assign(longest: [Width]) -> List<Tag> {
  require has_room(longest, 64)
  proved require longest.sum(width => plans.room_for(width)) <= plans.all_room

  // No word matches two of the tags, and none is longer than it may be.
  claim result.size == longest.size
  claim every i in 0..result.size { result[i].width <= longest[i] }
  claim every i in 0..result.size {
    every j in 0..i { are_distinct(result[i], result[j]) }
  }

  // Short tags keep the masks small, and leave an immediate's high bits clear.
  var limit: Width = 0
  while not has_room(longest, limit) { limit += 1 }
  with_widths(longest.map(width => min(width, limit)))
}

fn has_room(longest: [Width], limit: Width) -> Bool {
  longest.sum(width => plans.room_for(min(width, limit))) <= plans.all_room
}

// Hands out the shortest tags first. Each value that's left then splits into two longer ones.
fn with_widths(widths: [Width]) -> List<Tag> {
  proved require widths.sum(width => plans.room_for(width)) <= plans.all_room
  claim result.size == widths.size and every at, tag in result { tag.width == widths[at] }
  claim every i in 0..result.size {
    every j in 0..i { not result[i].overlaps(result[j]) }
  }

  var tags = List.filled(widths.size, Tag { width: 0, value: 0 })
  var free: List<u64> = [0]
  for width in 0..=64 {
    invariant tags.size == widths.size and are_free(free, width)

    // No free value starts with a tag that's been handed out.
    invariant every i, given in tags {
      if widths[i] < width { given.width == widths[i] and avoids(given, free) }
    }

    // So those tags don't overlap.
    invariant every i in 0..tags.size {
      every j in 0..i {
        if widths[i] < width and widths[j] < width { not tags[i].overlaps(tags[j]) }
      }
    }

    // The room that's left is enough for the longer tags.
    invariant has_enough(widths, width, free.size)

    proof enough_for_width(widths, width, free.size)
    var used = 0
    for at, wanted in widths {
      invariant tags.size == widths.size
        and used == widths[..at].count(each => each == width)
        and used <= free.size
      invariant every i, given in tags {
        if is_done(widths, width, at, i) {
          given.width == widths[i] and avoids(given, free[used..])
        }
      }

      invariant every i in 0..tags.size {
        every j in 0..i {
          if is_done(widths, width, at, i) and is_done(widths, width, at, j) {
            not tags[i].overlaps(tags[j])
          }
        }
      }

      if wanted != width { continue }

      // There's always a value left.
      prove used < free.size
      tag = Tag { width, value: free[used] }
      prove every i, other in tags {
        if is_done(widths, width, at, i) { not tag.overlaps(other) and not other.overlaps(tag) }
      } by {
        longer_tag_is_apart(other, tag)
      }

      tags[at] = tag
      used += 1
    }

    free.remove_range(0, used)
    spec left = free
    if width < 64 { free.append(free.map(value => value | (u64(1) << width))) }
    proof if width < 64 { split(left, width, free) }
    free.truncate(widths.size)  // More can't be needed, and they double with each bit.
  }

  tags
}

// Shows the low bits, with the lowest last.
pub Tag is Shown {
  fn text(self) -> Text {
    if @width == 0 { "none" } else { @value.to_radix(2, @width) }
  }
}
