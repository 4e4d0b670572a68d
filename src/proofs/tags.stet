// Why the tags never run out, and no word matches two of them.
part of tags

// The values have at most `width` bits, and none is there twice.
spec fn are_free(free: [u64], width: Width) -> Bool {
  (every value in free { value <= bits.mask(width) }) and every j in 0..free.size {
    every i in 0..j { free[i] != free[j] }
  }
}

spec fn avoids(tag: Tag, free: [u64]) -> Bool {
  every value in free { not tag.matches(value) }
}

// The tag at `position` has been handed out, when those of `width` bits have got as far as `at`.
spec fn is_done(widths: [Width], width: Width, at: Int, position: Int) -> Bool {
  require 0 <= position < widths.size

  widths[position] < width or (widths[position] == width and position < at)
}

// There's a free value for each tag that's left, or else the free values have room for them all.
spec fn has_enough(widths: [Width], width: Width, free: Int) -> Bool {
  free >= widths.count(each => each >= width)
    or free * plans.room_for(width) >= room_from(widths, width)
}

spec fn room_from(widths: [Width], width: Int) -> Int {
  claim result >= 0

  widths.sum(each => if each >= width { plans.room_for(each) } else { 0 })
}

proof fn enough_for_width(widths: [Width], width: Width, free: Int) {
  require has_enough(widths, width, free)

  spec used = widths.count(each => each == width)
  claim used <= free
  claim if width < 64 {
    has_enough(widths, width + 1, min(2 * (free - used), widths.size))
  }

  prove room_from(widths, width) == used * plans.room_for(width) + room_from(widths, width + 1)
  prove widths.count(each => each >= width) == used + widths.count(each => each >= width + 1)
  prove if width < 64 { plans.room_for(width) == 2 * plans.room_for(width + 1) }
}

proof fn split(left: [u64], width: Width, longer: [u64]) {
  require width < 64,
    are_free(left, width),
    longer == left + left.map(value => value | (u64(1) << width))
  claim are_free(longer, width + 1)
  claim every tag: Tag {
    if tag.width <= width and avoids(tag, left) { avoids(tag, longer) }
  }
}

proof fn longer_tag_is_apart(shorter: Tag, longer: Tag) {
  claim if shorter.width <= longer.width and not shorter.matches(longer.value) {
    not shorter.overlaps(longer) and not longer.overlaps(shorter)
  }
}

// The room that a tag takes, if it starts with `start`.
spec fn room_within(tag: Tag, start: Tag) -> Int {
  if start.width <= tag.width and start.matches(tag.value) { plans.room_for(tag.width) } else { 0 }
}

// Either `start` is one of the tags, and no other starts with it, or those that do are divided by
// their next bit.
proof fn fit_within(tags: [Tag], start: Tag) {
  require are_all_distinct(tags)
  claim tags.sum(tag => room_within(tag, start)) <= plans.room_for(start.width)
  decreases 64 - start.width

  if tags.find(start) is some(at) {
    prove every i, tag in tags { i == at or room_within(tag, start) == 0 } by {
      prove tag.matches(tag.value)
    }
  } else if start.width < 64 {
    fit_within(tags, start.then(0))
    fit_within(tags, start.then(1))
    prove every tag in tags {
      room_within(tag, start) == room_within(tag, start.then(0)) + room_within(tag, start.then(1))
    } by {
      next_bit_divides(tag, start)
    }

    prove tags.sum(tag => room_within(tag, start))
      == tags.sum(tag => room_within(tag, start.then(0)))
        + tags.sum(tag => room_within(tag, start.then(1)))
  }
}

spec fn Tag.then(self, bit: u64) -> Tag {
  require @width < 64, bit <= 1

  Tag { width: @width + 1, value: @value | (bit << @width) }
}

proof fn next_bit_divides(tag: Tag, start: Tag) {
  require start.width < 64, tag != start
  claim room_within(tag, start) == room_within(tag, start.then(0)) + room_within(tag, start.then(1))
}
