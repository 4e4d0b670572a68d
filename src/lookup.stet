// Finds the first of many tags that a word matches, without trying each of them.
import ./bits
import ./schema { Width }
import ./tags { Tag }

pub type Lookup {
  pub readonly tags: ProofOnly<List<Tag>>,
  first_at: Map<Tag, Size>,
  widths: List<Width>,
}
  claim every tag, at in @first_at { @tags.get(at) == tag }
  claim every at, tag in @tags {
    @widths.has(tag.width) and @first_at.get(tag) is some(first) and first <= at
  }

pub fn Lookup.new(tags: [Tag]) -> Lookup {
  claim result.tags == tags

  var first_at = Map<Tag, Size>(), widths = List<Width>()
  for at, tag in tags {
    invariant every known, first in first_at { first < at and tags[first] == known }
    invariant every done in 0..at {
      widths.has(tags[done].width) and first_at.get(tags[done]) is some(first) and first <= done
    }

    if not first_at.has(tag) { first_at[tag] = at }
    widths.push_unique(tag.width)
  }

  Lookup { tags: proof_only(copy tags), first_at, widths }
}

// A word matches just one pattern of each width, and there are at most 65 widths.
pub fn Lookup.first_match(self, word: u64) -> Size? {
  claim result == @tags.find_where(tag => tag.matches(word))

  @widths.filter_map(width => @first_at.get(Tag { width, value: word & bits.mask(width) })).min()
}
