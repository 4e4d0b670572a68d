// Writes a type's test sequence as pseudocode.
import ./bits
import ./dispatch { Dispatch }
import ./encodings { Encoding }
import ./schema { Variant, Width }
import ./tags { Tag }

// `test` selects the branch if it's tested for, and `label` if it's in the table.
data Branch { test: Text, label: Text, body: List<Text> }

pub fn test_sequence(variant: Variant, encoding: Encoding) -> Text {
  sequence = encoding.sequence
  tag_at = branch_tags(encoding)
  table_width = word_table_width(encoding)
  branches = List.filled_by(tag_at.size, position => {
    (step, tag) = (sequence.by_word[position], tag_at[position])
    Branch {
      test: "word & 0x{bits.mask(tag.width).hex(1)} == 0x{tag.value.hex(1)}",
      label: "{tag}".pad_start(table_width, 'x'),
      body: if step is :headers and sequence.loads_header() {
        masking = if encoding.header_mask() is some(mask) { " & 0x{mask.hex(1)}" } else { "" }
        ["header = load(word - {tag.value}){masking}"] + header_lines(variant, encoding)
      } else {
        [variant.alternatives[sequence.first_member(step)].name]
      },
    }
  })

  lines(sequence.on_word, "word & 0x{bits.mask(table_width).hex(1)}", branches).join("\n")
}

// Returns how many low bits a table on the word is indexed by, if there is one. A tag that's tested
// for first isn't in the table.
pub fn word_table_width(encoding: Encoding) -> Width {
  branch_tags(encoding)[encoding.sequence.on_word.tested..].map(tag => tag.width).max()
    else panic("the last branch isn't tested for")
}

fn branch_tags(encoding: Encoding) -> List<Tag> {
  sequence = encoding.sequence
  sequence.by_word.map(step => encoding.layouts[sequence.first_member(step)].tag)
}

fn header_lines(variant: Variant, encoding: Encoding) -> List<Text> {
  branches = encoding.sequence.by_header.map(at => {
    Branch { test: "header == {at}", label: "{at}", body: [variant.alternatives[at].name] }
  })

  lines(encoding.sequence.on_header, "header", branches)
}

// `index` is what a table would be indexed by.
fn lines(dispatch: Dispatch, index: Str, branches: [Branch]) -> List<Text> {
  tests = branches[..dispatch.tested].flat_map(branch => block("if {branch.test}", branch.body))
  rest = branches[dispatch.tested..]
  if not dispatch.has_table() {
    return tests + block(if tests.is_empty() { "always" } else { "otherwise" }, rest[0].body)
  }

  tests + block("jump on {index}", rest.flat_map(branch => block(branch.label, branch.body)))
}

fn block(heading: Str, body: [Text]) -> List<Text> {
  if body is [only] { return ["{heading}: {only}"] }
  ["{heading}:"] + body.map(line => "  {line}")
}
