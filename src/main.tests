// These tests run the real main on a simulated machine.
import server/scenarios { CommandResult, run_command, start_command }

const readme: [u8] = embed "../README.md"
const lisp: [u8] = embed "../examples/lisp.tags"
const lisp_report: [u8] = embed "../examples/lisp.out"
const basics = embed "../examples/basics/"
const ties = embed "../examples/ties/"
const held = embed "../examples/held/"
const extremes = embed "../examples/extremes/"
const packed = embed "../examples/packed/"
const signs = embed "../examples/signs/"

fn with_tool(scene: fn()) {
  scenarios.run(main, autostart: false, files: [("lisp.tags", lisp.utf8_lossy())], scene)
}

fn refusal(exit_code: u8, message: Str) -> CommandResult {
  CommandResult { exit_code, stderr: "tags: {message}\n" }
}

test "the example gives its report, from a file or from standard input" with scenarios {
  with_tool(() => {
    expected = CommandResult { stdout: lisp_report.utf8_lossy() }
    expect run_command("lisp.tags") == expected
    expect run_command("", input: lisp.utf8_lossy()) == expected
  })
}

test "a byte-order mark at the start of the input is skipped" with scenarios {
  with_tool(() => {
    expect run_command("", input: "\u{feff}" + lisp.utf8_lossy())
      == CommandResult { stdout: lisp_report.utf8_lossy() }
  })
}

fn example_file(folder: [(Str, [u8])], name: Str) -> Text {
  (_, contents) = folder.first_where(file => file.0 == name) else panic("there's no such example")
  contents.utf8_lossy()
}

// Returns the input that gives NAME.out, and the options that a comment in that input names.
fn example_source(folder: [(Str, [u8])], name: Str) -> (Text, Text) {
  for (_, contents) in folder {
    input = contents.utf8_lossy()
    for line in input.lines() {
      options = line.strip_prefix("# {name}.out is the report with ") else continue
      return (input, if options == "no options." { "" } else { options.trim_suffix(".") })
    }
  }

  panic("no input says how to get this report")
}

fn check_example(folder: [(Str, [u8])], name: Str) {
  (input, options) = example_source(folder, name)
  with_tool(() => {
    expect run_command(options, input: input)
      == CommandResult { stdout: example_file(folder, "{name}.out") }
  })
}

test "README.md shows a whole input, and the whole report that it gives" with scenarios {
  check_example(basics, "list")
  unindented = readme.utf8_lossy().replace("\n    ", "\n")
  expect unindented.contains("\n\n{example_file(basics, each("list.tags", "list.out"))}\n")
}

test "a char and a float are immediates only if the word has room for them" with scenarios {
  check_example(basics, each("atom", "atom_16_bits"))
}

test "the costs follow the prices that are given" with scenarios { check_example(basics, "prices") }

test "a type with no finite value gets a scheme, but no samples" with scenarios {
  check_example(basics, "endless")
}

test "an immediate wins a tie, and takes only its width in the types that hold it" with scenarios {
  name = each(
    "unseen_constant",
    "unit",
    "nested",
    "full_word",
    "list",
    "wide_option",
    "dear_immediate",  // This is no tie, so the cheaper object wins.
  )

  check_example(ties, name)
}

test "a type is made narrow if a field holds it, and otherwise has even tags" with scenarios {
  check_example(held, each("pair", "option", "nested", "in_object", "not_held"))
}

test "a held type that could be all immediates says what that would cost" with scenarios {
  check_example(held, each("dear_to_holder", "dear_to_holder_packed"))
}

test "small fields are packed with --pack, and only then" with scenarios {
  name = each(
    "expr",
    "beside_header",
    "first_fit",
    "break_even",
    "held",
    "scarce_tags",
    "scarce_tags_unpacked",
    "header_table",
  )

  check_example(packed, name)
}

test "the line about bytes counts the padding that spare bits force" with scenarios {
  name = each(
    "padded",
    "padded_rows",
    "padded_huge",  // Its figures don't fit in 128 bits.
  )

  check_example(packed, name)
}

test "a signed last field runs to the top with --sign-extend, and only then" with scenarios {
  check_example(signs, each("fixnum", "fixnum_unextended", "last_field", "edges", "in_object"))
}

test "the report says where a sign ends in a field that has only some bits" with scenarios {
  check_example(signs, each("held", "held_packed"))
}

test "a signed field that doesn't fill its own words is shown with its width" with scenarios {
  name = each("width_list", "width_row", "width_headers", "width_packed", "width_beside_held")

  check_example(signs, name)
}

test "an extended field keeps its declared range" with scenarios {
  number = each(-129, 128)
  input =
    "type Value \{\n  Fixnum(n: i8) created 1 inspected 1\n}\nsample Value: Fixnum({number})\n"
  with_tool(() => {
    refused = run_command("--sign-extend", input: input)
    expect refused.exit_code == 1 and refused.stdout == "" and refused.stderr.contains("outside")
    expect refused == run_command("", input: input)
  })
}

test "a jump table of 8,192 entries is pointed out, and one of 4,096 isn't" with scenarios {
  check_example(extremes, "large_table")
}

test "samples are made up for a type that has none" with scenarios {
  with_tool(() => {
    byte = run_command("--word-bits 16", input: `type T { Byte(n: u8) created 1 inspected 1 }`)
    expect byte.stdout.contains("    Byte(255)\n      word     00ff\n      decoded  Byte(255), ")

    stream = run_command("", input: `type T { More(rest: T) created 1 inspected 1 }`)
    expect stream.stdout.ends_with("  Samples\n    None: its values are endless or very large.\n")
  })
}

const small_memory = "--word-bits 16 --tag-bits 14"  // This has room for three objects.

test "a made-up sample that doesn't fit in memory is left out" with scenarios {
  check_example(extremes, "small_memory")
}

test "a written sample that doesn't fit in memory is an error" with scenarios {
  (name, alternative) = each(("Entry", "Person"), ("Row", "Row"))
  sample = "sample {name}: {alternative}" + `("a", "b", "c")`
  with_tool(() => {
    expect run_command(small_memory, input: example_file(extremes, "small_memory.tags") + sample)
      == refusal(1, "a sample of {name} doesn't fit in this machine's memory")
  })
}

test "a sample fits in memory if its packed object does" with scenarios {
  // The third object has the last 16,384 bytes.
  fields = List.filled_by(8192, at => "f{at}: bool").join(", ")
  input = "type T \{ A(a: text, b: text, {fields}) created 1 inspected 1 }"
  with_tool(() => {
    expect run_command(small_memory, input: input).stdout.contains("None: its values")
    expect run_command("{small_memory} --pack", input: input).stdout.count("  decoded  ") == 2
  })
}

test "options describe the machine" with scenarios {
  with_tool(() => {
    options = "--word-bits 32 --test 2 --jump 13 --shift 3 --load 5 --store 7 --allocate 11"
    expect run_command("lisp.tags {options}").stdout.lines()[..2] == [
      "Machine: 32-bit words, 2 spare bits in each reference",
      "Prices: test 2, jump 13, shift 3, load 5, store 7, allocate 11",
    ]

    expect run_command("lisp.tags --tag-bits 1").stdout.contains("1 spare bit in")
  })
}

test "an impossible machine is refused" with scenarios {
  option = each("--word-bits 24", "--tag-bits 64", "--word-bits 16 --tag-bits 16", "--load=-1")
  with_tool(() => { expect run_command("lisp.tags {option}").exit_code == 2 })
}

test "too many spare bits are refused by the option's name" with scenarios {
  with_tool(() => {
    refused =
      run_command("--word-bits 16 --tag-bits 16", input: `type T { A created 1 inspected 1 }`)
    expect refused.exit_code == 2 and refused.stdout == "" and refused.stderr.contains("--tag-bits")
  })
}

test "bad input is refused, and nothing is printed" with scenarios {
  with_tool(() => {
    expect run_command("absent.tags") == refusal(2, "\"absent.tags\": no such file or folder")
    expect run_command("", input: "type T \{\n  A\n}")
      == refusal(1, "line 3, column 1: expected `created`")
    expect run_command("lisp.tags --word-bits 16 --tag-bits 15")
      == refusal(1, "a sample of Value doesn't fit in this machine's memory")
  })
}

test "a reader that goes away ends the tool with 141" with scenarios {
  with_tool(() => {
    process = start_command("lisp.tags")
    process.close_output()
    expect process.wait_for_exit(1m) == 141
  })
}
