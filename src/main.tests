// These tests run the real main on a simulated machine.
import server/scenarios { CommandResult, run_command, start_command }

const lisp: [u8] = embed "../examples/lisp.tags"
const lisp_report: [u8] = embed "../examples/lisp.out"
const ties = embed "../examples/ties/"
const held = embed "../examples/held/"
const extremes = embed "../examples/extremes/"
const packed = embed "../examples/packed/"
const signs = embed "../examples/signs/"

fn with_tool(scene: fn()) {
  scenarios.run(main, autostart: false, files: [("lisp.tags", lisp.utf8_lossy())], scene)
}

fn refusal(exit_code: u8, message: Str) -> CommandResult {
  CommandResult { exit_code, stderr: "tags: {message}\n" }
}

test "the example gives its report, from a file or from standard input" with scenarios {
  with_tool(() => {
    expected = CommandResult { stdout: lisp_report.utf8_lossy() }
    expect run_command("lisp.tags") == expected
    expect run_command("", input: lisp.utf8_lossy()) == expected
  })
}

test "a byte-order mark at the start of the input is skipped" with scenarios {
  with_tool(() => {
    expect run_command("", input: "\u{feff}" + lisp.utf8_lossy())
      == CommandResult { stdout: lisp_report.utf8_lossy() }
  })
}

fn example_file(folder: [(Str, [u8])], name: Str) -> Text {
  (_, contents) = folder.first_where(file => file.0 == name) else panic("there's no such example")
  contents.utf8_lossy()
}

// NAME.tags has to give the report in NAME.out.
fn check_example(folder: [(Str, [u8])], name: Str, options: Str) {
  with_tool(() => {
    expect run_command(options, input: example_file(folder, "{name}.tags"))
      == CommandResult { stdout: example_file(folder, "{name}.out") }
  })
}

test "an immediate wins a tie, and is packed by the types that hold it" with scenarios {
  (name, options) = each(
    ("unseen_constant", ""),
    ("unit", ""),
    ("nested", "--word-bits 32"),
    ("full_word", ""),
    ("list", ""),
    ("wide_option", ""),
    ("dear_immediate", "--shift 100"),  // This is no tie, so the cheaper object wins.
  )

  check_example(ties, name, options)
}

test "a type is made narrow if a field holds it, and otherwise has even tags" with scenarios {
  (name, options) = each(
    ("pair", ""),
    ("option", ""),
    ("nested", "--word-bits 32"),
    ("in_object", ""),
    ("not_held", ""),
  )

  check_example(held, name, options)
}

test "a held type that could be all immediates says what that would cost" with scenarios {
  (name, options) =
    each(("dear_to_holder", "--shift 5"), ("dear_to_holder_packed", "--pack --shift 5"))

  check_example(held, name, options)
}

test "small fields are packed with --pack, and only then" with scenarios {
  (name, options) = each(
    ("expr", "--pack"),
    ("beside_header", "--pack --tag-bits 0"),
    ("first_fit", "--pack --word-bits 32"),
    ("break_even", "--pack"),
    ("held", "--pack"),
    ("scarce_tags", "--pack --tag-bits 1"),
    ("scarce_tags_unpacked", "--tag-bits 1"),
    ("header_table", "--pack --word-bits 16 --tag-bits 0 --jump 1"),
  )

  check_example(packed, name, options)
}

test "the line about bytes counts the padding that spare bits force" with scenarios {
  (name, options) = each(
    ("padded", "--pack --tag-bits 4"),
    ("padded_rows", "--pack --word-bits 32 --tag-bits 3"),
    ("padded_huge", "--pack --tag-bits 63"),  // Its figures don't fit in 128 bits.
  )

  check_example(packed, name, options)
}

test "a signed last field runs to the top with --sign-extend, and only then" with scenarios {
  (name, options) = each(
    ("fixnum", "--sign-extend"),
    ("fixnum_unextended", ""),
    ("last_field", "--sign-extend --word-bits 32"),
    ("edges", "--sign-extend --word-bits 16"),
    ("in_object", "--sign-extend --pack"),
  )

  check_example(signs, name, options)
}

test "the report says where a sign ends in a field that has only some bits" with scenarios {
  (name, options) =
    each(("held", "--sign-extend"), ("held_packed", "--sign-extend --pack --word-bits 32"))

  check_example(signs, name, options)
}

test "a signed field that doesn't fill its own words is shown with its width" with scenarios {
  (name, options) = each(
    ("width_list", ""),
    ("width_row", "--word-bits 32"),
    ("width_headers", "--word-bits 16 --tag-bits 0"),
    ("width_packed", "--pack"),
    ("width_beside_held", "--sign-extend"),
  )

  check_example(signs, name, options)
}

test "an extended field keeps its declared range" with scenarios {
  number = each(-129, 128)
  input =
    "type Value \{\n  Fixnum(n: i8) created 1 inspected 1\n}\nsample Value: Fixnum({number})\n"
  with_tool(() => {
    refused = run_command("--sign-extend", input: input)
    expect refused.exit_code == 1 and refused.stdout == "" and refused.stderr.contains("outside")
    expect refused == run_command("", input: input)
  })
}

test "a jump table of 8,192 entries is pointed out, and one of 4,096 isn't" with scenarios {
  check_example(extremes, "large_table", "--word-bits 16")
}

test "samples are made up for a type that has none" with scenarios {
  with_tool(() => {
    byte = run_command("--word-bits 16", input: `type T { Byte(n: u8) created 1 inspected 1 }`)
    expect byte.stdout.contains("    Byte(255)\n      word     00ff\n      decoded  Byte(255), ")

    stream = run_command("", input: `type T { More(rest: T) created 1 inspected 1 }`)
    expect stream.stdout.ends_with("  Samples\n    None: its values are endless or very large.\n")
  })
}

const small_memory = "--word-bits 16 --tag-bits 14"  // This has room for three objects.

test "a made-up sample that doesn't fit in memory is left out" with scenarios {
  check_example(extremes, "small_memory", small_memory)
}

test "a written sample that doesn't fit in memory is an error" with scenarios {
  (name, alternative) = each(("Entry", "Person"), ("Row", "Row"))
  sample = "sample {name}: {alternative}" + `("a", "b", "c")`
  with_tool(() => {
    expect run_command(small_memory, input: example_file(extremes, "small_memory.tags") + sample)
      == refusal(1, "a sample of {name} doesn't fit in this machine's memory")
  })
}

test "a sample fits in memory if its packed object does" with scenarios {
  // The third object has the last 16,384 bytes.
  fields = List.filled_by(8192, at => "f{at}: bool").join(", ")
  input = "type T \{ A(a: text, b: text, {fields}) created 1 inspected 1 }"
  with_tool(() => {
    expect run_command(small_memory, input: input).stdout.contains("None: its values")
    expect run_command("{small_memory} --pack", input: input).stdout.count("  decoded  ") == 2
  })
}

test "options describe the machine" with scenarios {
  with_tool(() => {
    options = "--word-bits 32 --test 2 --jump 13 --shift 3 --load 5 --store 7 --allocate 11"
    expect run_command("lisp.tags {options}").stdout.lines()[..2] == [
      "Machine: 32-bit words, 2 spare bits in each reference",
      "Prices: test 2, jump 13, shift 3, load 5, store 7, allocate 11",
    ]

    expect run_command("lisp.tags --tag-bits 1").stdout.contains("1 spare bit in")
  })
}

test "an impossible machine is refused" with scenarios {
  option = each("--word-bits 24", "--tag-bits 64", "--word-bits 16 --tag-bits 16", "--load=-1")
  with_tool(() => { expect run_command("lisp.tags {option}").exit_code == 2 })
}

test "bad input is refused, and nothing is printed" with scenarios {
  with_tool(() => {
    expect run_command("x") == refusal(2, "\"x\": no such file or folder")
    expect run_command("", input: "type T \{\n  A\n}")
      == refusal(1, "line 3, column 1: expected `created`")
    expect run_command("lisp.tags --word-bits 16 --tag-bits 15")
      == refusal(1, "a sample of Value doesn't fit in this machine's memory")
  })
}

test "a reader that goes away ends the tool with 141" with scenarios {
  with_tool(() => {
    process = start_command("lisp.tags")
    process.close_output()
    expect process.wait_for_exit(1m) == 141
  })
}
