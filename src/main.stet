// Reads the options and the input, and prints the chosen scheme.
import cli
import io
import scan
import system
import ./invent { Inventor }
import ./machine { Machine, Price, Prices, WordBits }
import ./parse
import ./report
import ./samples
import ./scheme

const usual = Prices {}

// Decides which alternatives of each variant type become immediate words, tagged references or
// objects with headers. Reads the types and their counts from FILE, or from standard input.
data Options {
  file: cli.File?,
  word_bits: WordBits = 64,  // the size of a word: 16, 32 or 64
  tag_bits: Size?,  // the spare low bits of a reference (default: a word's alignment)
  pack: Bool,  // let an object's small fields share words, with its header too, where that pays
  sign_extend: Bool,  // if an immediate's last field is signed, extend it to the top of the word
  test: Price = usual.test,  // the price of testing a word or a header
  jump: Price = usual.jump,  // the price of jumping through a table
  shift: Price = usual.shift,  // the price of packing or unpacking a field
  load: Price = usual.load,  // the price of reading a word from memory
  store: Price = usual.store,  // the price of writing a word to memory
  allocate: Price = usual.allocate,  // the price of allocating an object
} where (tag_bits else 0) < word_bits, "--tag-bits has to be less than --word-bits"

Options is cli.Cli { file as "FILE" }

fn Options.machine(self) -> Machine {
  Machine {
    word_bits: @word_bits,
    tag_bits: @tag_bits else (@word_bits / 8).trailing_zeros(),
    prices: Prices {
      test: @test,
      jump: @jump,
      shift: @shift,
      load: @load,
      store: @store,
      allocate: @allocate,
    },
    packs: @pack,
    extends_signs: @sign_extend,
  }
}

fn describe(machine: Machine, text: Str) -> Text {
  chosen = scheme.choose(machine, parse.parse(text))
  inventor = Inventor(chosen.schema)
  var output = report.describe_machine(machine)
  for at, variant in chosen.schema.variants {
    output.add(report.describe_type(machine, variant, chosen.encodings[at]))
    shown = samples.demonstrate_type(chosen, inventor, at)
    output.add(report.describe_samples(chosen, at, shown))
  }

  output
}

fn report_error(exit_code: u8, message: Str) -> u8 {
  io.report(exit_code, "tags: {system.unquoted_line(message)}")
}

fn main() -> u8 {
  options = cli.read<Options>("tags") catch e { return cli.report(e) }
  input = io.reader_or_stdin(options.file?.path()).read_all() catch e {
    return report_error(2, "{e}")
  }

  text = input.utf8() else return report_error(1, "the input isn't UTF-8")
  output = describe(options.machine(), text) catch e {
    return report_error(1, match e {
      scan.ParseError(error) => "line {error.line}, column {error.column}: {error.message}"
      scheme.TooManyAlternatives(error) =>
        "{error.variant} has more alternatives than a word can number"
      samples.TooLarge(error) => "a sample of {error.variant} doesn't fit in this machine's memory"
    })
  }

  io.with_stdout(add => add(output)) catch e {
    return report_error(3, "the output is incomplete: {e.text()}")
  }

  0
}
