// Shorthands for other modules' tests.
import ./machine { Machine }
import ./offers
import ./parse
import ./plans { Problem }
import ./schema { Count, Schema }

// In the text, a semicolon stands for an alternative's two counts.
pub fn parse_with_counts(text: Str, count: Count = 1) -> Schema {
  parse.parse(text.replace(";", " created {count} inspected {count} "))
}

// Returns the choice that has to be made for a schema's only type.
pub fn problem_for(machine: Machine, types: Schema) -> Problem {
  [variant] = types.variants else panic("the schema has just one type")
  Problem.of(machine, variant, offers.field_widths(variant, [none]))
}
