// Shorthands for other modules' tests.
import ./machine { Machine }
import ./offers { Candidate, Offer }
import ./parse
import ./plans { Problem }
import ./schema { Count, Schema }

// In the text, a semicolon stands for an alternative's two counts.
pub fn parse_with_counts(text: Str, count: Count = 1) -> Schema {
  parse.parse(text.replace(";", " created {count} inspected {count} "))
}

// Returns the choice that has to be made for a schema's only type.
pub fn problem_for(machine: Machine, types: Schema) -> Problem {
  [variant] = types.variants else panic("the schema has just one type")
  Problem.of(machine, variant, offers.field_widths(variant, [none]))
}

// Makes a candidate from offers. No field shares its header's word, so a load saves it nothing.
pub fn offering(inspected: Count, immediate: Offer?, tagged: Offer?, header: Offer) -> Candidate {
  Candidate { inspected, immediate, tagged, header, only_header_cost: header.cost }
}
