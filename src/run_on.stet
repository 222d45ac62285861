// A header that has lost its line break runs on into the first callout. That callout's cells would
// pass for the headings of ignored columns, and it would never be billed. So a file is refused if
// one of its headings is a time, and that's the only problem listed for it.
//
// There's one exception. Times once needed their seconds, so a heading without them wasn't taken
// for a time, and files that have one have been billed. A billed file has to stay accepted, even if
// it's sent again as the callouts file.
import time
import unicode
import ./input { Problem, line_end_advice, parse_time }

// The header on this line has a heading that's a time.
pub data TimeHeading { line: Int, has_seconds: Bool }

pub fn find_time_heading(headings: [Text], line: Int) -> TimeHeading? {
  times = headings.filter(heading => parse_time(unicode.trim(heading)) is not none)
  if times.is_empty() { return none }
  has_seconds = times.any(heading => time.parse(unicode.trim(heading)) is not none)
  TimeHeading { line, has_seconds }
}

// `is_billed` is true of a billed file, and of a callouts file that has callouts whose ids are all
// billed.
pub fn TimeHeading.problem(self, is_billed: Bool) -> Problem? {
  if is_billed and not @has_seconds { return none }
  Problem { line: @line, message: "the header runs on into a callout: {line_end_advice}" }
}
