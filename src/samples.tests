// Programs for the other modules' tests.
import ./parse { parse }
import ./program { Program }

// Reads a description that has a semicolon for each line break.
pub fn parse_lines(lines: Str) -> Program { parse(lines.replace(";", "\n")) }
