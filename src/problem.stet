// Something that the supervisor has to put right, and where it is.
pub data Problem { message: Text }

pub fn at_line(file: Str, line: Int, message: Str) -> Problem {
  Problem { message: "{file}, line {line}: {message}" }
}
