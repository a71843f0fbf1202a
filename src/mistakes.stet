// Why a plan is refused, in words for the person who wrote it.

pub data Mistake { message: Text }

pub fn mistake_on(line_number: Int, message: Str) -> Mistake {
  Mistake { message: "line {line_number}: {message}" }
}
