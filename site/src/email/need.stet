// The kind of answer that a request needs.
pub table Need | label: Str {
  when         | "a date or time span"
  amount       | "an amount"
  figure       | "a number or size"
  yes_or_no    | "a yes or no"
  confirmation | "a confirmation"
  choice       | "a choice"
  place        | "a place"
  reason       | "a reason"
  steps        | "instructions"
  detail       | "some details"
  remedy       | "putting right"
}

// Whether it's a date, an amount, a size or a place.
pub fn Need.is_a_value(self) -> Bool { self is :when | :amount | :figure | :place }
