// What people call a case, as in CA-007. The letters stand for "corrective action".
pub fn case_name(number: Int) -> Text { "CA-{number.zero_pad(3)}" }
