// The code of the server's refusal of a day long ago, which the page turns into a question.
pub const unconfirmed_day = "unconfirmed-day"
