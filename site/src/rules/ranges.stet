// The numbers that the chair sets. Each one's bounds are written once, for its type and its advice.

const least_minutes = 1
const most_minutes = 1440
const least_seconds = 5
const most_seconds = 3600
const least_replies = 1
const most_replies = 9

pub type Minutes = Int where least_minutes <= it <= most_minutes
pub type Allowance = Int where least_seconds <= it <= most_seconds
pub type ReplyLimit = Int where least_replies <= it <= most_replies

// `of` gives none for a number that's out of range, and the advice says what the range is.
pub data Range<T> { of: fn(Int) -> T?, advice: Text }

pub const minutes = Range<Minutes> {
  of: to_minutes,
  advice: "Give a whole number of minutes, {from_to(least_minutes, most_minutes)}.",
}

pub const allowance = Range<Allowance> {
  of: to_allowance,
  advice: "Give a whole number of seconds, {from_to(least_seconds, most_seconds)}.",
}

pub const reply_limit = Range<ReplyLimit> {
  of: to_reply_limit,
  advice: "Allow {from_to(least_replies, most_replies)} replies.",
}

// A type's own `of` can't be stored.
fn to_minutes(number: Int) -> Minutes? { Minutes.of(number) }
fn to_allowance(number: Int) -> Allowance? { Allowance.of(number) }
fn to_reply_limit(number: Int) -> ReplyLimit? { ReplyLimit.of(number) }

fn from_to(least: Int, most: Int) -> Text { "from {least.with_commas()} to {most.with_commas()}" }

expect minutes.advice == "Give a whole number of minutes, from 1 to 1,440."
expect allowance.advice == "Give a whole number of seconds, from 5 to 3,600."
expect reply_limit.advice == "Allow from 1 to 9 replies."
