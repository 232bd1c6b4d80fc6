// Generated visits that fill every report, and in which subjects share words.
import ./scripts

pub table Move  | steps: Str {
  rewords_verb  | "remove user, delete user, >Users"
  rewords_noun  | "add teammate, add member, >Members"
  rewords_again | "teammate roles, member roles, >Roles"
  fixes_typo    | "pasword reset, password reset, >Passwords"
  is_misled     | "api key, >Concepts, <, api token, >Tokens"
  goes_back     | "api key, >Concepts, <, >Concepts"
  gives_up      | "dark mode, dark theme"
  types         | "r, re, ref, refund, refu"
  edits         | "export invoices, exp invoices, invoices, down invoices, download invoices"
  remove_user   | "remove user"
  delete_user   | "delete user"
  remove_token  | "remove token"
  typo          | "delte user"
  dark_mode     | "dark mode"
  trails_off    | "how do i"
  fragment      | "passw"
  click_users   | ">Users"
  click_help    | ">Help"
  quick_return  | "<"
  lost          | "?"
  pause         | "..."
}

// Those of the moves' searches that no report may quote.
pub const half_typed_phrases: List<Text> = [
  "r", "re", "ref", "refu", "how do i", "exp invoices", "down invoices",
]

// Two doubtful pairs, a synonym and a pair of opposites.
pub fn trial_month() -> List<Text> {
  scripts.times(6, "bill, invoice, >Your invoices at /invoices")
    + scripts.five("api key, api token, >API tokens at /tokens")
    + scripts.five("remove user, deactivate user, >Members")
    + scripts.five("subscribe newsletter, unsubscribe newsletter, >Email")
}

// Something that several readers do alike.
pub data Habit { readers: Int, moves: List<Move> } where 1 <= readers <= 4 and 1 <= moves.size <= 5

pub type Habits = List<Habit> where it.size <= 10

// A script for each visit that the server hears of.
pub fn visits(habits: Habits) -> List<Text> {
  habits
    .flat_map(habit => scripts.times(habit.readers, habit.moves.map(move => move.steps).join(", ")))
    .filter(script => not scripts.visit(script).is_empty())
}

pub type Readers = Int where 0 <= it <= 8

// Visits that find an answer with this phrase. Any title may satisfy, including one that goes on
// from the last word, or that completes it.
pub fn satisfied(count: Readers, phrase: Str) -> List<Text> {
  title = each("Help", "Teams", "Teammates", "Remove teamwork")
  longer = scripts.times(each(0, 4), "{phrase}mates, >Teammates")
  scripts.times(count, "{phrase}, >{title}") + longer + ["faq, >{phrase} now"]
}
