// Why he won't guess at what a phrase means.

pub table Puzzle  | reply: Str {
  hedged          | "Tell me what did happen, not what didn't or might have."
  vague           | "Be exact, please."
  inexact         | "Be exact, in hours and minutes."
  outside_night   | "The night ran from 9pm until 5am."
  two_harbors     | "One harbor at a time."
  sea_and_harbor  | "At sea or in a harbor? One at a time."
  coming_or_going | "Never mind coming or going. Say where you were at that minute."
  two_times       | "One stretch of time, please."
  no_start        | "Starting when?"
  left_for_came   | "That's when you left. When did you come?"
  came_for_left   | "That's when you came. Until when did you stay?"
  pronoun         | "Names, please."
  unclear_name    | "I can't tell where that name ends."
}
