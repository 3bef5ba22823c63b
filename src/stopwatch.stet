// The time since a trial started.

pub type Seconds = Int where 0 <= it <= 1440 * 60

// Formats a time as a stopwatch shows it, in minutes and seconds.
pub fn clock(seconds: Seconds) -> Text { "{seconds / 60}:{(seconds % 60).zero_pad(2)}" }

expect [0, 59, 450, 86_400].map(seconds => clock(seconds)) == ["0:00", "0:59", "7:30", "1440:00"]
