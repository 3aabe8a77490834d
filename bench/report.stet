// What the benchmarks' commands have in common.

// Returns the count of scenes that's the first argument, or the usual one if there's no argument.
pub fn scene_count(usual: Int) -> Int {
  argument = Env.args().first() else return usual
  if argument.to_int() is some(count) and count >= 1 { return count }
  panic("the count of scenes has to be a positive number")
}

// Prints how often each outcome came up, commonest first.
pub fn print_outcomes(outcomes: Map<Text, Int>) {
  for entry in outcomes.entry_list().sorted_by(entry => -entry.value) {
    Console.print("  {entry.value.with_commas().pad_start(9)}  {entry.key}")
  }
}
