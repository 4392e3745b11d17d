// Times one step of a benchmark in bench/.

// The answer is printed too, so that two versions can be compared.
pub fn timed<T: Shown, E>(label: Str, work: fn() -> T fails E) fails E {
  started = Clock.monotonic()
  answer = work()
  ms = F64((Clock.monotonic() - started).micros()) / 1000.0
  Console.print("  {label.pad_end(40)} {ms.to_fixed(2)} ms ({answer})")
  _ = Stdout.flush()
}
