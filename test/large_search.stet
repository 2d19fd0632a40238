// A search of 100,000 situations has to take under ten seconds in a built program.
import scenarios { Runner }

fn main() -> u8 {
  var runner = Runner<List<Text>>.new()
  for number in 1..=5 {
    runner.join("recipe {number}", List.filled_by(9, step => "recipe {number} takes step {step}"))
  }

  started = Clock.monotonic()
  answer = runner.search(
    events => events.first_items(1),
    (_, _) => false,
    (_, _) => false,
    (events, _) => if events.size > 1 { events[1..] } else { none },
    100_000,
    _ => false,
    _ => true,
  )

  elapsed = Clock.monotonic() - started
  Log.line("the search took {elapsed}")
  if answer is :all_clear(100_000) and elapsed < 10s { return 0 }

  Log.line("expected all clear with 100,000 situations, within 10s")
  1
}
