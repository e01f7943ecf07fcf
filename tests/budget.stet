// Holds the programs in large/ to their time and memory, and reports the first check that fails.
import tasks

pub data Failed { check: Text, why: Text }

Failed is Shown {
  fn text(self) -> LogLine { "{@check} failed: {@why}" }
}

// Fails unless `ends_rightly` returns true, within this much CPU time and this many bytes.
pub fn check<E: Copy>(
  name: Str,
  cpu: Duration = forever,
  memory: Int = Size.max_items(),
  ends_rightly: concurrent fn() -> Bool fails E,
) fails Failed | E {
  limits = tasks.Limits { cpu: :total(cpu), memory }
  is_right = tasks.isolated(limits, () => ends_rightly()) catch tasks.StopReport(report) {
    fail Failed { check: name, why: "{report}" }
  }

  if not is_right { fail Failed { check: name, why: "it ended wrongly" } }
}
