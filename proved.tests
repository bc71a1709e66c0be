import random
import ./tests/subjects { Flaw, Kind, Subject, magnitude }

type Drawn { subject: Subject }

Drawn is Caller {
  fn function(self, x: F64) -> F64 { @subject.at(x) }
}

test "a part makes no call that goes around caller.call" (kind: Kind, flaw: Flaw, seed: u64) {
  var rng = random.new(seed)
  subject = Subject.draw(kind, flaw, edit rng)
  var integral = Integral.new(subject.low, subject.high, [], subject.singular())
  tolerance = Tolerance { absolute: 0.0, relative: 1e-8 }
  low = subject.flaw_at - magnitude(-6.0, 0.0, edit rng)
  high = subject.flaw_at + magnitude(-6.0, 0.0, edit rng)
  with Caller = Drawn { subject } {
    expect watched_part(edit integral, high, low, tolerance, 500) fails :bad_range

    answer = watched_part(edit integral, low, high, tolerance, 500)
    expect Caller.function.calls.size == answer.calls
  }
}

test "nor does a quantile with its height" (kind: Kind, flaw: Flaw, seed: u64) {
  var rng = random.new(seed)
  subject = Subject.draw(kind, flaw, edit rng)
  var integral = Integral.new(subject.low, subject.high, [], subject.singular())
  tolerance = Tolerance { absolute: 0.0, relative: 1e-4 }
  with Caller = Drawn { subject: Subject { ..subject, height: subject.height.abs() } } {
    expect watched_height(edit integral, 0.0, :below, tolerance, 500) fails :bad_share

    found = watched_height(edit integral, 0.3, :below, tolerance, 500)
    expect Caller.function.calls.size == found.quantile.calls
  }
}
