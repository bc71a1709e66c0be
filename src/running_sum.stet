// A sum that keeps what each addition rounds off (Neumaier's method). A plain sum of a million
// pieces could be further off than their estimated error.

pub data RunningSum { sum: F64 = 0.0, lost: F64 = 0.0 }

pub fn RunningSum.add(edit self, x: F64) {
  sum = @sum + x
  if sum.is_finite() {
    @lost += if @sum.abs() >= x.abs() { @sum - sum + x } else { x - sum + @sum }
  }

  @sum = sum
}

pub fn RunningSum.value(self) -> F64 { @sum + @lost }
