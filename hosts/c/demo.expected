Chi-squared with one degree of freedom, on a small budget and then on a larger one:
  out of calls after 186 calls: 0.999992923931 +/- 6e-03
  converged after 920 calls: 1.000000000000 +/- 5e-11
  P(X <= 2.706) = 0.900028622
  P(X <= 3.841) = 0.949986316
  P(X <= 6.635) = 0.990000580
The mean of a Cauchy distribution:
  stuck after 18542 calls: -0.000000000000 +/- inf
  from -inf to -8.03469e+59: divergent
  from 8.03469e+59 to inf: divergent
