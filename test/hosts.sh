#!/bin/sh
# Builds the library for C, and runs the C callers. It runs in the package's folder.
set -eu

stet build --lib c integrals.stet -o dist/c

# Each kind of run is proved to keep the range and the singular points. A new export that can change
# an integral needs that claim too, and then its name here.
editors=$(grep -o 'integrals_[A-Za-z_]*(.*integrals_Integral \*' dist/c/integrals.h \
  | grep -v 'const integrals_Integral \*$' | cut -d '(' -f 1 | LC_ALL=C sort -u | tr '\n' ' ')
if [ "$editors" != 'integrals_Integral_part integrals_Integral_quantile integrals_Integral_quantile_with_height integrals_Integral_refine integrals_drop_Integral ' ]; then
  echo "These exports can change an integral: $editors"
  exit 1
fi

compile() {
  cc -O2 -Wall -Wextra -iquote dist/c "hosts/c/$1.c" dist/c/integrals_rt.c dist/c/libintegrals.a \
    -pthread -lm -o "dist/$1"
}

compile demo
dist/demo > dist/demo.txt
diff hosts/c/demo.expected dist/demo.txt

compile accuracy
dist/accuracy

compile tests
dist/tests
