#!/bin/sh
# Builds the library for C, and runs the C callers. It runs in the package's folder.
set -eu

stet build --lib c integrals.stet -o dist/c

compile() {
  cc -O2 -Wall -Wextra -iquote dist/c "hosts/c/$1.c" dist/c/integrals_rt.c dist/c/libintegrals.a \
    -pthread -lm -o "dist/$1"
}

compile demo
dist/demo > dist/demo.txt
diff hosts/c/demo.expected dist/demo.txt

compile accuracy
dist/accuracy

compile tests
dist/tests
