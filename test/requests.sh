#!/bin/sh
# Checks random parts and quantiles from C. It runs in the package's folder.
set -eu

out=dist/requests_c
stet build --lib c integrals.stet -o $out
cc -O2 -Wall -Wextra -iquote $out hosts/c/requests.c $out/integrals_rt.c $out/libintegrals.a \
  -pthread -lm -o $out/requests
$out/requests
