#!/bin/sh
# Builds the library for C, and runs the caller's demo and tests. It runs in the package's folder.
set -eu

stet build --lib c paper.stet -o dist/c

compile() {
  cc -O2 -Wall -Wextra -Werror -iquote dist/c "caller/$1.c" caller/office.c caller/driver.c \
    caller/compact.c dist/c/libpaper.a -o "dist/$1"
}

compile demo
dist/demo > dist/demo.txt
diff caller/demo.txt dist/demo.txt

compile tests
dist/tests
