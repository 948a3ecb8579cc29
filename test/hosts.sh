#!/bin/sh
# Builds the library for C, and runs the samples and their tests. It runs in the package's folder.
set -eu

stet build --lib c paper.stet -o dist/c

compile() { cc -O2 -Wall -Wextra -Werror -iquote dist/c "$@" dist/c/libpaper.a; }

# Each sample has to build from just its own files and the common ones, as a user would copy them.
for sample in office compact; do
  rm -rf "dist/$sample"
  mkdir "dist/$sample"
  cp caller/common.* caller/"$sample"* "dist/$sample"
done

cp caller/demo.c dist/office
compile dist/office/*.c -o dist/demo
dist/demo > dist/demo.txt
diff caller/demo.txt dist/demo.txt

cat > dist/compact/main.c <<'END'
#include "compact.h"

int main(void) {
  paper_Printer printer = new_compact_printer(1);
  bool is_printed = register_sheet(&printer, 3) && deliver_sheet(&printer) == PRINTED;
  paper_drop_Printer(&printer);
  return is_printed ? 0 : 1;
}
END
compile dist/compact/*.c -o dist/compact/main
dist/compact/main

# README.md's first program has to print what README.md says that it does.
awk '/^```c$/ { inside = 1; next } inside && /^```$/ { exit } inside' README.md > dist/first.c
compile dist/first.c -o dist/first
grep -qxF "dist/first   # $(dist/first)" README.md

compile caller/tests.c caller/common.c caller/office*.c caller/compact*.c -o dist/tests
dist/tests
