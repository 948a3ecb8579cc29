#!/bin/sh
# Each command in paper.stet has to begin by claiming that it changes nothing if it's refused. One
# `claim every method` would say that too, but a release's paper.h lists those as not proved.
set -eu

awk '
  /^export fn Printer\.[a-z_]+\(edit self/ { command = $0; count++ }
  command && /\{$/ && !in_body { in_body = 1; next }
  in_body {
    if ($0 != "  claim if fails { identical(self, old self) }") { print "No claim in: " command; bad = 1 }
    command = ""; in_body = 0
  }
  command && /\}$/ { print "No claim in: " command; bad = 1; command = "" }
  END { exit bad || count == 0 }
' paper.stet
