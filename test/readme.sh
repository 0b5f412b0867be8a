#!/bin/sh
# Runs each whole program in README.md, and compares what it prints with the text block after it.
set -e
rm -rf tmp/readme
mkdir -p tmp/readme
awk '
  /^```/ {
    if ($0 == "```stet") { count++; file = "tmp/readme/example" count ".stet" }
    else if ($0 == "```text") file = "tmp/readme/example" count ".txt"
    else file = ""
    next
  }
  # Inside the package, it has no scope.
  file != "" { sub(/^import robots\/walls/, "import walls"); print > file }
' README.md

programs=$(grep -l '^fn main' tmp/readme/*.stet)
for program in $programs; do
  stet run "$program" > tmp/readme/printed
  diff "${program%.stet}.txt" tmp/readme/printed
done
rm -r tmp/readme
