#!/bin/sh
# Builds the library for C++, and runs the programs that call it. It runs in the package's folder.
set -e

stet build --lib c scanchooser.stet -o dist/c
for part in rt try; do
  cc -O2 -c "dist/c/scanchooser_$part.c" -o "dist/c/$part.o"
done

for program in tests timing monsoon example; do
  c++ -std=c++20 -O2 -Wall -Wextra -Werror -Idist/c "hosts/cpp/$program.cpp" \
    dist/c/rt.o dist/c/try.o dist/c/libscanchooser.a -pthread -o "dist/$program"
  "dist/$program"
done

# README.md has to show the example as it is, and what it prints.
readme_block() { sed -n '/^```'"$1"'$/,/^```$/p' README.md | grep -v '^```'; }
dist/example > dist/example.txt
readme_block cpp | diff - hosts/cpp/example.cpp
readme_block text | diff - dist/example.txt
