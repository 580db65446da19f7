#!/bin/sh
# Releases README.md's examples, and a program that makes every call, each in a project that has
# just added the package.

. test/importer.sh

# A new call has to be added to the list.
for name in $(sed -n 's/^pub fn Planner\.\([a-z_]*\).*/\1/p' copies*.stet); do
  calls | program_of | grep -q "lanner\.$name(" || { echo "No program calls $name."; exit 1; }
done

calls | program_of | expect_output '1 plan' false 'held at b, c' 'pinned at b' 'size 2' 'rent 1' \
  '1 credit' '0 objects' 1844674407370955161 false damaged
example 1 | expect_output 'expand saves 1140' 'copy from paris to tokyo' 'paris, tokyo'
example 2 | expect_output '3: expand' '9: contract'
example 3 | expect_output 'paris'
