#!/bin/sh
# Releases README.md's examples in a project that has just added the package.

. tests/importer.sh

example 1 | expect_output 'expand saves 1140' 'copy from paris to tokyo' 'paris, tokyo'
example 3 | expect_output 'paris'
