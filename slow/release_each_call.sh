#!/bin/sh
# A release only proves what its program reaches, so one call alone may fail where all of them
# together pass. This releases a program for each. Run it from the package's folder.

. test/importer.sh

calls | {
  status=0
  while read -r call; do
    if echo "$call" | program_of | release > "$work/log" 2>&1; then
      echo "released: $call"
    else
      echo "FAILED: $call"
      cat "$work/log"
      status=1
    fi
  done

  exit $status
}
