# Helpers for scripts that release a program as a user would, in a project of its own. A release
# proves the package's claims afresh there, so the package's own proof doesn't show that it will.

set -eu

package=$PWD
work=$(mktemp -d)
trap 'rm -rf "$work"' EXIT

# Prints README.md's nth example.
example() {
  awk -v n="$1" '/^```$/ { on = 0 } on; /^```stet$/ { on = ++seen == n }' "$package/README.md"
}

# Releases the program on standard input in a new project, and runs it.
release_and_run() (
  exec 3>&1 1>&2
  rm -rf "$work/app"
  stet new "$work/app" tool empty > /dev/null
  cd "$work/app"
  cat > src/main.stet
  stet add "$package" local/copies > /dev/null
  stet needs src/main.stet --fix > /dev/null
  stet release
  out/main >&3
)

# Expects the program on standard input to be released, and to print these lines.
expect_output() {
  release_and_run > "$work/output"
  printf '%s\n' "$@" | diff - "$work/output"
}
