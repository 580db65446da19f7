# Helpers for scripts that release a program as a user would, in a project of its own. A release
# proves the package's claims afresh there, so the package's own proof doesn't show that it will.
# This file has no #! line, so Stet doesn't run it as a script.

set -eu

package=$PWD
work=$(mktemp -d)
trap 'rm -rf "$work"' EXIT

# Prints README.md's nth example.
example() {
  awk -v n="$1" '/^```$/ { on = 0 } on; /^```stet$/ { on = ++seen == n }' "$package/README.md"
}

# Prints each of the package's calls, on a line that compiles without the others.
calls() {
  cat <<'END'
planner.add("o", ["b"])
planner.set_size("o", 2)
planner.set_rent("o", 1)
planner.pin("o", "b")
for site in ["a", "c"] { planner.report("o", site, reads: 5) }
Console.print("{planner.end_period().plans.size} plan")
Console.print("{planner.next_step("o") is none}")
planner.confirm(copies.Step { object: "o", period: 1, action: :copy_to("c", "b") })
planner.give_up(copies.Step { object: "o", period: 1, action: :copy_to("a", "b") })
Console.print("held at {planner.copies("o").join(", ")}")
Console.print("pinned at {planner.pins("o").join(", ")}")
Console.print("size {planner.size("o")}")
Console.print("rent {planner.rent("o")}")
Console.print("{planner.credits("o").size} credit")
planner.unpin("o", "b")
planner.remove("o")
Console.print("{planner.objects().size} objects")
Console.print("{planner.request_limit()}")
Console.print("{planner.save().is_empty()}")
_ = Planner.restore("junk") catch problem { Console.print(problem.name) }
END
}

# Prints a program that makes the calls on standard input.
program_of() {
  cat <<END
import local/copies { Link, Planner }

fn main() {
  links = [Link { a: "a", b: "b", cost: 2 }, Link { a: "b", b: "c", cost: 3 }]
  var planner = Planner.new(["a", "b", "c"], links)
$(sed 's/^/  /')
}
END
}

# Releases the program on standard input, in a new project.
release() (
  rm -rf "$work/app"
  stet new "$work/app" tool empty > /dev/null
  cd "$work/app"
  cat > src/main.stet
  stet add "$package" local/copies > /dev/null
  stet needs src/main.stet --fix > /dev/null
  stet release
)

# Expects the program on standard input to be released, and to print these lines.
expect_output() {
  release
  "$work/app/out/main" > "$work/output"
  printf '%s\n' "$@" | diff - "$work/output"
}
