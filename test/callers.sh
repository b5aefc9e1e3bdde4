#!/bin/sh
# Adds the package to a new project, as a user would, and checks which programs build there.
set -eu

package=$(pwd)
work=$(mktemp -d)
trap 'rm -rf "$work"' EXIT
mkdir -p "$work/caller/src"
cd "$work/caller"
cp "$package/package.stet" .
stet add "$package" school/segments >log 2>&1 || { cat log; exit 1; }
echo '  may use Random.bytes' >>package.stet  # This is the one grant that README.md asks for.

# Writes a program whose main has a memory with segments a and b, and then these lines.
write_program() {
  {
    echo 'import school/segments { Memory }'
    echo 'fn main() {'
    echo '  var memory = Memory.new(8)'
    echo '  (a, b) = (memory.create(2), memory.create(2))'
    printf '  %s\n' "$@"
    echo '}'
  } >src/main.stet
}

status=0
report() {
  echo "This program should have $1:"
  cat src/main.stet log
  status=1
}

# refused CODE LINE...
refused() {
  code=$1
  shift
  write_program "$@"
  if stet check >log 2>&1 || ! grep -q "^src/main.stet:.*error: $code:" log; then
    report "been refused with $code"
  fi
}

# prints OUTPUT LINE...
prints() {
  expected=$1
  shift
  write_program "$@"
  if ! output=$(stet run src/main.stet 2>log) || [ "$output" != "$expected" ]; then
    report "printed '$expected', and not '$output'"
  fi
}

# The size goes by another name in this one label, which callers may have written.
prints 4 'Console.print("{Memory.new(capacity: 4).core.size}")'

# A number can't be made up or altered.
refused private-field '_ = memory.load(segments.Segment { slot: 0, generation: 0 }, 0)'
refused private-field '_ = memory.load(segments.Segment { ..a, generation: a.generation + 1 }, 0)'
refused private-field '_ = memory.load(segments.Segment { ..a, slot: b.slot }, 0)'
refused private-field 'var c = copy a' 'c.generation += 1' '_ = memory.load(c, 0)'
refused private-field 'var c = copy a' 'c.slot = b.slot' '_ = memory.load(c, 0)'

# It can be copied, compared, printed and used as a key, and its parts can be read.
prints '0.0 0.1 0 1 true false 2' \
  'memory.delete(a)' \
  'c = memory.create(4)' \
  'same = a' \
  'names = Map.of_pairs([(a, 1), (c, 2), (same, 3)])' \
  'Console.print("{a} {c} {c.slot} {c.generation} {same == a} {c == a} {names.size}")'

# Nothing that's printed shows which memory a number is from, so every run prints the same.
prints '[Block { segment: 1.0, base: 0, length: 2, is_locked: false }]' \
  'memory.store(b, 0, 1)' \
  'Console.print("{memory.blocks()}")'

# A transfer can't be lost, on a path that faults or on one that returns.
refused not-finished 'transfer = memory.lock(b)' '_ = memory.load(a, 2)' 'memory.unlock(transfer)'
refused not-finished '_ = memory.lock(b)'
refused not-finished 'transfer = memory.lock(b)' 'Console.print("{transfer.base}")'
refused not-finished 'transfer = memory.lock(b)' 'if a == b { return }' 'memory.unlock(transfer)'
refused not-finished 'transfers: List<segments.Transfer> = [memory.lock(b)]' \
  'Console.print("{transfers.size}")'
refused not-yours 'transfer = memory.lock(b)' 'segments.Transfer { .. } = take transfer'

# Prints the first indented block of README.md after the line that starts with these words.
readme_block() {
  awk -v words="$1" '
    index($0, words) == 1 { found = 1; next }
    found && /^[^ ]/ { exit }
    found && /^ / { print substr($0, 5) }
  ' "$package/README.md"
}

# README.md's lesson is set up and runs as it's shown.
mkdir "$work/readme"
cd "$work/readme"
ln -s "$package" segments
readme_block "If this package's folder" | sh -e >log 2>&1 || { cat log; exit 1; }
cd lesson
readme_block 'Put this in src/main.stet' >src/main.stet
if ! output=$(stet run 2>log) || [ "$output" != "$(readme_block 'Then `stet run`')" ]; then
  report "printed what README.md shows, and not '$output'"
fi

exit $status
