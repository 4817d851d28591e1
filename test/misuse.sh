#!/bin/sh
# The proofs suppose that a program can't copy, forge, reuse or leak an array or a queue. Only the
# types say so, and this checks that the compiler refuses a program that tries.
set -eu

mkdir -p tmp
program=tmp/misuse.stet
trap 'rm -f "$program"' EXIT

# Checks a program that makes a pool and an array, and then has these lines.
check() {
  {
    echo 'import fragments { Array, Geometry, Pool }'
    echo
    echo 'fn main() {'
    echo '  var pool = Pool(List.filled(1024, u8(0)), Geometry(16), id: 1)'
    echo '  var array: Array = pool.allocate(100)'
    echo '  pool.resize(edit array, 50) catch e { panic("{e}") }'
    printf '  %s\n' "$@"
    echo '}'
  } > "$program"
  stet check "$program" 2>&1
}

# The first argument is the code of the error that the lines have to get.
refused() {
  code=$1
  shift
  if report=$(check "$@") || ! echo "$report" | grep -q "error: $code:"; then
    printf '%s\n' "This should be refused as $code: $*" "$report"
    exit 1
  fi
}

check 'pool.free(array)'

refused not-finished '_ = pool.get(array, 0)'
refused not-finished 'pool.resize(edit array, 5000)' 'pool.free(array)'
refused use-after-move 'pool.free(array)' 'pool.free(array)'
refused use-after-move 'pool.free(array)' '_ = pool.get(array, 0)'
refused unmet-trait 'pool.free(copy array)' 'pool.free(array)'
refused unmet-trait 'var twin = copy pool' 'twin.free(array)'
refused private-field 'array.size = 5000' 'pool.free(array)'
refused private-field 'pool.available = 5000' 'pool.free(array)'
refused borrow-conflict 'runs = pool.runs(array)' 'pool.free(array)' '_ = runs.count()'

queue='pool.free(array); var queue = pool.new_queue()'
add='pool.append(edit queue, "x") catch e { panic("{e}") }'
free='pool.free_queue(queue)'

check "$queue" "$add" "$free"

refused not-finished "$queue" "$add"
refused not-finished "$queue" 'pool.append(edit queue, "x")' "$free"
refused use-after-move "$queue" "$add" "$free" "$free"
refused use-after-move "$queue" "$free" "$add"
refused unmet-trait "$queue" "$add" 'pool.free_queue(copy queue)' "$free"
refused private-field "$queue" 'queue.size = 5000' "$free"
refused borrow-conflict "$queue" 'runs = pool.queue_runs(queue)' "$add" '_ = runs.count()' "$free"
