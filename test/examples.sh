#!/bin/sh
# Each example does what its comment says, and long walks and large papers finish.
set -e
examples=$(dirname "$0")/../examples

check() {
  "$PROGRAM" "$1" -o picture.svg > story
  python3 -c 'import xml.parsers.expat as x; x.ParserCreate().ParseFile(open("picture.svg", "rb"))'
  shift
  for words in "$@"; do
    grep -qF "$words" story || { echo "expected '$words' in:"; tail story; exit 1; }
  done
}

check "$examples/band.txt" 'one-sided band' 'starting point, but mirrored,' 'path closes'
check "$examples/tube.txt" 'a tube' 'stops on B.top at 9/20'
check "$examples/doughnut.txt" 'a doughnut (torus)' 'path closes' 'crossed 5 seams'
check "$examples/klein.txt" 'a Klein bottle' 'path closes' 'crossed 10 seams'
check "$examples/corner.txt" 'a doughnut of 2 holes' 'top right corner of A, where 1080°'
check "$examples/cube.txt" 'a sphere' 'path closes' 'crossed 6 seams'

sed 's|at .*|at 1/4 1/3 slope 5000/5003|' "$examples/klein.txt" > long
check long 'path closes' 'crossed 20,006 seams, 10,006 with a twist'

awk 'BEGIN {
  n = 10001
  for (i = 0; i < n; i++) printf "sheets %d\nglue %d.right %d.left twist\n", i, i, (i + 1) % n
  print "ant 0 at 1/2 1/3 slope 0"
}' > large
check large 'one-sided band' 'path closes' 'crossed 20,002 seams'

# However long the walk is, its picture is small, and is saved before the story is told.
for slope in 1/100000 1000000000001/1000000000000; do
  sed "s|at .*|at 1/3 1/7 slope $slope|" "$examples/doughnut.txt" > endless
  rm picture.svg
  timeout 20 "$PROGRAM" endless -o picture.svg 2> notice | head -5 > story
  grep -q '^1. It leaves' story
  echo 'ant: the picture shows only the first 500 crossings' | cmp - notice
  grep -qF 'The walk goes on' picture.svg
  test "$(wc -c < picture.svg)" -lt 1500000
done

# The story has no such limit.
sed 's|at .*|at 1/3 1/7 slope 1/100000|' "$examples/doughnut.txt" > long
check long 'crossed 100,001 seams'
