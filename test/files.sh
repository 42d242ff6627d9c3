#!/bin/sh
# The built program saves a well-formed SVG, and never over the description.
set -e

cat > band <<'END'
sheets <b>&"Ö'
glue <b>&"Ö'.right <b>&"Ö'.left twist
ant <b>&"Ö' at 1/2 1/3 slope 0
END
cp band original
ln -s band link

"$PROGRAM" band -o named.svg > story
grep -q 'The path closes' story
"$PROGRAM" - -o redirected.svg < band > story
cmp named.svg redirected.svg
python3 -c 'import xml.dom.minidom as dom; dom.parse("named.svg")'

expect_refusal() {
  code=0
  "$PROGRAM" "$@" 2> complaint || code=$?
  test "$code" = 2
  grep -q 'would overwrite' complaint
  cmp band original
}

expect_refusal band -o band
expect_refusal band -o link
expect_refusal link -o band
expect_refusal - -o band < band
cat band | expect_refusal - -o band
cat band | expect_refusal /dev/stdin -o link
sed 's/slope 0/slope 2/' band | expect_refusal - -o band
expect_refusal band -o /dev/stdout >> band

# Nor is a description replaced if it's compressed.
gzip < band > band.gz
zcat band.gz | expect_refusal - -o band.gz
zcat band.gz | cmp - original

# The picture is saved even if nobody reads a long story to its end.
printf 'sheets A\nglue A.left A.right\nant A at 1/2 1/3 slope 1/5000\n' > spiral
"$PROGRAM" spiral -o spiral.svg | head -1 > story
test -s spiral.svg

# However standard output is named, a picture that's sent there has nothing after it.
# An output that's a pipe is written, and never read.
ln -s /dev/stdout to-stdout
for name in /dev/stdout /dev/fd/1 /dev/./stdout to-stdout; do
  "$PROGRAM" band -o "$name" | cmp - named.svg
  "$PROGRAM" band -o "$name" > printed.svg
  cmp printed.svg named.svg
done
"$PROGRAM" band -o /dev/stderr 2>&1 | cmp - named.svg

# A picture that's sent to any other stream leaves the story as it is.
"$PROGRAM" band > story
"$PROGRAM" band -o /dev/stderr 2> printed.svg | cmp - story
cmp printed.svg named.svg

# The notice that a picture stops short never ends up in the picture.
"$PROGRAM" spiral -o /dev/stdout 2> notice | cmp - spiral.svg
grep -q 'only the first 500' notice
"$PROGRAM" spiral -o /dev/stdout 2>&1 | cmp - spiral.svg
"$PROGRAM" spiral -o /dev/stderr 2> printed.svg > story
cmp printed.svg spiral.svg

# A survey's map follows the same rules.
"$PROGRAM" band --survey 2 -o map.svg > listing
python3 -c 'import xml.dom.minidom as dom; dom.parse("map.svg")'
"$PROGRAM" band --survey 2 | cmp - listing
for name in /dev/stdout to-stdout; do
  "$PROGRAM" band --survey 2 -o "$name" | cmp - map.svg
done
"$PROGRAM" band --survey 2 -o /dev/stderr 2> printed.svg | cmp - listing
cmp printed.svg map.svg
expect_refusal band --survey 2 -o link
expect_refusal band --survey 2 -o /dev/stdout >> band
"$PROGRAM" band --survey 50 -o large.svg | head -1 > listing
test -s large.svg

# A file that isn't a picture is never replaced, by any name, even if a stream goes to it too.
echo 'Lesson plan' > plan
cp plan original-plan
ln -s plan to-plan
ln plan same-plan
ln -s /dev/stderr to-stderr
for survey in '' '--survey 2'; do
  for name in plan ./plan to-plan same-plan; do
    expect_refusal band $survey -o "$name"
  done
  expect_refusal band $survey -o plan >> plan
  expect_refusal band $survey -o to-plan 1< plan
  cmp plan original-plan

  cp plan log
  code=0
  "$PROGRAM" band $survey -o log 2>> log || code=$?
  test "$code" = 2
  echo "ant: the picture would overwrite a file that isn't a picture" | cat plan - | cmp - log
done

# A stream that's added to such a file replaces nothing, so it still gets the picture.
for name in /dev/stdout /dev/fd/1 to-stdout; do
  cp plan log
  "$PROGRAM" band -o "$name" >> log
  cat plan named.svg | cmp - log
done
for name in /dev/stderr /dev/fd/2 to-stderr; do
  cp plan log
  "$PROGRAM" band -o "$name" 2>> log > story
  cat plan named.svg | cmp - log
done

# So do a named pipe and a device.
mkfifo pipe
timeout 20 cat pipe > piped.svg &
"$PROGRAM" band -o pipe > story
wait
cmp piped.svg named.svg
"$PROGRAM" band -o /dev/null | cmp - story
