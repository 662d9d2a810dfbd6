#!/bin/sh
# Tests the output and exit codes of the built program, $PROGRAM. It runs in an empty folder.
set -eu

# Runs a command, saves what it prints in the files out and err, and checks its exit code.
expect_exit() {
  expected_code=$1
  shift
  code=0
  "$@" > out 2> err || code=$?
  if [ "$code" != "$expected_code" ]; then
    echo "$*: expected exit code $expected_code, but got $code: $(cat err)"
    exit 1
  fi
}

expect_text() {
  grep -qF -- "$2" "$1" || { echo "expected '$2' in $1, but got: $(cat "$1")"; exit 1; }
}

expect_exit 1 "$PROGRAM" show missing
expect_text err 'no such file or folder'

expect_exit 0 "$PROGRAM" --help
expect_text out usage

# An output that's another name for the picture is refused, and the picture stays as it was.
printf 'Pf 1 1 1 ?abc' > picture
cp picture original
ln -s picture soft_link
ln picture hard_link
for name in soft_link hard_link; do
  expect_exit 2 "$PROGRAM" reduce picture --preset "$name" --ball ball
  expect_text err 'would overwrite the picture'
  expect_exit 2 "$PROGRAM" reduce "$name" --preset preset --ball picture
  expect_text err 'would overwrite the picture'
done
cmp picture original

# So is a wall that's another name for the preset or the rig.
expect_exit 0 "$PROGRAM" reduce picture --preset preset --ball ball
echo 'key 30 45 20 2.5' > rig
for input in preset rig; do
  cp "$input" original
  ln -sf "$input" soft_link
  ln -f "$input" hard_link
  for name in soft_link hard_link "$PWD/$input"; do
    expect_exit 2 "$PROGRAM" recall preset --rig rig --wall "$name"
    expect_text err "would overwrite the $input"
  done
  cmp "$input" original
done
expect_exit 2 "$PROGRAM" recall preset --rig soft_link --wall rig

# Whatever is wrong with a path, the exit code says whether it was an input or an output.
ln -s loop loop
mkdir folder
for path in loop loop/file folder missing/file picture/file "$(printf '%0300d' 0)"; do
  expect_exit 1 "$PROGRAM" show "$path"
  expect_exit 1 "$PROGRAM" reduce "$path" --preset preset --ball ball
  expect_exit 3 "$PROGRAM" reduce picture --preset "$path" --ball ball
  expect_exit 3 "$PROGRAM" reduce picture --preset preset --ball "$path"
  expect_exit 1 "$PROGRAM" recall "$path" --wall wall
  expect_exit 1 "$PROGRAM" recall preset --rig "$path" --wall wall
  expect_exit 3 "$PROGRAM" recall preset --rig rig --wall "$path"
done
