# What the scripts in this folder share. It has no #! line, so it isn't run as one of them.
set -e
work=$(mktemp -d)
trap 'rm -rf "$work"' EXIT

# build_bench NAME builds bench/NAME.stet.
build_bench() {
  stet build "bench/$1.stet" -o "$work/bench"
}

# expect_output SECONDS [ARGUMENT...] runs that build, which has to print just what's on standard
# input, and finish in time. With 0 seconds, it can take as long as it needs.
expect_output() {
  seconds=$1
  shift
  timeout "$seconds" "$work/bench" "$@" < /dev/null > "$work/printed"
  diff - "$work/printed"
}
