# Moves to a new project that has added this package as README.md says. A release there proves the
# package's claims again, but only those that its program needs, and without the files in proofs/.
. test/helpers/scratch.sh

package=$PWD
cd "$folder"
mkdir src
cp "$package/package.stet" .
stet add "$package" engine/layoutheap

# Releases the program on standard input, and checks that it prints the first argument. Any others
# are passed to `stet release`.
expect_release_prints() {
  echo "$1" > expected
  shift
  cat > src/main.stet
  stet release "$@"
  out/main > actual
  diff expected actual
}
