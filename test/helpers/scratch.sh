# Makes an empty `$folder`, which is removed when the script ends.
folder=$(mktemp -d)
trap 'rm -rf "$folder"' EXIT

# Builds the source file that it's given as `$program`.
program=$folder/program
build() { stet build "$1" -o "$program"; }
