# Releases programs as the package's users do. Scripts source this from the project's folder.

package=$PWD
scratch=$(mktemp -d)
trap 'rm -rf "$scratch"' EXIT

# expect_release NAME OUTPUT: the program on standard input is released, and prints OUTPUT.
expect_release() (
  set -eu
  program=$(cat)
  echo "releasing $1"
  stet new "$scratch/$1" tool empty > /dev/null
  cd "$scratch/$1"
  stet add "$package" my/unmerged > /dev/null
  printf '%s\n' "$program" > src/main.stet
  stet release --fresh  # A user's machine has none of the package's proofs in its cache.
  printed=$(out/main)
  if [ "$printed" != "$2" ]; then
    printf '%s printed:\n%s\nand not:\n%s\n' "$1" "$printed" "$2" >&2
    exit 1
  fi
)
