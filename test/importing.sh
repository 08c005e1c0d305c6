# What the scripts that use the package from another project share. They read this with `.`, from
# the package's top. It has no #! line, so it isn't run as a test.
package=$PWD
folder=$(mktemp -d)
trap 'rm -rf "$folder"' EXIT

# Makes a project with this name from a starter, goes to it, and adds the package. The starter's
# sample test would fail once the script has replaced its program.
start() {
  cd "$folder"
  stet new "$@" > /dev/null
  cd "$1"
  rm -f src/main.tests
  stet add "$package" local/navstack
}

# Releases the project's command, and checks what it prints.
release_prints() {
  stet release
  test "$(out/main)" = "$1"
}
