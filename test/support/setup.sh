# Each script in test/ begins by reading this file, from the package's top folder.
set -e

# A folder for what the script builds. It's inside the package, so that code there can import that.
mkdir -p tmp
folder=$(mktemp -d tmp/script_XXXXXX)
trap 'rm -r "$folder"' EXIT

# Skips the script if this machine doesn't have the command.
needs() {
  if ! command -v "$1" >/dev/null; then
    echo "there's no $1" >"$SKIP_FILE"
    exit 0
  fi
}
