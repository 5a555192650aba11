# The importer scripts source this from the project's top. It leaves them in a new program that has
# added the package, and whose src/main.stet is the README's example. That's all in $folder, which
# is removed when the script ends.
package=$PWD
folder=$(mktemp -d)
trap 'rm -rf "$folder"' EXIT
stet new "$folder/app" tool empty > /dev/null
cd "$folder/app"
stet add "$package" net/conntable
awk '/^```$/ { exit } is_example; /^```stet$/ { is_example = 1 }' "$package/README.md" > src/main.stet
