#!/bin/sh
# Follows README.md's steps for grading a submission, and expects the feedback that it shows.
set -e
package=$PWD
course=$(mktemp -d)
trap 'rm -rf "$course"' EXIT
cd "$course"
stet new . tool empty > /dev/null
stet add "$package" course/allocgrade > /dev/null
echo "  may use tasks" >> package.stet

# Prints the page's first block of code in a language.
first_block() {
  awk -v fence='```'"$1" 'inside && /^```/ { exit } inside; $0 == fence { inside = 1 }' \
    "$package/README.md"
}

first_block stet > src/main.stet
stet run src/main.stet > feedback.txt
first_block text | diff - feedback.txt
