#!/bin/sh
# Grades a class of forty twice, in an optimized program that imports the package as a course would.
# Twenty of them panic, each in a file of its own, which is more than the runtime will log. The
# package is only granted tasks, and the students' folder is granted nothing.
set -e
package=$PWD
course=$(mktemp -d)
trap 'rm -rf "$course"' EXIT
cd "$course"
stet new . tool empty > /dev/null
stet add "$package" course/allocgrade > /dev/null
printf '  may use tasks\nfolder students restricted\n' >> package.stet
mkdir students
for name in bump free_lists; do
  sed 's|^import allocgrade|import course/allocgrade|' "$package/demo/$name.stet" > "src/$name.stet"
done

imports=""
class=""
for n in $(seq 1 2 39); do
  # The code is the same in each, and the panic is on line n + 6.
  {
    printf 'pub module\n\nimport course/allocgrade { Region, Stopped }\n\n'
    seq "$n" | sed 's|^|// Line |'
    echo 'pub fn free(edit region: Region, address: Int) fails Stopped uses nothing {'
    printf '  region.store32(0, u32(-address))\n}\n'
  } > "students/s$n.stet"
  imports="${imports}import students/s$n
"
  class="$class
    free_lists.submission(),
    Submission { ..bump.submission(), free: s$n.free },"
  cat >> once.txt <<TEXT
PASSED with 72
FAILED in the workload of small blocks.
Broken promise: Every call returns.
Call 32, free(656), panicked.
It panicked at students/s$n.stet:$((n + 6)).
TEXT
done

cat > src/main.stet <<STET
import course/allocgrade { Submission }
import runtime
${imports}import ./bump
import ./free_lists

fn main() {
  class = [$class
  ]

  for _ in 0..2 {
    for submission in class {
      grade = allocgrade.grade(submission, last_stop: runtime.last_stop)
      Console.print(if grade is :passed(_) { "PASSED with {grade.score()}" } else { "{grade}" })
    }
  }
}
STET

stet build src/main.stet -o class > report.txt 2>&1 || { cat report.txt; exit 1; }
./class > feedback.txt 2> log.txt
cat once.txt once.txt | diff - feedback.txt
