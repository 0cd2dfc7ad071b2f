#!/bin/sh
# The proofs cover each method that a student can call, and rely on there being no other way to
# reach the region or the outside world. So each of these cheats has to be refused, in a project
# that imports the package as a course would.
set -e
package=$PWD
course=$(mktemp -d)
trap 'rm -rf "$course"' EXIT
cd "$course"
stet new . tool empty > /dev/null
stet add "$package" course/allocgrade > /dev/null
echo "  may use tasks" >> package.stet

check_set_up() {
  cat > src/main.stet <<STET
import course/allocgrade { Region, Submission }

fn set_up(edit region: Region) {
  region.store8(0, 1)
  $1
}

fn allocate(edit _region: Region, _size: Int, _alignment: Int) -> Int? { none }

fn free(edit _region: Region, _address: Int) {}

fn main() { Console.print("{allocgrade.grade(Submission { set_up, allocate, free })}") }
STET
  stet check src/main.stet > report.txt 2>&1
}

# Takes a line of set_up, and the code of the error that it has to get.
refuses() {
  if check_set_up "$1" || ! grep -q "error: $2" report.txt; then
    echo "This should have been refused with '$2': $1"
    cat report.txt
    exit 1
  fi
}

check_set_up "region.store8(1, 1)" || { cat report.txt; exit 1; }
refuses "var spare = copy region; spare.store8(1, 1); region = spare" unmet-trait
refuses "region = Region.new(1 << 16)" not-public
refuses "region.size = 1 << 30" private-field
refuses "region.bytes[0] = 1" private-field
refuses "region.misstep = none" private-field
refuses "region.allow_accesses(1000)" not-public
refuses "region.begin_check()" not-public
refuses "region.end_check()" not-public
refuses "region.is_checking = false" private-field
refuses "region.saved_rows.clear()" private-field
refuses "region.make_slots(1)" not-public
refuses "_ = region.vacate(0)" not-public
refuses "_ = region.find_change(0, 1, 0)" not-public
refuses "region.stamp(allocgrade.Block { address: 0, size: 1, call_number: 0 }, 0)" not-public
refuses "region.live.remove(0)" private-field
refuses "fail allocgrade.Stopped {}" private-field
refuses "region.store8(1, u8.wrap(Clock.now().ms()))" effect-not-allowed
refuses "region.store8(1, u8(Random.below(9)))" effect-not-allowed
