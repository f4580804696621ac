#!/bin/sh
# Follows README.md in a new program outside the project, as an importer would.
set -eu

package=$(cd "$(dirname "$0")/.." && pwd)
work=$(mktemp -d)
trap 'rm -rf "$work"' EXIT

# An importer has neither our cache nor proofs/found/, which `stet add` doesn't copy.
export STET_CACHE="$work/cache"

stet new "$work/program" tool empty > /dev/null
cd "$work/program"
stet add "$package" hall/handshake

# Adding a package needn't prove all of its claims, but this does.
stet prove deps

# Prints README.md's nth fenced block. Each example is followed by one with its output.
readme_block() {
  awk -v n="$1" '/^```/ { fences += 1; next } fences == 2 * n - 1' "$package/README.md"
}

# Only an ordinary build optimizes, so --dev won't do.
build() {
  timeout 30 stet build "$@"
}

# Runs a program, which must succeed and print just what's on standard input.
expect_output() {
  "$1" < /dev/null > "$work/output"
  diff -u - "$work/output"
}

# Replaces the line of src/main.stet that contains this text with what's on standard input.
replace_line() {
  new=$(cat) awk -v old="$1" '
    index($0, old) { print ENVIRON["new"]; found += 1; next }
    { print }
    END { exit found != 1 }
  ' src/main.stet > "$work/main.stet"
  mv "$work/main.stet" src/main.stet
}

echo "The first example"
readme_block 1 > src/main.stet
build
readme_block 2 | expect_output tmp/main
timeout 30 stet release
readme_block 2 | expect_output out/main

echo "With a largest size and a two-lane dock"
{ echo "import hall/handshake/wishes { Resolution }"; readme_block 1; } > src/main.stet
replace_line "with Connector" <<END
$(readme_block 3 | sed 's/^/  /')
  with Connector = edit hall {
END
build
readme_block 4 | expect_output tmp/main

echo "With an impossible mode"
readme_block 1 > src/main.stet
replace_line "hall.plug_in" <<END
  var projector = Projector(abilities)
  projector.block[25] = 18  // This is the depth of its first mode.
  capabilities.seal(edit projector.block)
  hall.plug_in(projector)
END
replace_line "Showing" < /dev/null
readme_block 5 | sed 's/^/    /' | replace_line "rejections()"
build
readme_block 6 | expect_output tmp/main

if [ -n "$(readme_block 7)" ]; then
  echo "README.md has an example that isn't tried here."
  exit 1
fi

# Whether a function builds can depend on the code that calls it, so these are separate programs.
echo "Asking about one mode"
readme_block 1 > src/main.stet
replace_line "rejections()" <<END
    reason = connection.report.why_not(Mode { width: 3840, height: 2160, refresh: 6000 })
    if reason is some(:training(link, fault)) { Console.print("On {link}, {fault}") }
END
build
expect_output tmp/main <<END
Showing 1920x1080 at 60 Hz, 8-bit, on 4 lanes at 2700 Mb/s
On 4 lanes at 5400 Mb/s, lane 0 is too weak at full strength
END

echo "With a dead lane"
readme_block 1 > src/main.stet
replace_line "width: 1920" <<END
    Mode { width: 3840, height: 2160, refresh: 3000 },
    Mode { width: 1920, height: 1080, refresh: 6000 },
END
replace_line "cable = " <<END
  cable = Cable(30, wear: [0, 0, 30, 0])
END
build
expect_output tmp/main <<END
Showing 1920x1080 at 60 Hz, 8-bit, on 2 lanes at 2700 Mb/s
Not 3840x2160 at 60 Hz, 8-bit: it needs 12,542,736 kb/s, but on 4 lanes at 5400 Mb/s, lane 0 is too weak at full strength
Not 3840x2160 at 30 Hz, 8-bit: it needs 6,183,864 kb/s, but on 4 lanes at 2700 Mb/s, lane 2 is too weak at full strength
END

echo "Polling"
readme_block 1 > src/main.stet
replace_line "driver.connect()" <<END
    connection = driver.poll() else panic("a new driver's first poll connects")
END
build
readme_block 2 | expect_output tmp/main

# Tests can't name a spec function, and those in the package see more than an importer does.
echo "Naming the types and terms of training"
cat > src/main.stet <<'END'
import hall/handshake/links { Link, link_count }
import hall/handshake/modes { Mode }
import hall/handshake/report {
  Report, Trials, has_any_mode, has_failed, is_ruled_out, nothing_better,
}
import hall/handshake/training { Fault, Lane, ProbeCount, Trial, max_probes }

pub proof fn no_picture_means_all_failed(report: Report, link: Link, mode: Mode) {
  require report.chosen is none and report.abilities.modes.has(some(mode))

  claim nothing_better(report.abilities, report.limits, report.wishes, report.trials, none)
  claim is_ruled_out(report.abilities, report.limits, report.trials, mode)
  claim has_failed(report.trials, link) == (report.trials[Int(link)]?.fault is not none)
  claim if has_any_mode(report.abilities, report.limits) {
    any failed: Link { has_failed(report.trials, failed) }
  }
}

fn main() {
  lane: Lane = 2
  probes: ProbeCount = max_probes
  trials: Trials = [Trial { strengths: [0; 4], probes, fault: Fault.too_weak(lane) }; link_count]
  if trials[0]?.fault is some(fault) { Console.print("{fault}") }
}
END
stet prove
build
echo "lane 2 is too weak at full strength" | expect_output tmp/main

echo "The demo"
cd "$package"
build demo/main.stet -o tmp/demo
awk '/"""/ { quotes += 1; next } quotes == 1' demo/main.tests | cut -c 5- | expect_output tmp/demo
