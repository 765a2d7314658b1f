#!/bin/sh
# Uses the library from a project of its own, as an editor's program would.
set -eu

library=$(cd "$(dirname "$0")/.." && pwd)
work=$(mktemp -d)
trap 'rm -rf "$work"' EXIT
cd "$work"
stet new editor tool empty
cd editor
stet add "$library" chess/auditor

cat > src/main.stet <<'END'
import chess/auditor

fn main() {
  problem = auditor.parse(`mate in 1 intended K all { K mate C mate }`)
  Console.print(auditor.render(auditor.audit(problem)))
}
END
stet run > printed
grep -x '  cooked by C' printed

# The README's example has to work as it's written.
sed -n '/^```stet$/,/^```$/p' "$library/README.md" | grep -v '^```' > src/main.stet
test "$(stet run)" = unsound
