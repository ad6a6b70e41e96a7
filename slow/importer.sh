#!/bin/sh
# Adds the package to a new project, and releases programs that import it. An importer proves again
# each claim that it relies on, and can fail where `stet prove` passes here.
set -eu

package=$PWD
project=$(mktemp -d)
trap 'rm -rf "$project"' EXIT
cd "$project"

stet new . tool empty
stet add "$package" stats/triage

# Prints one of README.md's code blocks, given its language and its number among those.
readme_block() {
  awk -v fence="\`\`\`$1" -v wanted="$2" \
    '/^```/ { inside = $0 == fence && ++seen == wanted; next } inside' "$package/README.md"
}

# Each example is followed by a block of the text that it prints.
example_count=$(grep -c '^```stet$' "$package/README.md")
for example in $(seq "$example_count"); do
  readme_block stet "$example" > src/main.stet
  readme_block text "$example" > expected.txt
  stet release
  out/main > printed.txt
  diff expected.txt printed.txt
done

# Which claims are proved again depends on what's called, so this makes every call.
cat > src/main.stet <<'END'
must only panic explicitly

import stats/triage { Record, Review, Rule, Survey, Total }

fn is_weighted(record: Record) -> Bool { record.weight != 0 }

fn main() {
  survey = Survey {
    variables: ["sales"],
    totals: [Total { name: "sales", variable: "sales", tolerance: :percent(2) }],
    rules: [Rule { name: "is weighted", condition: :custom(is_weighted) }],
  }

  var review = Review(survey, budget: 2)
  review.add(Record { id: "kiosk", reported: Map(), expected: Map() })
  if review.suggest_range("sales", trim: 5) is some(range) { review.set_ranges([range]) }
  review.put_off("kiosk")
  review.bring_back("kiosk")
  review.confirm("kiosk")
  review.correct("kiosk", [("sales", 4)])
  review.correct_record(review.record("kiosk"))
  Console.print("{review.plan().picks.size} {review.effects("kiosk").size} {review.reviews_left()}")
}
END
stet release
test "$(out/main)" = "0 0 1"
