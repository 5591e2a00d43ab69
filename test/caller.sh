#!/bin/sh
# Adds the library to a new project, as README.md says to, and settles the example from there.
set -eu

library=$(cd "$(dirname "$0")/.." && pwd)
folder=$(mktemp -d)
trap 'rm -rf "$folder"' EXIT

cd "$folder"
stet new caller tool empty
cd caller
stet add "$library" news/makegood
cp "$library/examples/diwali-sale.json" src/

cat > src/main.stet <<'END'
import json
import news/makegood { Campaign, Rupees }

const example: [u8] = embed "diwali-sale.json"

fn credit_due(campaign_json: [u8]) -> Rupees {
  makegood.settle(json.decode_strict<Campaign>(campaign_json)).credit_note.total
}

fn main() { Console.print("{credit_due(example)}") }
END

test "$(stet run src/main.stet)" = 36843.91
