#!/bin/sh
# Measures the built program's memory on runs of a thousand nodes. Run it by hand, from the
# project's top, after `stet build`. It needs GNU time.
set -eu

program=${PROGRAM:-tmp/main}
folder=$(mktemp -d)
trap 'rm -r "$folder"' EXIT

# Runs with these options and the faults on standard input, one to a line, and fails if that takes
# more than so many MB.
expect_within() {
  title=$1 limit=$2
  shift 2
  IFS='
'
  env time -f %M -o "$folder/peak" "$program" --nodes 1000 "$@" $(sed 's/^/--fault=/') \
    > "$folder/out" || [ $? = 1 ]
  peak=$(($(tail -n 1 "$folder/peak") / 1024))
  echo "$title: $peak MB, where $limit are allowed"
  [ "$peak" -le "$limit" ]
}

# Gives every node each of these symptoms.
all_nodes() {
  for node in $(seq 1000); do
    for symptom in "$@"; do echo "$node $symptom"; done
  done
}

all_nodes 'accuses 950,1000' | expect_within 'one lie each' 200 --rounds 1
all_nodes 'accuses 1000' 'accuses 950' | expect_within 'two lies, highest first' 200 --rounds 1
all_nodes 'accuses 950' 'accuses 1000' | expect_within 'two lies, lowest first' 200 --rounds 1

# However each node's lies are cut up and ordered, they take no more than one report of them all.
for seed in 1 2 3; do
  awk -v seed="$seed" 'BEGIN {
    srand(seed)
    for (i = 0; i < 4000 * seed; i++) {
      fault = 1 + int(rand() * 1000) " accuses " 1000 - int(rand() * rand() * 1000)
      print fault (rand() < 0.1 ? " to " 1 + int(rand() * 1000) : "") " from " 1 + int(rand() * 2)
    }
  }' | expect_within "drawn lies, with seed $seed" 200 --rounds 2
done

# Each of the first 500 nodes is silent to 500 others, so nearly every node has a view of its own.
for node in $(seq 500); do echo "$node silent to $(seq -s , "$node" $((node + 499)))"; done |
  expect_within 'a view for each node' 75 --rounds 3

# Each of the first 500 nodes is silent to a drawn half, and the other nodes' reports are lost. So
# the nodes disagree on some hundreds of scores, and on who is removed.
draw_views() {
  awk -v seed="$1" 'BEGIN {
    srand(seed)
    for (node = 1; node <= 500; node++) {
      receivers = node
      for (other = 1; other <= 1000; other++) if (rand() < 0.5) receivers = receivers "," other
      print node " silent to " receivers
    }
  }'
}

# Views take next to no memory, however many there are and however long their lines. The faults'
# own lists of nodes take 5 MB.
bursts='--burst 1.1501-1.2000 --burst 2.1501-2.2000'
draw_views 1 | expect_within 'drawn views' 75 --rounds 2 $bursts
draw_views 2 | expect_within 'drawn views, with removals' 75 --rounds 2 $bursts --remove-at 2 --keep 800
draw_views 3 | expect_within 'drawn views, with the widest columns' 75 --rounds 2 $bursts \
  --remove-at 9223372036854775807 --clear-after 9223372036854775807
