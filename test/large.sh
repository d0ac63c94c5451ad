#!/bin/sh
# Runs the built program on many windows, and on windows that an address passes through 2^63 times.
# An answer that took a step for each address would never come, so the time limit can be generous.
set -eu

# Usage: run EXIT_CODE ARGUMENTS...
# Leaves what the program printed in the file `out`.
run() {
  expected_code=$1
  shift
  code=0
  timeout 60 "$PROGRAM" "$@" > out || code=$?
  if [ "$code" != "$expected_code" ]; then
    echo "$*: expected the exit code $expected_code, but got $code"
    exit 1
  fi
}

# Usage: expect_last LINE EXIT_CODE ARGUMENTS...
expect_last() {
  line=$1 expected_code=$2
  shift 2
  run "$expected_code" "$@"
  if [ "$(tail -n 1 out)" != "$line" ]; then
    echo "$*: expected '$line', but got '$(tail -n 1 out)'"
    exit 1
  fi
}

# 400 buses of 400 windows each. The copy engine sees them all 1M higher than the CPU does.
awk 'BEGIN {
  print "device ram 16E\ncore cpu 1P\n0+1P -> top:0\ncore dma\n1M+1P -> top:0\nbridge top"
  for (i = 0; i < 400; i++) print i "T+1T -> bus" i ":0"
  for (i = 0; i < 400; i++) {
    print "bridge bus" i
    for (j = 0; j < 400; j++) print j "M+1M -> ram:" 2 * (400 * i + j) "M"
  }
}' > wide
expect_last 'dma:0x0001_8f00_0010_0005' 0 wide translate cpu:0x1_8f00_0000_0005 dma
expect_last 'shareable' 0 wide share cpu:7T+400M dma
expect_last "  bus399  0x0000_0000..0x18ff_ffff" 0 wide locate cpu:399T+400M
run 0 wide map cpu
[ "$(grep -c ' device ' out)" = 160000 ]

# 5,000 bridges in a row. Each steps an address up by 1 until it's 2^63, and then passes it on.
awk 'BEGIN {
  print "core cpu 8E\n0+8E -> b0:0\ndevice b5000 1"
  for (i = 0; i < 5000; i++) print "bridge b" i "\n0+8E -> b" i ":1\n8E+1 -> b" i + 1 ":0"
}' > creeping
expect_last 'b5000:0x0000_0000' 0 creeping translate cpu:12345 b5000
expect_last 'shareable' 0 creeping share cpu:1E+1 b2500
run 0 creeping map
[ "$(wc -l < out)" -eq 3 ]

# A ring of 50,000 bridges.
awk 'BEGIN {
  print "core cpu\n0+16E -> b0:0"
  for (i = 0; i < 50000; i++) print "bridge b" i "\n0+16E -> b" (i + 1) % 50000 ":0"
}' > ring
bridges=$(awk 'BEGIN { for (i = 0; i < 50000; i++) printf "%sb%d", i ? ", " : "", i }')
expect_last "cpu:0x0000_0009 loops forever through $bridges" 1 ring trace cpu:9
expect_last "  0x0000_0000..0xffff_ffff_ffff_ffff  16E  loop  forever through $bridges" 1 ring map

# 200 buses with 100 loops each, which the core sees again through each of 10 bridges.
awk 'BEGIN {
  print "device ram 16E\ncore cpu 11P\n0+1P -> top:0"
  for (i = 1; i <= 10; i++) print i "P+1P -> side" i ":0"
  for (i = 1; i <= 10; i++) print "bridge side" i "\n0+1P -> top:0"
  print "bridge top"
  for (i = 0; i < 200; i++) print i "T+1T -> bus" i ":0"
  for (i = 0; i < 200; i++) {
    print "bridge bus" i
    for (j = 0; j < 100; j++) print 2 * j "M+1M -> bus" i ":" 2 * j "M"
  }
}' > looping
run 1 looping map
buses=$(awk 'BEGIN { for (i = 0; i < 200; i++) printf ", bus%d", i }')
for i in 1 2 3 4 5 6 7 8 9 10; do grep -q "with loops through side$i, top$buses\$" out; done

# A thousand buffers on the first board, where all but the last bus's 400 ranges are taken. Half ask
# for an alignment that the cores never have together, and the last 100 of the rest find no room.
awk 'BEGIN {
  for (i = 0; i < 399; i++) print "taken cpu:" i "T+400M"
  for (i = 0; i < 500; i++) {
    print "buffer odd" i " " i + 1 " align 2M in ram for cpu dma"
    print "buffer b" i " 1023K in ram for dma bus399 cpu"
  }
}' > plan
expect_last "b499 doesn't fit: the longest free range is 1K" 1 wide place plan
[ "$(grep -c ' is ram:' out)" = 400 ]
expect_last '  dma  0x0001_8f00_1900_0000..0x0001_8f00_190f_ffff' 0 wide common cpu dma
[ "$(grep -c ' is 1M$' out)" = 160000 ]

# With nothing taken, each of a thousand buffers has to try all 160,000 ranges. Most are too long
# for any of them, and every fourth is never aligned.
awk 'BEGIN {
  for (i = 1; i <= 1000; i++) {
    print "buffer b" i " " (i % 4 ? 1048576 + i : i " align 2M") " in ram for cpu dma"
  }
}' > plan
expect_last "b1000 doesn't fit: the longest free range is 1M" 1 wide place plan

# 50,000 aliases of a bus, which sees one range through 50,000 windows.
awk 'BEGIN {
  print "device ram 1T\ncore cpu"
  for (i = 0; i < 50000; i++) print i "T+1T -> bus:0"
  print "bridge bus"
  for (i = 0; i < 50000; i++) print i "M+1M -> ram:" i "M"
}' > aliased
awk 'BEGIN { for (i = 0; i <= 1000; i++) print "buffer b" i " 50M in ram for cpu" }' > plan
expect_last "b1000 doesn't fit: no free range" 1 aliased place plan
expect_last '  cpu  0x0000_0000..0x000c_34ff_ffff' 0 aliased common cpu

# 30,000 windows that wrap, of which a third have 16 repeats, a third 17 and a third about 2^38.
awk 'BEGIN {
  print "device ram 1G\ncore cpu\n0+16E -> bus:0 wrap 1E\ncore dma\n1M+1E -> bus:0\nbridge bus"
  split("48 49 1T", sizes)
  for (i = 0; i < 30000; i++) print i "T+" sizes[i % 3 + 1] " -> ram:" i "K wrap 3"
}' > wrapping
expect_last 'ram:0x0000_0801' 0 wrapping translate cpu:0xf000_0240_0000_0000 ram
expect_last 'shareable' 0 wrapping share cpu:0xf000_0240_0000_0000+3 dma
expect_last '  bus  0x0200_0000_0001..0x0200_0000_0003' 0 wrapping locate cpu:0xf000_0240_0000_0000+3
expect_last '  dma  0x0075_2f00_0010_0000..0x0075_2f00_0010_0002' 0 wrapping common cpu dma
[ "$(grep -c ' is 3$' out)" = 30000 ]
echo 'buffer b 4 in ram for cpu dma' > plan
expect_last "b doesn't fit: the longest free range is 3" 1 wrapping place plan
run 0 wrapping map cpu
[ "$(grep -c ' device ' out)" = 30000 ]
[ "$(grep -c ' alias ' out)" = 310000 ]
[ "$(grep -c ' mirror ' out)" = 10015 ]  # the huge windows, and 15 repeats of the whole bus

# 1,000 bridges in a row, each of which wraps round a little less than the last, and then a loop.
awk 'BEGIN {
  print "core cpu\n0+16E -> b0:0\ndevice ram 16"
  for (i = 0; i < 1000; i++) printf "bridge b%d\n0+16E -> b%d:0 wrap %.0f\n", i, i + 1, 2^52 * 0.97^i
  print "bridge b1000\n0+16 -> ram:0\n16+1 -> b1000:16"
}' > nested
bridges=$(awk 'BEGIN { for (i = 0; i <= 1000; i++) printf "%sb%d", i ? ", " : "", i }')
expect_last "cpu:0xf000_0000_0000_0010 loops forever through $bridges" 1 nested trace cpu:0xf000_0000_0000_0010
expect_last '  cpu  0x0000_0000..0x0000_000f' 0 nested common cpu
run 1 nested map
[ "$(grep -c ' device ' out)" = 1 ]

# 1,000 wrapping windows show all but the last 1M of a buffer, through a bridge of 65,536 pages.
awk 'BEGIN {
  print "device ram 512M\nbridge iommu"
  for (i = 0; i < 65536; i++) print 4 * i "K+4K -> ram:" 4 * i "K"
  print "core dma\n8T+512M -> ram:0"
  for (i = 0; i < 1000; i++) print 8 * i "G+4G -> iommu:0 wrap 256M"
}' > paged
expect_last 'shareable' 0 paged share ram:0+257M dma
expect_last '  dma    0x0800_0000_0000..0x0800_100f_ffff' 0 paged locate ram:0+257M

# 50,000 plain aliases show all but its last page, which is seen only on its own.
awk 'BEGIN {
  print "device ram 512M\nbridge iommu"
  for (i = 0; i < 50000; i++) print 4 * i "K+4K -> ram:" 4 * i "K"
  print "core dma\n1P+4K -> ram:200000K"
  for (i = 0; i < 50000; i++) print i "G+200000K -> iommu:0"
}' > paged
expect_last 'not shareable' 1 paged share ram:0+200004K dma
grep -q 'sees every byte, but not contiguously' out

# 20,000 wrapping windows repeat one loop, or each a loop of its own.
for pages in 1 20000; do
  awk -v pages="$pages" 'BEGIN {
    print "device ram 4K\nbridge bus"
    for (i = 0; i < 8 * pages; i += 8) print i "K+4K -> ram:0\n" i + 4 "K+4K -> bus:" i + 4 "K"
    print "core cpu"
    for (i = 0; i < 20000; i++) print i "G+1G -> bus:" 8 * (i % pages) "K wrap 8K"
  }' > repeating
  run 1 repeating map
  [ "$(wc -l < out)" -eq 60002 ]
  [ "$(grep -c 'over and over, with loops through bus$' out)" = 20000 ]
done

# A pool of 200,000 packet buffers, each of which leaves a gap with no aligned address.
printf 'device dram 1G\ncore main 4G\n2G+1G -> dram:0\ncore copy 4G\n1G+1G -> dram:0\n' > small
awk 'BEGIN {
  for (i = 0; i < 200000; i++) print "buffer b" i " 100 align 256 in dram for main copy"
}' > plan
expect_last '  copy  0x430d_3f00..0x430d_3f63' 0 small place plan
grep -q '^b99999 is dram:0x0186_9f00' out
