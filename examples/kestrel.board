# An invented board, on which three cores know the same memory by different addresses.

core main 4G
  0x0000_0000+1M    -> flash:0
  0x2000_0000+512M  -> axi:0x8000_0000
  0x4000_0000+1M    -> sensor_bus:0
  0x6000_0000+256K  -> axi:0x8000_0000     # the SRAM again, uncached

core sensor 16M
  0x00_0000+1M      -> sensor_bus:0

core copy 4G
  0x0000_0000+128K  -> axi:0x8002_0000     # the SRAM's halves, swapped
  0x0002_0000+128K  -> axi:0x8000_0000
  0x8000_0000+256M  -> axi:0x9000_0000

bridge axi 4G
  0x8000_0000+256K  -> sram:0
  0x8800_0000+64K   -> sensor_bus:0xf_0000 # a mistake: the sensor bus sends this back
  0x9000_0000+256M  -> dram:0              # only half is fitted

bridge sensor_bus 1M
  0x0_0000+32K      -> scratch:0
  0x8_0000+192K     -> axi:0x8001_0000
  0xf_0000+64K      -> axi:0x8800_0000

device flash 1M
device sram 256K
device dram 128M
device scratch 32K
