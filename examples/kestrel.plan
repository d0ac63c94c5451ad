taken main:0x6000_0000+32K
buffer frame 128K align 64K in sram,dram for main copy
buffer log 96K in sram for main sensor
