Quasar       12 29 06.7   +02 03 09
Delta Ori    05 32 00.4   -00 17 57
