# The cases of test/nans.sh and test/nans_js.sh. Each has the rows, columns, scratch and run.

# Each position gets a NaN of its own. These take tiles, then shuffles, then cycles, and then
# reorderings.
shapes='
  100,100,0,1
  13,17,17,1 131,307,307,1 4099,3,4099,1 150,225,225,1
  5,7,0,1 13,171,0,1 4099,3,0,1 5,4001,700,1 128,192,0,1
  13,171,200,3 13,17,0,107
'

# Every position gets the F64 whose bits come last. R marks a missing value by the first of these
# NaNs. The second is quiet and negative.
marked='
  131,307,0,1,0x7ff00000000007a2
  131,307,0,1,0xfff80000000007a2
  1000,2000,2000,1,0x7ff00000000007a2
'
