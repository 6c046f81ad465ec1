# Benchmarks
Every time here is for native code, in nanoseconds per item, on one core of a Xeon server. A time there can vary by 40% between runs. Run the commands from the package's top folder.

## Transposing
To measure your own machine, run `stet build bench/main.stet -o tmp/bench && tmp/bench`.

| Shape | Items | All the useful scratch | 4,096 items of scratch | No scratch |
|-|-|-:|-:|-:|
| 10,007 by 10,007 | F64 | 0.9 | 0.9 | 0.9 |
| 8,192 by 8,192 | F64 | 1.6 | 1.6 | 1.6 |
| 12,000 by 8,000 | F64 | 2.2 | 2.2 | 2.2 |
| 4,096 by 16,384 | F64 | 2.6 | 2.6 | 2.6 |
| 9,973 by 10,007 | F64 | 3.0 | 3.1 | 3.1 |
| 1,009 by 100,003 | F64 | 3.1 | 3.0 | 3.3 |
| 1,000,000 by 64 | F64 | 3.9 | 3.2 | 3.2 |
| 500,009 by 101 | F64 | 2.6 | 2.9 | 3.0 |
| 20,000,003 by 3 | F64 | 2.3 | 2.3 | 2.2 |
| 8,192 by 8,192 | F32 | 1.0 | 1.0 | 1.0 |
| 50,257 by 768 | F32 | 1.5 | 1.7 | 1.8 |
| 2 by 28,800,000 | F32 | 1.1 | 1.1 | 1.1 |
| 4,096 by 8,192 | Two F64s | 6.6 | 6.6 | 6.6 |
| 30,000 by 2,001 | u16 | 1.5 | 1.0 | 1.0 |
| 16,384 by 16,384 | u8 | 0.8 | 0.8 | 0.8 |

Shuffles can be faster than cycles if no large square nearly divides both sides, as in 6,007 by 10,007, where they take 2.4 against 3.9.

To time a method that the planner wouldn't pick, name `shuffles` or `cycles`, as in `tmp/bench 4096 16384 shuffles f64 2`. Shuffles take 6.2 there, and 1.8 on the 2 by 28,800,000 above. But on 8 by 4,000,037, of two F64s, their best of four runs took 5.3, and that of cycles 6.6.

## Reordering
These times are for `reorder`, and then for the fastest chain of `in_place` calls that was tried. To measure yours, run `stet build bench/reorder.stet -o tmp/reorder && tmp/reorder`.

| Sides | Order | Items | Steps | Ample scratch | Its chain | No scratch | Its chain |
|-|-|-|-:|-:|-:|-:|-:|
| 256 by 224 by 224 by 3 | 0, 3, 1, 2 | F32 | 1 | 0.7 | 0.7 | 0.9 | 0.9 |
| 8 by 2,048 by 32 by 128 | 0, 2, 1, 3 | F32 | 1 | 0.4 | 1.6 | 0.4 | 1.6 |
| 4,000 by 6,000 by 3 | 1, 0, 2 | u8 | 2 | 1.0 | 1.0 | 0.7 | 0.7 |
| 300 by 400 by 500 | 2, 1, 0 | F32 | 2 | 1.0 | 1.8 | 1.0 | 1.3 |

The gain comes from long runs. The images and the photo have none, so their steps are the very transposes that a chain makes, and take as long.

## Wide items
On small matrices of 64 KB items, cycles take 1.2 times as long as shuffles for 2 by 3, and 2.1 times for 5 by 7. wide_speed_test.stet measures those, and test/wide_speed.sh runs it as a test.
