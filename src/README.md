# A map of src/
A call begins in ../transpose.stet. For a matrix, planner.stet picks a method, and methods.stet runs it. For an array, reorder/ picks steps, and each of those transposes matrices in the same way, or moves longer runs by cycles/run_matrices.stet.

| Where | What it serves | Where to begin, and what that uses |
|-|-|-|
| tiles.stet | The `:tiles` method, and the squares that cycles cut | It's one module. |
| shuffles/ | The `:shuffles` method | **shuffles** runs the three phases. **row_shuffle** shuffles one row, with **weaves** for few lanes or rungs, **row_fetch** for what to fetch, and **copies** for the terms of its claims. **column_shuffle** shuffles the columns. **sequences** gives the indexes that they visit. |
| cycles/ | The `:cycles` method | **cycles** chooses a buffer, and **buffered** copies a small matrix through it. **cuts** and **bands** cut a larger one so as to make runs, and **margins** moves the columns that are left over. **run_matrices** and **runs** move the runs along cycles. **halving** measures the recursion. |
| reorder/ | `reorder` and its plans | **requests** checks the sides and the order. **reorderings** makes a plan and follows it, by **routes**, which picks the batches, and **steps**, which runs one. **axes** has the terms of the claims, and **few** is a list that never allocates. |
| common/ | Several of those | **grid** has the terms of the claims on matrices. **blocks** transposes 8 by 8 items, **permutation** walks cycles, **stretches** copies, swaps and rotates, **fetch** prefetches, and **modular** has the number theory. |

A module's tests are beside it, and its lemmas are in the proofs/ folder beside it. `stet doc src/cycles/cuts.stet --code` prints a module without its proofs.

| Word | What it means here |
|-|-|
| order | Which axis a reordering puts where. |
| batch | Equal matrices that lie end to end, and are each to be transposed. |
| route | The batches that reorder an array. |
| step | A batch, with its method and scratch. |
| phase | One numbered part of a method. |
| run | Neighboring items that move together. |
| bundle | Swaps of runs that are made side by side. |
| block, tile | A block is 8 by 8 items. A tile is a rectangle of blocks that stays in the cache. |
| lane, rung | A lane's items are neighbors before a row is shuffled. A rung's are neighbors afterward, and come from different lanes. |
| scratch, buffer | Scratch is what the caller lends. Cycles' buffer is either that, or an array on the stack. |
