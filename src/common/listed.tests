// A permutation that's written out, so that tests can use any one.
import ./permutation { Permutation }

pub data Listed { sources: List<Int> }

pub Listed is Permutation {
  fn count(self) -> Size { @sources.size }
  spec fn source(self, at: Int) -> Int { @sources.get(at) else 0 }
  spec fn target(self, at: Int) -> Int { @sources.find(at) else 0 }
  fn next(self, at: Size) -> Size { @sources[at] }
}
