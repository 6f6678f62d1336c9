// Keeps the numbers below some size in sets that can be merged. Stet's graph.UnionFind stops at
// 2^32, and `summarize` has no such limit.

// Each number's parent is a smaller one in its set, apart from the set's root, which is its own.
pub type UnionFind { parents: List<Size>, pub readonly roots: ProofOnly<List<Size>> }
  claim is_forest(@parents, @roots)

spec fn is_forest(parents: [Size], roots: [Size]) -> Bool {
  parents.size == roots.size and every number, parent in parents {
    parent <= number
      and roots[number] == roots[parent]
      and if parent == number { roots[number] == number }
  }
}

// Puts each number in a set of its own.
pub fn UnionFind.new(size: Size) -> UnionFind {
  claim result.roots.size == size and every number, root in result.roots { root == number }

  parents: List<Size> = List.filled_by(size, number => number)
  UnionFind { roots: proof_only(parents), parents }
}

// Returns the root of each number's set.
pub fn UnionFind.all_roots(self) -> List<Size> {
  claim result == @roots

  var found = List<Size>()
  for number, parent in @parents {
    found.push(if parent == number { number } else { found[parent] })
  }

  found
}

// Returns the root of a number's set, and halves the path to it.
fn UnionFind.find(edit self, number: Size) -> Size {
  proved require number < @roots.size
  claim @roots == old @roots
  claim result == @roots[number] and result <= number and @parents[result] == result

  var at = number
  while @parents[at] != at {
    // Skipping a parent moves no number to another set.
    invariant is_forest(@parents, @roots) and at <= number and @roots[at] == @roots[number]
    decreases at

    @parents[at] = @parents[@parents[at]]
    at = @parents[at]
  }

  at
}

// Merges two numbers' sets.
pub fn UnionFind.union(edit self, a: Size, b: Size) {
  proved require a < @roots.size and b < @roots.size
  claim are_merged(@roots, old @roots, a, b)

  root_a = @find(a)
  root_b = @find(b)
  (low, high) = (min(root_a, root_b), max(root_a, root_b))
  @parents[high] = low
  @roots = proof_only(@roots.map(root => if root == high { low } else { root }))
}

// The sets of a and b now share the smaller of their roots, and the others are as they were.
pub spec fn are_merged(roots: [Size], before: [Size], a: Size, b: Size) -> Bool {
  roots.size == before.size
    and a < before.size
    and b < before.size
    and every number, root in before {
      roots[number]
        == if root == before[a] or root == before[b] { min(before[a], before[b]) } else { root }
    }
}
