// Why a completed order can't hold a circle.
part of orders

proof fn chain_moves_forward(line: [Name], compared: [Pair], chain: [Name]) {
  require chain.size >= 2, has_chain(compared, chain), every plan in chain { line.has(plan) }
  require every pair in compared { obeys(line, pair.left, pair.right, pair.ruling) }
  claim is_ahead(line, chain[0], chain[chain.size - 1])

  if chain.size > 2 { chain_moves_forward(line, compared, chain[..chain.size - 1]) }
}

proof fn same_members(line: [Name], plans: [Name]) {
  require is_permutation(line, plans)
  claim every plan: Name { line.has(plan) == plans.has(plan) }
}
