// Why numbering films by their places in a shuffle loses none, and gives no two the same number.
part of deal

// Whether the stack has just these cuts, numbered from 1 in this order.
spec fn is_numbered_by(order: [Film], stack: Stack) -> Bool {
  every id in 1..=7 { stack.anywhere(id)?.cut == order.get(id - 1)?.cut }
}

spec fn are_placed(numbered: [Film], films: [Film], order: [Film]) -> Bool {
  numbered.size == films.size
    and (every i, it in numbered { order.get(it.id - 1) == films[i] and it.cut == films[i].cut })
}

proof fn every_place_is_taken(order: [Film], sent: Stack, hung: [Film], spares: [Film]) {
  require is_permutation(order, sent.films + sent.sill)
  require are_placed(hung, sent.films, order) and are_placed(spares, sent.sill, order)
  claim every id in 1..=order.size { has_id(hung, id) or has_id(spares, id) }

  permutation_distinct(order, sent.films + sent.sill, it => it.id)
  prove (sent.films + sent.sill).all_distinct(it => it.id)
  prove every held in order { sent.films.has(held) or sent.sill.has(held) }
  prove every id in 1..=order.size { has_id(hung, id) or has_id(spares, id) } by {
    if sent.films.find(order[id - 1]) is some(i) { prove hung[i].id == id }
    if sent.sill.find(order[id - 1]) is some(i) { prove spares[i].id == id }
  }
}
