// Sums over a table's rows, for claims about a loop that reads each of them.
//
// A walk says which rows are left, but a sum needs to know that one was taken away. So such a loop
// keeps the rows that are left in a `spec var`, and calls `take_row` for each.

pub spec fn total<K: Key, V>(rows: SpecMap<K, V>, amount: fn(K, V) -> Int) -> Int {
  rows.entry_list().sum(row => amount(row.key, row.value))
}

pub proof fn take_row<K: Key, V>(rows: SpecMap<K, V>, key: K, amount: fn(K, V) -> Int) {
  claim if rows.get(key) is some(value) {
    total(rows, amount) == total(rows.without(key), amount) + amount(key, value)
  }

  unfold rows.without(key)
  map_sum_without(rows.entry_list(), key, row => amount(row.key, row.value))
}
