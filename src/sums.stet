// For proofs alone. The store's rules are about sums over a whole table, and a screen adds up the
// list of one project's rows. This shows that the two agree.
import server/private_rows { Private }
import server/store
import ./lookup { contents }
import ./state { Key }

// The sum of `amount` over all the rows that the project owns.
pub spec fn total<T: Copy + Owned, By: store.Indexes<Key, Private<T>>>(
  saved: store.Table<Key, Private<T>, store.InMemory, By>,
  project_id: Str,
  amount: fn(T) -> Int,
) -> Int {
  total_in(saved.contents(), project_id, amount)
}

pub spec fn total_in<T: Copy>(
  rows: SpecMap<Key, Private<T>>,
  project_id: Str,
  amount: fn(T) -> Int,
) -> Int {
  rows.entry_list()
    .sum(row => if contents(row.value, project_id) is some(it) { amount(it) } else { 0 })
}

pub spec fn are_under_their_owners<T: Copy>(rows: SpecMap<Key, Private<T>>) -> Bool {
  every key: Key {
    if rows.get(key) is some(stored) { stored.owner == key.0 }
  }
}

// Whether `listed` has each of the project's rows once, with its id, and nothing else.
pub spec fn lists<T: Copy>(
  listed: [(Text, T)],
  rows: SpecMap<Key, Private<T>>,
  project_id: Str,
) -> Bool {
  (every (id, row) in listed {
    identical(contents(rows.get((project_id, id)), project_id), some(row))
  })
    and (every id: Text {
      contents(rows.get((project_id, id)), project_id) is none
        or any item in listed { item.0 == id }
    })
    and (every j in 0..listed.size {
      every i in 0..j { listed[i].0 != listed[j].0 }
    })
}

pub proof fn list_has_the_total<T: Copy>(
  listed: [(Text, T)],
  rows: SpecMap<Key, Private<T>>,
  project_id: Str,
  amount: fn(T) -> Int,
) {
  require lists(listed, rows, project_id) and are_under_their_owners(rows)
  claim listed.sum(item => amount(item.1)) == total_in(rows, project_id, amount)

  if listed.last() is some((id, _)) {
    list_has_the_total(
      listed[..listed.size - 1],
      rows.without((project_id, id)),
      project_id,
      amount,
    )
  }
}
