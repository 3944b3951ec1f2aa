// Why the order of the rows can't show.
part of census_file

proof fn same_rows_same_regions(
  a: Sheet,
  listed: [Region],
  b: Sheet,
  relisted: [Region],
  usual_minimum: Seats,
) {
  require a.has_same_rows(b), listed.size == a.rows.size, relisted.size == b.rows.size
  require every i, region in listed { a.says(a.rows[i].cells, usual_minimum, region) }
  require every i, region in relisted { b.says(b.rows[i].cells, usual_minimum, region) }
  claim every region in listed { relisted.has(region) }

  permutation_has_same_items(a.rows.map(row => row.cells), b.rows.map(row => row.cells))
  prove every i in 0..listed.size { relisted.has(listed[i]) } by {
    prove a.rows.map(row => row.cells)[i] == a.rows[i].cells
    prove any row in b.rows { row.cells == a.rows[i].cells }
    if b.rows.find_where(row => row.cells == a.rows[i].cells) is some(j) {
      prove relisted[j] == listed[i]
    }
  }
}

proof fn one_listing(first: [Region], listed: [Region], second: [Region], relisted: [Region]) {
  require first.strictly_sorted(is_listed_before), is_permutation(first, listed)
  require second.strictly_sorted(is_listed_before), is_permutation(second, relisted)
  require every region in listed { relisted.has(region) }
  require every region in relisted { listed.has(region) }
  claim first == second

  permutation_has_same_items(first, listed)
  permutation_has_same_items(second, relisted)
  same_members_sorted(first, second, is_listed_before)
}
