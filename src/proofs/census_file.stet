// Why the order of the rows can't show.
part of census_file

proof fn same_rows_same_regions(
  a: Sheet,
  listed: [Region],
  b: Sheet,
  relisted: [Region],
  usual_minimum: Seats,
) {
  require a.has_same_rows(b), listed.size == a.rows.size, relisted.size == b.rows.size
  require every i, region in listed { a.says(a.rows[i].cells, usual_minimum, region) }
  require every i, region in relisted { b.says(b.rows[i].cells, usual_minimum, region) }
  claim every region in listed { relisted.has(region) }
}

proof fn one_listing(first: [Region], listed: [Region], second: [Region], relisted: [Region]) {
  require first.strictly_sorted(is_listed_before), is_permutation(first, listed)
  require second.strictly_sorted(is_listed_before), is_permutation(second, relisted)
  require every region in listed { relisted.has(region) }
  require every region in relisted { listed.has(region) }
  claim first == second

  permutation_has_same_items(first, listed)
  permutation_has_same_items(second, relisted)

  // No two regions are level in the listing, so there's only one way to sort them.
  same_members_sorted(first, second, is_listed_before)
}
