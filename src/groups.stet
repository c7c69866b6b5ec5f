// What a report holds at one moment, however that was worked out.
import big { Integer }
import ./expression { Row }

// `count` is how many joined rows the group has, whether or not the report shows that.
pub data Group { count: Integer, sums: List<Integer> }

// The key has the values of the GROUP BY columns.
pub type Groups = Map<Row, Group>

pub fn Group.empty(sum_count: Size) -> Group {
  claim result.sums.size == sum_count and every which in 0..=sum_count { result.total(which) == 0 }

  Group { count: Integer.from_int(0), sums: List.filled(sum_count, Integer.from_int(0)) }
}

// Total 0 is the count, and the sums follow.
pub spec fn Group.total(self, which: Int) -> Int {
  if 1 <= which <= @sums.size { @sums[which - 1].value() } else { @count.value() }
}
