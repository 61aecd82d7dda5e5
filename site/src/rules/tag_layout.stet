// Where a timeline's names go, since a minute can be far narrower than a name.

// `at` is where the middle of a name would like to be, and `reach` is half of its width.
pub data Label { at: i32, reach: u16 }

// Finds a middle for each label, in order, none of them left of `from`. A crowd spreads both ways,
// and stays left of `to` if there's room.
pub fn spread(labels: [Label], from: i32, to: i32) -> List<Int> {
  require labels.size <= 8
  claim result.size == labels.size
  claim every i in 1..labels.size {
    result[i] - result[i - 1] >= labels[i - 1].reach + labels[i].reach
  }

  claim every middle in result { middle >= from }

  if labels.is_empty() { return [] }

  // If the labels were packed from 0, they'd be at `packed`. They stay apart so long as none is
  // slid less far from there than the one before it.
  var packed: List<Int> = [0]
  for i in 1..labels.size {
    packed.push(packed[i - 1] + labels[i - 1].reach + labels[i].reach)
  }

  last = labels.size - 1
  furthest = to - packed[last] - labels[last].reach

  var middles = List<Int>(), slide: Int = from
  for i in 0..=last {
    var pushed_right = labels[i].at - packed[i], pushed_left = pushed_right
    for other in 0..i {
      pushed_right = max(pushed_right, labels[other].at - packed[other])
    }

    for other in i..=last {
      pushed_left = min(pushed_left, labels[other].at - packed[other])
    }

    slide = max(slide, min((pushed_left + pushed_right) / 2, furthest))
    middles.push(packed[i] + slide)
  }

  middles
}

fn spread_tens(wanted: [i32]) -> List<Int> {
  spread(wanted.map(at => Label { at, reach: 5 }), 0, 100)
}

test spread_tens {
  []                   => []
  [0, 10, 50, 95]      => [0, 10, 50, 95]
  [20, 50, 52, 54, 90] => [20, 42, 52, 62, 90]
  [0, 1, 2, 98, 99]    => [0, 10, 20, 85, 95]
}
