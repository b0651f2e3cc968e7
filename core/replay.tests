import ./records { Link }
import ./samples
import ./tree { root }

fn top(name: Str) -> Link { Link { folder: root, name } }

fn blank() -> Saved {
  Saved { loader: Loader.new(), last_commit: 0, block_count: 1 }
}

// Run again, the move would put the first file over the second.
fn rotation() -> List<Commit> {
  all = [
    Record { node: 1, change: :create(top("new"), :file) },
    Record { node: 1, change: :move(top("log")) },
    Record { node: 1, change: :move(top("log.1")) },
    Record { node: 2, change: :create(top("log"), :file) },
  ]

  List.filled_by(4, i => Commit { number: i + 1, records: samples.encode([all[i]]) })
}

test "replaying some or all of the commits again changes nothing" {
  var once = blank(), twice = blank()
  once.replay(rotation())
  twice.replay(rotation()[..each(0..=4)])
  twice.replay(rotation())
  expect twice == once
  expect once.loader.tree.find("/log.1") == 1 and once.loader.tree.find("/log") == 2
}

test "a missing commit, or a record that doesn't apply, is damage" {
  var saved = blank()
  expect saved.replay(rotation()[1..]) fails :damaged
  expect saved.replay([Commit { ..rotation()[1], number: 1 }]) fails :damaged
}
