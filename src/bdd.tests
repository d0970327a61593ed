// Returns the set in which bits 0 to 15 spell the number.
fn Pool.only(edit self, number: Int) -> Bdd {
  var set = full
  for level in reverse 0..16 {
    set = if (number >> level) & 1 == 1 {
      @make(Level(level), empty, set)
    } else {
      @make(Level(level), set, empty)
    }
  }

  @hold(set)
}

fn Pool.hold_every_number(edit self) {
  for number in 0..65_536 { _ = @only(number) }
}

fn Pool.has_number(self, set: Bdd, number: Int) -> Bool {
  @contains(set, level => (number >> level) & 1 == 1)
}

test "equal sets share their nodes" (a: u16, b: u16) {
  var pool = Pool(100)
  expect (pool.only(a) == pool.only(b)) == (a == b)
  set = pool.only(a)
  expect pool.has_number(set, b) == (a == b)
}

test "a held diagram outlives collections, and the rest are reused" {
  var pool = Pool(50)
  kept = pool.only(12_345)
  mark = pool.mark()
  for number in 0..1000 {
    set = pool.only(number)
    expect pool.has_number(set, number)
    pool.release(mark)
  }

  expect pool.collections > 100 and pool.nodes.size == 50
  expect pool.has_number(kept, 12_345) and pool.only(12_345) == kept
}

test "the pool grows to its bound and no further, and works again after a release" {
  max_nodes = each(20, 100, initial_capacity, 10_000)
  var pool = Pool(max_nodes)
  mark = pool.mark()
  expect pool.hold_every_number() fails PoolFull {}
  expect pool.nodes.size == max_nodes

  pool.release(mark)
  set = pool.only(65_535)
  expect pool.has_number(set, 65_535)
}

test "the smallest pool has only the leaves" {
  var pool = Pool(2)
  expect pool.bit(0) fails PoolFull {}
}

fn Pool.work_hard(edit self) -> Bdd { @union(@only(0), @only(1 << 15)) }

test "a job gives no answer if its budget runs out, or an outer one does" {
  var pool = Pool(1000)
  expect pool.within_budget(3, (edit lent) => lent.work_hard()) is none
  expect pool.within_budget(
    3,
    (edit outer) => outer.within_budget(99, (edit inner) => inner.work_hard()),
  ) is none
  expect pool.held.is_empty()
  expect pool.within_budget(99, (edit lent) => lent.work_hard()) == pool.work_hard()
}

test "a full pool isn't taken for a budget that ran out" {
  var pool = Pool(10)
  expect pool.within_budget(99, (edit lent) => lent.work_hard()) fails PoolFull {}
}
