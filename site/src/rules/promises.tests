import ./helpers { ad, chapter, color_paper, issue_of, newsprint, pinned }
import ./proposal { Advice, advise }

test "the check refuses a list of moves that doesn't match the order" {
  items = [chapter("A", 2), ad("x"), ad("y"), pinned(ad("P"))]
  before = issue_of(items, [newsprint(8)])
  var after = copy before
  after.move_item(2, 0)
  expect lists_its_moves(before, after, [2])
  wrong: List<List<Int>> = [[], [3], [1], [2, 2], [2, 4], [2, 9]]
  expect not lists_its_moves(before, after, each(wrong))
}

test "the check refuses a move that takes a pinned advertisement's first or last place" {
  items = [pinned(ad("P", 2)), chapter("A", 2, pictures: [1]), ad("x"), pinned(ad("Q"))]
  before = issue_of(items, [newsprint(8)])
  var after = copy before
  (to, is_allowed): (Size, Bool) = each((0, false), (1, true))
  after.move_item(3, to)
  expect passes_the_check(Proposal { issue: after, moved: [3] }, before, before) == is_allowed
  after.move_item(3, 3)
  expect not check_keeps_the_ends(before, after)
}

test "an advertisement isn't moved to where it would still have a problem" {
  before = issue_of([chapter("A", 2, pictures: [1]), ad("x", color: 1)], [newsprint(4)])
  var after = copy before
  after.move_item(2, 0)
  expect check_is_improvement(before, after) and not lists_its_moves(before, after, [2])
  expect advise(before) == Advice {}
}

test "the check refuses a move that puts more of an opening on newsprint" {
  items = [chapter("A", 8, color: 5, pictures: [7]), ad("x", 3)]
  before = issue_of(items, [color_paper(4), newsprint(8)])
  var after = copy before
  after.move_item(2, 0)
  expect check_is_improvement(before, after) and lists_its_moves(before, after, [2])
  expect not passes_the_check(Proposal { issue: after, moved: [2] }, before, before)
}

fn lists_its_moves(before: Issue, after: Issue, moved: [Int]) -> Bool {
  check_keeps_the_order(before.items, after.items, moved)
    and check_lists_only_free_ads(Proposal { issue: after, moved }, before)
}
