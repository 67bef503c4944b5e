// Issues that are drawn at random from a seed. Each always fits its bundles.
import random
import ./bundle { Bundle }
import ./helpers { ad, chapter, color_paper, issue_of, newsprint, pinned }
import ./issue { Issue, Reach }
import ./item { Item }
import ./proposal { advise }
import ./sample { sample_issue }
import ./swap { Swap, chapters_of, with_swaps }

// Four chapters that each have a picture, and a few advertisements of assorted shapes.
pub fn issue_for_ad_moves(seed: u64, ad_count: Size = 3) -> Issue {
  var rng = random.new(seed), items = List<Item>()
  for _ in 0..4 {
    var next = short_chapter(edit rng, color_one_in: 4)
    add_picture(edit next, edit rng)
    items.push(next)
  }

  for _ in 0..ad_count {
    var next = short_ad(edit rng)
    if next.pages == 2 and rng.below(2) == 0 { next.pictures = [1] }
    items.push(next)
  }

  rng.shuffle(edit items)
  issue_of(items, short_bundles(4 + ad_count.ceil_div(2), edit rng, color_one_in: 3))
}

// Five chapters, two advertisements and a feature, with a reach from 1 to 4.
pub fn issue_for_swaps(seed: u64) -> Issue {
  var rng = random.new(seed), items = List<Item>()
  for _ in 0..5 {
    var next = short_chapter(edit rng, color_one_in: 3)
    if rng.below(2) == 0 { add_picture(edit next, edit rng) }
    items.push(seldom_pinned(next, edit rng))
  }

  for _ in 0..2 { items.push(short_ad(edit rng)) }

  items.push(Item { kind: :feature, title: "feature", pages: 1 + rng.below(2) })
  rng.shuffle(edit items)
  var issue = issue_of(items, short_bundles(7, edit rng, color_one_in: 3))
  issue.reach = 1 + rng.below(4)
  issue
}

// Seven items of assorted kinds, with many pins, little color paper and no pictures.
pub fn issue_for_hints(seed: u64) -> Issue {
  var rng = random.new(seed)
  items = List.filled_by(7, _ => {
    (pages, color, has_pin) = (1 + rng.below(4), rng.below(3) / 2, rng.below(4) == 0)
    item = match rng.below(7) {
      0 => Item { kind: :feature, title: "feature", pages, color_pages: color }
      1 | 2 => ad("ad", pages)
      else => chapter("chapter", pages, color: color)
    }

    if has_pin and item.kind != :feature { pinned(item) } else { item }
  })

  issue_of(items, short_bundles(7, edit rng, color_one_in: 4))
}

fn short_chapter(edit rng: random.Rng, color_one_in: Int) -> Item {
  pages = 2 + rng.below(3)
  chapter("chapter", pages, color: if rng.below(color_one_in) == 0 { 1 + rng.below(2) } else { 0 })
}

fn add_picture(edit item: Item, edit rng: random.Rng) {
  item.pictures = [1 + rng.below(item.pages - 1)]
}

fn short_ad(edit rng: random.Rng) -> Item {
  item = ad("ad", 1 + rng.below(2), color: rng.below(3) / 2)
  seldom_pinned(item, edit rng)
}

fn seldom_pinned(item: Item, edit rng: random.Rng) -> Item {
  if rng.below(8) == 0 { pinned(item) } else { item }
}

fn short_bundles(count: Size, edit rng: random.Rng, color_one_in: Int) -> List<Bundle> {
  List.filled_by(count, _ => if rng.below(color_one_in) == 0 {
    color_paper(4)
  } else {
    newsprint(4)
  })
}

// Adds a pinned page at the front, at the back or at both, and paper for them.
pub fn with_pinned_ends(take issue: Issue, seed: Int) -> Issue {
  if seed % 3 != 0 { issue.add_item(pinned(ad("first")), 0) }
  if seed % 3 != 1 { issue.add_item(pinned(ad("last")), issue.items.size) }
  issue.add_bundle(color_paper(4))
  issue
}

// The sample with its problems fixed and more advertisements, and then a few swaps of nearby
// chapters at random.
pub fn reshuffled_weekly(seed: u64, more_ads: Int = 0, reach: Reach = 3) -> Issue {
  var rng = random.new(seed)
  var issue = advise(sample_issue()).proposal?.issue else panic("it has one")
  add_assorted_ads(edit issue, more_ads, edit rng)
  while issue.pages_over() > 0 { issue.add_bundle(newsprint(4)) }
  for _ in 0..2 + rng.below(8) {
    (chapters, at) = (chapters_of(issue.items), rng.below(17))
    issue =
      with_swaps(issue, [Swap { first: chapters[at], second: chapters[at + 1 + rng.below(3)] }])
  }

  issue.reach = reach
  issue
}

// The sample, which has 16 advertisements, with more of assorted shapes and three moves at random,
// which usually strand a color opening.
pub fn crowded_weekly(seed: u64, more_ads: Int) -> Issue {
  var rng = random.new(seed), issue = sample_issue()
  add_assorted_ads(edit issue, more_ads, edit rng)
  while issue.pages_over() > 0 { issue.add_bundle(newsprint(32)) }
  for _ in 0..3 {
    issue.move_item(1 + rng.below(issue.items.size), rng.below(issue.items.size))
  }

  issue
}

fn add_assorted_ads(edit issue: Issue, count: Int, edit rng: random.Rng) {
  for _ in 0..count {
    pages = 1 + rng.below(4)
    var extra = ad("x", pages, color: if rng.below(5) == 0 { pages } else { 0 })
    if pages > 1 and rng.below(4) == 0 { extra.pictures = [1] }
    issue.add_item(extra, 4 + rng.below(38))
  }
}
