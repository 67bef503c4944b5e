// A made-up issue for the first visit. It has a few problems, which advertisements can fix.
import ./bundle { Bundle }
import ./issue { Issue }
import ./item { Item, PageCount }

const items = [
  Item { kind: :feature, title: "New Year Prize Draw", pages: 1, color_pages: 1 },
  Item { kind: :ad, title: "Star Forge VII", pages: 2, color_pages: 2, pictures: [1] },
  color_ad("Ramune Fizz"),
  chapter("Thunder Ronin", "Aoi Kurosawa", 25, color: 4, pictures: [2, 20]),
  ad("G-Pen Ink"),
  chapter("Ghost Line Express", "Ren Hayami", 19, pictures: [12]),
  chapter("Last Serve!", "Mika Tachibana", 19, pictures: [8]),
  ad("Ace Cram School"),
  chapter("The Ramen Alchemist", "Goro Inaba", 19),
  chapter("Cat Landlord", "Nana Oda", 15),
  color_ad("Ronin: The Movie"),
  color_ad("Comet Sneakers"),
  chapter("Moonlit Mecha", "Sora Minami", 21, color: 2),
  ad("Melon Bread Co."),
  chapter("Detective Tanuki", "Jun Morikawa", 19),
  ad("Card Duel Cup"),
  chapter("Blade of Autumn", "Kaede Shirai", 19, pictures: [11]),
  chapter("Sumo Prince", "Daichi Ueda", 19),
  Item { kind: :feature, title: "Newcomer Award", pages: 2 },
  ad("Voice Actor Academy", 2),
  chapter("Witch of Platform 9", "Hina Aizawa", 19, pictures: [7]),
  ad("Capsule Toys"),
  chapter("Deep Sea High", "Kai Isobe", 19),
  ad("Mint Gum"),
  chapter("Mr. Onigiri", "Tamako", 7),
  ad("Pocket Dictionary"),
  color_ad("Mecha Model Kits"),
  chapter("Paper Crane War", "Yuki Asakura", 23, color: 3, pictures: [1]),
  chapter("Zero Gravity Club", "Itsuki Noda", 19),
  ad("New Paperbacks", 2),
  chapter("Oni Next Door", "Momo Kijima", 19),
  chapter("Ninth Inning", "Taro Shindo", 19),
  Item { kind: :feature, title: "Game News", pages: 4 },
  chapter("Clockwork Shrine", "Rei Kanzaki", 19, pictures: [4]),
  chapter("Delivery Dragon", "Haru Tatsumi", 19, pictures: [15]),
  ad("Winter Fan Fest"),
  chapter("Snow Country Beat", "Fuyu Kitano", 19),
  chapter("Goodbye, Kaiju", "Shin Ogata", 19, pictures: [18]),
  ad("Sketch Tablets"),
  Item { kind: :feature, title: "Readers' Letters", pages: 2 },
  Item { kind: :feature, title: "Contents & Next Week", pages: 4 },
]

const bundles = [
  Bundle { pages: 8, paper: :color },
  Bundle { pages: 48, paper: :white },
  Bundle { pages: 48, paper: :yellow },
  Bundle { pages: 4, paper: :color },
  Bundle { pages: 64, paper: :green },
  Bundle { pages: 64, paper: :pink },
  Bundle { pages: 4, paper: :color },
  Bundle { pages: 64, paper: :blue },
  Bundle { pages: 64, paper: :yellow },
  Bundle { pages: 40, paper: :white },
]

pub fn sample_issue() -> Issue {
  var issue = Issue("Weekly Comet No. 7")
  {
    for at, item in items { issue.add_item(item, at) }
    for bundle in bundles { issue.add_bundle(bundle) }
  } catch _ {
    panic("the sample is within the limits")
  }

  issue
}

fn chapter(
  title: Str,
  author: Str,
  pages: PageCount,
  color: Int = 0,
  pictures: List<PageCount> = [],
) -> Item {
  Item { kind: :chapter, title, author, pages, color_pages: color, pictures }
}

fn ad(title: Str, pages: PageCount = 1) -> Item { Item { kind: :ad, title, pages } }

fn color_ad(title: Str) -> Item { Item { kind: :ad, title, pages: 1, color_pages: 1 } }
