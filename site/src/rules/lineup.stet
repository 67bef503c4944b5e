// Each item of the running order, with where it falls and what's wrong with it there.
import ./bundle { papers_of }
import ./issue { Issue }
import ./item { Item }
import ./layout { start_pages }
import ./problems { Fault, faults_at }

pub data Placed { item: Item, first_page: Size, faults: List<Fault> }

pub fn Placed.last_page(self) -> Int { @first_page + @item.pages - 1 }

pub fn Placed.is_split(self) -> Bool { @faults.any(fault => fault is :split(_)) }

// The page to turn to, to see a fault.
pub fn Placed.page_of(self, fault: Fault) -> Int {
  match fault {
    :wrong_paper => @first_page
    :split(first) => @first_page + first - 1
  }
}

pub fn lineup_of(issue: Issue) -> List<Placed> {
  claim result.size == issue.items.size
  claim every at, placed in result {
    placed.item == issue.items[at]
      and placed.first_page == start_pages(issue.items)[at]
      and placed.faults == faults_at(issue.items[at], placed.first_page, papers_of(issue.bundles))
  }

  (papers, starts) = (papers_of(issue.bundles), start_pages(issue.items))
  List.filled_by(issue.items.size, at => Placed {
    item: issue.items[at],
    first_page: starts[at],
    faults: faults_at(issue.items[at], starts[at], papers),
  })
}
