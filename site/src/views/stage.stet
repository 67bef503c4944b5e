// The middle of the window, with a tab for each way of looking at the issue.
import icons { Icon }
import widgets/tabs
import ../advisor
import ../desk
import ../workspace
import ./bundles { Bundles }
import ./checks { Checks }
import ./contents_page { ContentsTab }
import ./edge { Edge }
import ./first_page { RefusalBar }
import ./order { RunningOrder }
import ./plan { PagePlan }

pub view Stage(width: Int) {
  <div class="stage">
    <tabs.Tabs
      id="stage"
      aria-label="Views"
      items={workspace.tabs}
      selected={workspace.tab}
      on.select={workspace.open(value)}
    >
      view label(tab) {
        {tab.label}
        if tab == :checks and desk.problem_count > 0 { <b class="count">"{desk.problem_count}"</b> }
      }
    </tabs.Tabs>
    <tabs.Panel id="stage">
      match workspace.tab {
        :lineup => <RunningOrder/>
        :plan => <PlanTab width={width}/>
        :checks => <Checks/>
        :bundles => <div class="scrolls"><Bundles/></div>
        :contents => <div class="scrolls"><ContentsTab/></div>
      }
      if first_page.is_refused and workspace.tab != :bundles { <RefusalBar/> }
    </tabs.Panel>
  </div>
}

view PlanTab(width: Int) {
  <div class="overview">
    <p><Icon name={icons.arrow_left}/>"Reads right to left. Pages that touch face each other."</p>
    <button
      class="small"
      disabled={desk.issue.bundles.is_empty()}
      on.click={workspace.read_from(1)}
    >
      <Icon name={icons.book_open}/>"Leaf through"
    </button>
    <Edge issue={advisor.shown}/>
  </div>
  <div class="scrolls"><PagePlan issue={advisor.shown} width={width}/></div>
  if advisor.previewed is some(offer) {
    <div class="preview-bar" role="status">
      <span>"This is a preview. Nothing has moved yet."</span>
      <button class="small" on.click={advisor.set_preview(none)}>"End preview"</button>
      <button class="small primary" on.click={advisor.apply(offer)}>"Keep it"</button>
    </div>
  }
}
