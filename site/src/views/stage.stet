// The middle of the window, with a tab for each way of looking at the issue.
import widgets/tabs
import ../desk
import ../workspace
import ./checks { Checks }
import ./order { RunningOrder }
import ./plan { PagePlan }

pub view Stage(width: Int) {
  <div class="stage">
    <tabs.Tabs
      id="stage"
      aria-label="Views"
      items={workspace.tabs}
      selected={workspace.tab}
      on.select={workspace.open(value)}
    >
      view label(tab) {
        {tab.label}
        if tab == :checks and desk.problem_count > 0 { <b class="count">"{desk.problem_count}"</b> }
      }
    </tabs.Tabs>
    <tabs.Panel id="stage">
      match workspace.tab {
        :lineup => <RunningOrder/>
        :plan => <div class="scrolls"><PagePlan issue={desk.draft} width={width}/></div>
        :checks => <Checks/>
      }
    </tabs.Panel>
  </div>
}
