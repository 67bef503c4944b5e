// Has the browser ask before the page is closed or reloaded, for as long as this is drawn.
import router

pub view AskBeforeLeaving() {
  task ask { await router.ask_before_leaving("Leave without saving?") }
}
